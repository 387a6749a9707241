// Gathers a line as its pieces arrive, for a reader that has something to decide between them.
import tasks
import server/listener
import ./freezes { Deadline }

// `bytes` leaves out the line's ending once it's whole.
pub type Line { pub readonly bytes: List<u8> = [], pub readonly is_whole: Bool = false }

pub fn Line.new() -> Line { Line {} }

// Takes what the connection has buffered of this line.
pub fn Line.read_piece(edit self, edit connection: listener.Connection, max_size: Size) {
  (piece, rest) = connection.buffered().cut('\n')
  @bytes.extend(piece)
  @is_whole = rest is not none
  connection.skip(piece.size + Int(@is_whole))

  size = @bytes.size - Int(@bytes.ends_with("\r"))
  if size > max_size { fail listener.EndReason.too_long }
  if @is_whole { @bytes.truncate(size) }
}

pub fn Line.into_bytes(take self) -> List<u8> { take @bytes }

// Waits for the next piece of a line, and returns false if there's news first.
pub fn wait_for_piece(
  edit connection: listener.Connection,
  deadline: Deadline,
  news: tasks.Notify,
  has_news: concurrent nonblocking fn() -> Bool,
) -> Bool {
  while deadline.time_left() > 0s {
    woken_by = connection.wait_for_input_or(news, deadline.time_left(), has_news)
    if woken_by is not :timed_out { return woken_by is :input }
  }

  fail listener.EndReason.idle
}
