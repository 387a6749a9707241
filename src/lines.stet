// Gathers a line as its pieces arrive, for a reader that has something to decide between them.
// Unlike `Connection.read_line`, it doesn't leave the connection with a buffer as large as the
// line.
import tasks
import server/listener
import ./freezes { Deadline }

const never_woken = tasks.Notify.new()

pub type Line {
  pub readonly bytes: List<u8> = [],  // without the line's ending, once it's whole
  pub readonly size: Size = 0,        // of all that has arrived
  pub readonly is_whole: Bool = false,
  pub readonly is_discarded: Bool = false,
  ends_in_cr: Bool = false,
}

pub fn Line.new() -> Line { Line {} }

// Takes what the connection has buffered of this line.
pub fn Line.read_piece(edit self, edit connection: listener.Connection, max_size: Size) {
  (piece, rest) = connection.buffered().cut('\n')
  if not @is_discarded { @bytes.extend(piece) }
  if piece.last() is some(byte) { @ends_in_cr = byte == '\r' }
  @size += piece.size
  @is_whole = rest is not none
  connection.skip(piece.size + Int(@is_whole))

  size = @size - Int(@ends_in_cr)
  if size > max_size { fail listener.EndReason.too_long }
  if @is_whole { @bytes.truncate(size) }
}

// Frees its bytes, and keeps none of those that are still to come.
pub fn Line.discard(edit self) {
  @bytes = []
  @is_discarded = true
}

// Waits for the next piece of a line. `Connection.fill_buffer` would add the listener's own limits,
// which can cut off a worker for a wait or a shortage of the gate's. Its only wait without them
// takes a key.
pub fn wait_for_piece(edit connection: listener.Connection, deadline: Deadline) {
  _ = wait_for_piece_or(edit connection, deadline, never_woken, () => false)
}

// The same, but returns false if there's news first.
pub fn wait_for_piece_or(
  edit connection: listener.Connection,
  deadline: Deadline,
  news: tasks.Notify,
  has_news: concurrent nonblocking fn() -> Bool,
) -> Bool {
  while connection.buffered_size() == 0 {
    time_left = deadline.time_left()
    if time_left <= 0s { fail listener.EndReason.idle }
    if connection.wait_for_input_or(news, time_left, has_news) is :condition_met { return false }
  }

  true
}
