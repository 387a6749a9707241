// Reads a shopper's lines in order, and can look ahead for a LEAVE while a request is waiting.
import tasks
import server/listener
import ./freezes { Deadline }
import ./lines { Line }
import ./memory { Pool, Reservation }
import ./protocol
import ./relay { OpenCall }

// How long a line may take to arrive once it has begun.
pub const line_timeout = 30s

const statuses_per_turn = 1000

pub type Input =
  | line(List<u8>)
  | dropped_request  // There was no memory for it.

pub unique type Inbox {
  statuses: Size = 0,  // how many STATUS lines were passed over on the way to `line`
  line: Line = Line(),
  reservation: Reservation? = none,  // for a long line, until it has been answered
}

pub fn Inbox.new() -> Inbox { Inbox {} }

// Returns none if there's news first, or no line has begun within `timeout`.
pub fn Inbox.next_line(
  edit self,
  edit connection: listener.Connection,
  pool: Pool,
  news: tasks.Notify,
  timeout: Duration,
  has_news: concurrent nonblocking fn() -> Bool,
) -> Input? {
  if @line.size <= memory.max_small_command_size { @reservation = none }
  if @statuses > 0 {
    @statuses -= 1
    return :line(copy "STATUS".bytes)
  }

  has_begun = @line.is_whole or @line.size > 0
  if not has_begun and connection.wait_for_input_or(news, timeout, has_news) is not :input {
    return none
  }

  deadline = Deadline.after(line_timeout)
  while not @line.is_whole {
    if not lines.wait_for_piece(edit connection, deadline, news, has_news) { return none }
    @line.read_piece(edit connection, protocol.max_command_size)
    if @line.bytes.size > memory.max_small_command_size { @reserve(pool) }
  }

  line = replace(edit @line, Line())
  if line.is_cut and line.bytes == "ASK " { :dropped_request } else { :line(line.into_bytes()) }
}

fn Inbox.reserve(edit self, pool: Pool) {
  @reservation = none
  @reservation = memory.reserve_for_command(pool, @line.size)
  if @reservation is none { @line.cut_to("ASK ".size) }
}

// Waits while the call is queued, and returns whether the next line other than STATUS is LEAVE.
// Those lines are still to be read by `next_line`, as is the end of the connection.
pub fn Inbox.wait_for_leave(
  edit self,
  edit connection: listener.Connection,
  call: OpenCall,
) -> Bool {
  loop {
    if connection.buffered_size() == 0 {
      time_left = call.deadline - Clock.monotonic()
      woken_by = connection.wait_for_input_or(
        call.news(),
        time_left,
        () => not call.is_queued(),
      ) catch _ {
        return false
      }

      if woken_by is not :input { return false }
    }

    if @line.size + connection.buffered().find_or_end('\n') > "STATUS\r".size { return false }
    @line.read_piece(edit connection, protocol.max_command_size)
    if not @line.is_whole { continue }

    command = protocol.parse_command(@line.bytes)
    if command is not some(:status) { return command is some(:leave) }
    @statuses += 1
    @line = Line()

    // A flood of STATUS never has to wait for input, and would hold up everyone else.
    if @statuses % statuses_per_turn == 0 {
      _ = tasks.yield_now()
      if Clock.monotonic() >= call.deadline or not call.is_queued() { return false }
    }
  }
}
