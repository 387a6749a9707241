// Reads a shopper's commands in order, and can look ahead for a LEAVE while a request is waiting.
import tasks
import server/listener
import ./freezes { Deadline }
import ./lines { Line }
import ./memory { Pool, Reservation }
import ./protocol { Command }
import ./relay { OpenCall }

// How long a line may take to arrive once it has begun.
pub const line_timeout = 30s

// A flood of STATUS never has to wait for input, so other tasks are let in after this many.
const statuses_per_turn = 1000

pub type Input =
  | command(Command)
  | dropped_request  // It was an ASK, and there was no memory for it.
  | bad_line

pub unique type Inbox {
  statuses_ahead: Size = 0,             // those that `wait_for_leave` read before `line`
  line: Line = Line(),                  // as much of the next line as has been read
  reservation: Reservation? = none,     // for a long line, until it has been answered
  has_discarded_request: Bool = false,  // whether the last line that was discarded was an ASK
}

pub fn Inbox.new() -> Inbox { Inbox {} }

// Returns none if there's news first, or no line has begun within `timeout`.
pub fn Inbox.next_input(
  edit self,
  edit connection: listener.Connection,
  pool: Pool,
  news: tasks.Notify,
  timeout: Duration,
  has_news: concurrent nonblocking fn() -> Bool,
) -> Input? {
  // An ASK or a LEAVE is always from the line that was parsed last.
  claim if succeeds and result is some(:command(command)) and command is not :status {
    last protocol.parse_command returned some(command)
  }

  // The previous command has been answered, so only a long line that has begun needs memory.
  if @line.size <= memory.max_small_command_size { @reservation = none }

  if @statuses_ahead > 0 {
    @statuses_ahead -= 1
    return :command(:status)
  }

  has_begun = @line.is_whole or @line.size > 0
  if not has_begun and connection.wait_for_input_or(news, timeout, has_news) is not :input {
    return none
  }

  deadline = Deadline.after(line_timeout)
  while not @line.is_whole {
    if not lines.wait_for_piece_or(edit connection, deadline, news, has_news) { return none }
    @line.read_piece(edit connection, protocol.max_command_size)
    if @line.bytes.size > memory.max_small_command_size { @reserve_or_discard(pool) }
  }

  line = replace(edit @line, Line())

  // No command but an ASK is long enough to be discarded.
  if line.is_discarded {
    return if @has_discarded_request { :dropped_request } else { :bad_line }
  }

  :command(protocol.parse_command(line.bytes) else return :bad_line)
}

fn Inbox.reserve_or_discard(edit self, pool: Pool) {
  @reservation = none  // Otherwise the line would be counted twice.
  @reservation = memory.reserve_for_command(pool, @line.size)
  if @reservation is not none { return }

  @has_discarded_request = protocol.begins_request(@line.bytes)
  @line.discard()
}

// Waits while the call is queued, and returns whether the next line other than STATUS is LEAVE.
// Those lines are still to be read by `next_input`, as is the end of the connection.
pub fn Inbox.wait_for_leave(
  edit self,
  edit connection: listener.Connection,
  call: OpenCall,
) -> Bool {
  loop {
    if connection.buffered_size() == 0 {
      time_left = call.deadline - Clock.monotonic()
      woken_by = connection.wait_for_input_or(
        call.news(),
        time_left,
        () => not call.is_queued(),
      ) catch _ {
        return false
      }

      if woken_by is not :input { return false }
    }

    // A longer line is neither STATUS nor LEAVE. It's left unread, since it may need a reservation,
    // and the waiting request still has that.
    size = @line.size + connection.buffered().find_or_end('\n')
    if size > protocol.max_bare_command_size { return false }

    @line.read_piece(edit connection, protocol.max_command_size)
    if not @line.is_whole { continue }

    command = protocol.parse_command(@line.bytes)
    if command is not some(:status) { return command is some(:leave) }
    @statuses_ahead += 1
    @line = Line()

    if @statuses_ahead % statuses_per_turn == 0 {
      _ = tasks.yield_now()
      if Clock.monotonic() >= call.deadline or not call.is_queued() { return false }
    }
  }
}
