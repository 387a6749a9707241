// Handles one connection from the store. It either pauses or resumes the line, or is a worker's,
// which carries one request at a time.
import tasks
import server/auth_throttle
import server/config
import server/listener
import server/saved_state
import ./answers { Goodbye }
import ./freezes { Deadline }
import ./hall { database, Hall, save_pause }
import ./lines { Line }
import ./memory { Reservation }
import ./protocol
import ./relay

const reply_timeout = 30s

pub const options: listener.Options = listener.Options {
  max_connections: 1000,
  files_per_connection: 0,
  memory_per_connection: memory.per_worker,
  read_timeout: reply_timeout,
  request_read_timeout: reply_timeout,
  shutdown_timeout: 8s,
}

pub fn handle_connection(edit connection: listener.Connection, tokens: config.Tokens) {
  connection.mark_idle()
  line = connection.read_line(protocol.max_greeting_size)
  greeting = protocol.parse_store_greeting(line) else return connection.send(Goodbye.bad_line.line)
  goodbye = match auth_throttle.verify_token_text(connection.socket, greeting.token, tokens) {
    :valid(_) => match greeting.purpose {
      :work => serve(edit connection)
      :pause => set_pause(is_paused: true)
      :resume => set_pause(is_paused: false)
    }
    :invalid => :bad_token
    :try_later => :unavailable
  }

  connection.send(goodbye.line)
}

fn set_pause(is_paused: Bool) -> Goodbye {
  // The store is told of a pause, or of its end, exactly when that has been saved.
  claim (result.line == "BYE paused\n") == (save_pause(true) returned _)
  claim (result.line == "BYE resumed\n") == (save_pause(false) returned _)

  save_pause(is_paused) catch e {
    Log.line("can't save a pause or its end: {e}")
    return :unknown
  }

  if is_paused { :paused } else { :resumed }
}

fn serve(edit connection: listener.Connection) -> Goodbye {
  // Who is admitted is looked up afresh for each request.
  claim before relay.take_job(saved) {
    last saved_state.Database<Hall>.state returned latest
      and identical(latest.value, saved)
      and saved_state.Database.state.calls.size > relay.take_job.calls.size
  }

  // A worker is sent no requests but those that were taken for it.
  claim before listener.Connection.send(_, line) {
    line == "READY\n" or any relay.take_job returned some(job) {
      line == "REQUEST {job.request.id} {job.request.account} {job.request.body}\n"
    }
  }

  // A request is answered only by a reply that has its id.
  claim before relay.Job.answer(job, body, kind, _) {
    last protocol.parse_reply returned some(reply)
      and reply.id == job.request.id
      and reply.body == body
      and reply.kind == kind
  }

  _worker = relay.add_worker()
  connection.send(answers.ready)
  connection.idle_timeout = forever
  loop {
    connection.mark_idle()
    unasked =
      connection.read_line_or(protocol.max_reply_size, relay.workers_news, has_request_to_take)
    if unasked is not none { return :bad_line }

    job = relay.take_job(database.state()) else continue
    var deadline = Deadline.after(reply_timeout)
    tasks.limit_waits(reply_timeout, () => connection.send(answers.request(job.request)))

    var reservation = memory.begin_reply()
    reply = read_reply(edit connection, edit deadline, edit reservation) else return :bad_line

    // A worker that's out of step could otherwise send one shopper's reply to another.
    if reply.id != job.request.id { return :bad_line }
    job.answer(reply.body, reply.kind, reservation)
  }
}

fn has_request_to_take() -> Bool { relay.has_queued_request() and memory.has_enough_for_reply() }

// The rest of a long reply is left with the worker until there's memory, which isn't the worker's
// time.
fn read_reply(
  edit connection: listener.Connection,
  edit deadline: Deadline,
  edit reservation: Reservation,
) -> protocol.Reply? {
  var line = Line()
  while not line.is_whole {
    lines.wait_for_piece(edit connection, deadline)
    line.read_piece(edit connection, protocol.max_reply_size)
    if line.size > memory.max_small_reply_size {
      time_left = deadline.time_left()
      if not reservation.wait_to_read(line.size) { fail listener.EndReason.draining }

      deadline = Deadline.after(time_left)
    }
  }

  protocol.parse_reply(line.bytes)
}
