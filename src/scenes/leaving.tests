// Giving up a place by LEAVE.
import tasks
import server/scenarios {
  close, count_writes_containing, set_disk_fault, stored_rows, wait, write_bytes,
}
import ./helpers {
  add_worker, call_back, crash_and_restart, crowd_the_gate, echo_requests, endings_after_reply,
  enter, in_many_orders, join, join_greeting, leave_greeting, pass_for, position_in, post, receive,
  send, start_request, status, with_gate, with_last_request, with_visit,
}

with scenarios

// ## With a request on the same connection

// Starts a sale in which Bo is inside, and the only worker is holding Ann's request.
fn with_busy_worker(scene: fn()) {
  with_gate(limit: 2, () => {
    for account in ["ann", "bo"] { enter(account) }
    start_request(1)
    scene()
  })
}

test "a LEAVE withdraws a request that's waiting on the same connection" {
  statuses = each(0, 1, 1000)
  with_busy_worker(() => {
    post("bo", "ASK buy lamp")
    wait(500ms)
    expect send("bo", "{"STATUS\n".repeat(statuses)}LEAVE")
      == "FAILED unsent\n{"ADMITTED\n".repeat(statuses)}BYE left"
    expect send("worker", "REPLY 1 seen") == ""
  })
}

test "a second ASK waits for the first's answer, and is then withdrawn by a LEAVE behind it" {
  with_busy_worker(() => {
    expect send("bo", "ASK one\nASK two\nSTATUS") == ""
    expect send("bo", "LEAVE") == ""
    expect send("worker", "REPLY 1 seen") == "REQUEST 2 bo one"
    expect send("worker", "REPLY 2 sold") == ""
    expect receive("bo") == "REPLY sold\nFAILED unsent\nADMITTED\nBYE left"
  })
}

test "a LEAVE that comes after a worker has taken the request waits for its reply" {
  with_busy_worker(() => {
    expect send("bo", "ASK buy lamp") == ""
    expect send("worker", "REPLY 1 seen") == "REQUEST 2 bo buy lamp"
    expect send("bo", "LEAVE") == ""
    post("worker", "REPLY 2 sold")
    expect receive("bo") == "REPLY sold\nBYE left"
  })
}

test "a LEAVE that was sent behind a visit's last request is answered as a LEAVE" {
  with_last_request(each(endings_after_reply), verb => {
    post("ann", "LEAVE")
    post("worker", "{verb} 1 paid")
    expect receive("ann") == "REPLY paid\nBYE left"
  })
}

table Sent | line: Str {
  status   | "STATUS"
  ask      | "ASK more"
  leave    | "LEAVE"
  nonsense | "LEAVES"
}

type SentLines = List<Sent> where it.size <= 6
type PieceSize = Int where 1 <= it <= 80

// Returns what Bo is owed for these lines, if all have arrived before the worker is free.
fn answers_to(lines: [Sent]) -> List<Text> {
  var answers = List<Text>()
  for i, sent in lines {
    is_withdrawn = lines[i + 1..].filter(later => later is not :status).first() == :leave
    match sent {
      :status => answers.push("ADMITTED")
      :ask => answers.push(if is_withdrawn { "FAILED unsent" } else { "REPLY bo more" })
      :leave => return answers + ["BYE left"]
      :nonsense => return answers + ["BYE bad_line"]
    }
  }

  answers
}

test "whatever follows a request, the store sees just what wasn't withdrawn" (
  between: SentLines,
  piece_size: PieceSize,
  has_cr: Bool,
) {
  lines = [Sent.ask] + between + [Sent.leave]
  input = lines.map(sent => "{sent.line}{if has_cr { "\r" } else { "" }}\n").join("")
  with_busy_worker(() => {
    var told = List<u8>()
    for piece in input.bytes.chunks(piece_size) {
      told += write_bytes("bo", piece, 1ms).bytes()
      if told.contains("BYE") { break }
    }

    var request = send("worker", "REPLY 1 seen"), seen = 0
    while request.strip_prefix("REQUEST ") is some(rest) {
      seen += 1
      request = send("worker", "REPLY {rest}")
    }

    if not told.contains("BYE") { told.extend(receive("bo")) }
    answers = answers_to(lines)
    expect told.trim_end().utf8_lossy() == answers.join("\n")
    expect seen == answers.count(answer => answer.starts_with("REPLY"))
  })
}

// ## With a request on an older connection

fn leave_on_second_connection(account: Str) -> Text {
  expect join(account, on: "{account} again") == "ADMITTED"
  send("{account} again", "LEAVE")
}

test "the requests of shoppers who left while the store was stalled never reach it" {
  with_gate(limit: 2, () => {
    enter("ann")
    _ = send("ann", "ASK stall")
    for account in ["a", "b", "c", "d", "e", "f", "g"] {
      enter(account)
      _ = send(account, "ASK buy lamp")
      expect leave_on_second_connection(account) == "BYE left"
      expect receive(account) == "FAILED unsent\nBYE replaced"
    }

    expect receive("worker") == "REQUEST 1 ann stall"
    expect send("worker", "REPLY 1 done") == ""
  })
}

test "a shopper's room isn't given away while the store is working on their request" {
  is_answered = each(true, false)
  with_visit(waiting: ["bo"], _ => {
    _ = send("ann", "ASK pay")
    add_worker("spare")
    expect leave_on_second_connection("ann") == ""
    expect position_in(status("bo")) == 1

    if is_answered { echo_requests("worker") } else { wait(30s) }
    outcome = if is_answered { "REPLY ann pay" } else { "FAILED unknown" }
    expect receive("ann") == "{outcome}\nBYE replaced"
    expect receive("ann again") == "BYE left"
    expect status("bo") == "ADMITTED"
  })
}

test "a newer connection calls off a departure that's waiting for the store" {
  with_visit(_ => {
    _ = send("ann", "ASK pay")
    expect leave_on_second_connection("ann") == ""
    expect join("ann", on: "third") == "ADMITTED"
    expect receive("ann again") == "BYE replaced"

    echo_requests("worker")
    _ = send("third", "ASK browse")
    expect receive("worker") == "REQUEST 2 ann browse"
  })
}

test "a request that races its shopper's departure either ends first or is never sent" {
  with_gate(limit: 2, () => {
    add_worker("spare")
    accounts = ["ann", "bo"]
    for account in accounts { enter(account) }
    (_, goodbyes) = in_many_orders(
      () => tasks.all(
        () => tasks.map(accounts, account => send(account, "ASK pay")),
        () => tasks.map(accounts, account => {
          send("{account} again", "{join_greeting(account)}\nLEAVE") + receive("{account} again")
        }),
      )
    )

    // Neither worker has replied, so exactly those whose requests they hold are still inside.
    requests = receive("worker") + receive("spare")
    for i, account in accounts {
      expect requests.contains("{account} pay") != goodbyes[i].ends_with("BYE left")
    }
  })
}

// ## As a first line

test "a shopper can leave a crowded line, but only by their own pass" {
  with_gate(max_connections: 16, () => {
    close("worker")
    crowd_the_gate()
    for i, account in ["cy", "di"] {
      reply = call_back(account)
      expect position_in(reply) == 13 + i and reply.ends_with("\nBYE crowded")
    }

    expect send("forger", "LEAVE cy {pass_for("di")}") == "BYE bad_pass"
    expect position_in(call_back("di")) == 14
    expect send("leaver", leave_greeting("cy")) == "BYE left"
    expect position_in(call_back("di")) == 13

    crash_and_restart(has_worker: false)
    expect position_in(call_back("di")) == 13
  })
}

test "a LEAVE that's malformed, or from an account with no place, changes nothing" {
  with_gate(() => {
    close("worker")
    _ = join("ann")
    expect send("zed", leave_greeting("zed")) == "BYE left"
    expect position_in(join("bo")) == 2
    for line in ["LEAVE", "LEAVE ann"] { expect send(line, line) == "BYE bad_line" }
    expect send("forger", "LEAVE ann {pass_for("bo")}") == "BYE bad_pass"
    expect position_in(status("ann")) == 1
  })
}

test "a first-line LEAVE waits for the request that a worker has" {
  with_gate(() => {
    enter("ann")
    _ = join("bo")
    _ = send("ann", "ASK buy")
    expect receive("worker") == "REQUEST 1 ann buy"
    expect send("leaver", leave_greeting("ann")) == ""
    expect position_in(status("bo")) == 1

    _ = send("worker", "REPLY 1 sold")
    expect receive("ann") == "REPLY sold\nBYE replaced"
    expect receive("leaver") == "BYE left"
    expect receive("bo") == "ADMITTED"
  })
}

test "a first-line LEAVE takes an early arrival out of the draw" {
  with_gate(opens_in: 3s, () => {
    close("worker")
    for account in ["ann", "bo"] { _ = join(account) }
    expect send("leaver", leave_greeting("ann")) == "BYE left"
    expect receive("ann") == "BYE replaced"
    wait(3s)
    expect position_in(status("bo")) == 1
    expect position_in(join("late")) == 2
  })
}

type Leaver = stranger | arriving | early | waiting | offline | inside | asking | already_leaving

test "wherever a shopper stands, crowded or not, one line gives up their place for good" {
  leaver = each(Leaver.all)
  is_crowded = each(false, true)
  with_gate(opens_in: if leaver is :early { 10s } else { 0s }, max_connections: 16, () => {
    if leaver is :inside | :asking { enter("ann") }
    close("worker")
    if leaver is :early | :waiting | :offline | :already_leaving { _ = join("ann") }
    if is_crowded { crowd_the_gate() }
    if leaver is :arriving | :already_leaving { set_disk_fault(:slow(3s)) }
    match leaver {
      :arriving => expect join("ann") == ""
      :offline => close("ann")
      :asking => expect send("ann", "ASK buy") == ""
      :already_leaving => expect send("ann", "LEAVE") == ""
      :stranger | :early | :waiting | :inside => {}
    }

    reply = write_bytes("leaver", "{leave_greeting("ann")}\n", 10s)
    expect reply.bytes() == "BYE left\n" and reply.is_closed()
    set_disk_fault(:ok)
    wait(10s)

    // One shopper gets in, so the last to come has the position of how many others there are.
    crash_and_restart(has_worker: false)
    add_worker("worker")
    _ = join("late")
    wait(1s)
    expect position_in(status("late")) == if is_crowded { 12 } else { 0 }
  })
}

test "a first-line LEAVE neither gives a lot nor changes one" {
  with_gate(opens_in: 1m, () => {
    _ = join("ann")
    saved = stored_rows()
    expect send("zed", leave_greeting("zed")) == "BYE left"
    expect count_writes_containing("zed") == 0 and stored_rows() == saved

    expect send("leaver", leave_greeting("ann")) == "BYE left"
    expect stored_rows() != saved
    _ = join("ann", on: "ann again")
    expect stored_rows() == saved
  })
}

test "a first-line LEAVE withdraws a request that no worker has taken" {
  with_visit(_ => {
    close("worker")
    _ = send("ann", "ASK pay")
    expect send("leaver", leave_greeting("ann")) == "BYE left"
    expect receive("ann") == "FAILED unsent\nBYE replaced"
  })
}

test "a first-line LEAVE that's waiting for the store gives way to a newer connection" {
  comes_back = each(true, false)
  with_visit(waiting: ["bo"], _ => {
    _ = send("ann", "ASK pay")
    expect send("leaver", leave_greeting("ann")) == ""
    _ = if comes_back { join("ann", on: "newer") } else { send("newer", leave_greeting("ann")) }
    expect receive("leaver") == "BYE replaced"

    echo_requests("worker")
    expect receive("newer") == if comes_back { "" } else { "BYE left" }
    expect position_in(status("bo")) == if comes_back { 1 } else { 0 }
  })
}

test "three LEAVEs at once give up one place, and each is answered" {
  with_visit(waiting: ["bo", "cy"], _ => {
    replies = in_many_orders(() => tasks.map_index(3, i => send("tab {i}", leave_greeting("bo"))))
    expect replies.has("BYE left") and replies.all(reply => reply is "BYE left" | "BYE replaced")
    expect position_in(status("cy")) == 1
  })
}

// ## Racing a save

test "no request can start while its shopper's departure is being saved" {
  with_visit(waiting: ["bo"], _ => {
    set_disk_fault(:slow(3s))
    expect send("ann", "LEAVE") == ""
    expect send("ann again", "{join_greeting("ann")}\nASK buy lamp") == ""
    set_disk_fault(:ok)
    wait(3s)
    expect receive("ann") == "BYE left"
    expect receive("ann again").lines()[1] == "FAILED not_admitted"
    expect receive("worker") == ""
  })
}

test "a shopper who comes back while their departure is being saved is in the draw" {
  with_gate(opens_in: 20s, () => {
    _ = join("ann")
    set_disk_fault(:slow(3s))
    expect send("ann", "LEAVE") == ""
    set_disk_fault(:ok)
    told = write_bytes("ann again", "{join_greeting("ann")}\n", 10s).bytes()
    expect told.starts_with("EARLY ")
    close("ann again")

    wait(20s)
    expect position_in(join("late")) == 1
    expect join("ann", on: "ann at last") == "ADMITTED"
  })
}

test "whatever place a shopper is told of after a LEAVE, they still have it later" {
  account = each("ann", "bo")
  pause = each(0s, 1ms, 500ms, 2s)
  with_visit(waiting: ["bo", "cy"], _ => {
    set_disk_fault(:slow(1s), optional: true)
    (_, told) = tasks.all(
      () => send(account, "LEAVE"),
      () => {
        _ = tasks.sleep(pause)
        write_bytes("again", "{join_greeting(account)}\n", 10s).bytes().utf8_lossy()
      },
    )
    close("again")
    set_disk_fault(:ok)

    wait(5s)
    _ = join("late")
    expect position_in(join(account, on: "at last")) <= position_in(told.trim_end())
  })
}

test "a JOIN that's still being saved gives no place after BYE left, however long the disk takes" {
  delay = each(2s, 20s, 50s, 3m)
  with_visit(_ => {
    set_disk_fault(:slow(delay))
    _ = join("bo")
    set_disk_fault(:ok)
    expect write_bytes("leaver", "{leave_greeting("bo")}\n", delay).bytes() == "BYE left\n"
    wait(delay)
    expect position_in(join("cy")) == 1
  })
}
