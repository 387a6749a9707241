// Carrying requests to the store, and its replies back.
import tasks
import server/scenarios { close, kill, start, wait, write_bytes }
import ../protocol
import ./helpers {
  add_worker, admission, echo_requests, enter, in_many_orders, join, pass_for, post, receive, send,
  with_gate, with_visit,
}

with scenarios

test "only an admitted shopper's request reaches the store" {
  with_visit(waiting: ["bo"], _ => {
    expect send("bo", "ASK buy tent").lines().first() == "FAILED not_admitted"
    expect send("ann", "ASK buy lamp") == ""
    expect receive("worker") == "REQUEST 1 ann buy lamp"
    expect send("worker", "REPLY 1 sold") == ""
    expect receive("ann") == "REPLY sold"
  })
}

test "shoppers who ask at once each get their own reply" {
  with_gate(limit: 3, () => {
    add_worker("second worker")
    accounts = ["ann", "bo", "cy"]
    for account in accounts { enter(account) }
    (replies, _) = in_many_orders(
      () => tasks.all(
        () => tasks.map(accounts, account => send(account, "ASK {account}'s cart")),
        () => tasks.map(["worker", "second worker"], worker => echo_requests(worker)),
      )
    )
    expect replies == ["REPLY ann ann's cart", "REPLY bo bo's cart", "REPLY cy cy's cart"]
  })
}

test "a request that's reported as unsent never reaches the store" {
  with_visit(_ => {
    close("worker")
    _ = send("ann", "ASK buy lamp")
    wait(10s)
    expect receive("ann") == "FAILED unsent"
    add_worker("new worker")
    expect receive("new worker") == ""
  })
}

test "reconnecting doesn't give an account two requests at once" {
  with_visit(_ => {
    _ = send("ann", "ASK one")
    close("ann")
    enter("ann")
    expect send("ann", "ASK two") == "FAILED busy"

    echo_requests("worker")
    expect send("ann", "ASK three") == ""
    echo_requests("worker")
    expect receive("ann") == "REPLY ann three"
  })
}

test "a pass may be in upper case, any body is carried, and ids start again after a restart" {
  with_gate(() => {
    post("ann", "JOIN ann {pass_for("ann").upper_ascii()}")
    expect admission("ann") == "ADMITTED"
    for (id, body) in [(1, ""), (2, "a\tb\u{2028}c")] {
      post("ann", "ASK {body}")
      expect write_bytes("worker", "", 1s).bytes() == "REQUEST {id} ann {body}\n"
      post("worker", "REPLY {id} {body}")
      expect write_bytes("ann", "", 1s).bytes() == "REPLY {body}\n"
    }

    kill()
    start([])
    add_worker("new worker")
    expect join("ann", on: "ann again") == "ADMITTED"
    post("ann again", "ASK buy")
    expect receive("new worker") == "REQUEST 1 ann buy"
  })
}

// ## Workers that fail

type WorkerFault = disconnects | hangs | answers_another_request | sends_garbage

test "a request whose worker fails isn't sent to another" {
  fault = each(WorkerFault.all)
  with_visit(_ => {
    _ = send("ann", "ASK buy lamp")
    expect receive("worker") == "REQUEST 1 ann buy lamp"
    add_worker("spare")
    match fault {
      :disconnects => close("worker")
      :hangs => wait(30s)
      :answers_another_request => expect send("worker", "REPLY 2 sold") == "BYE bad_line"
      :sends_garbage => expect send("worker", "REPLY 1 a\rADMITTED") == "BYE bad_line"
    }

    expect receive("ann") == "FAILED unknown"
    expect receive("spare") == ""
  })
}

test "a worker has 30 seconds in all, however it spends them" {
  // The network can't hold the longest request, so writing it waits for the worker too.
  body = "x".repeat(each(1, protocol.max_command_size - "ASK ".size))
  silence = each(0s, 15s, 25s)
  beginning = each("", "REPLY 1 ")
  with_visit(_ => {
    deadline = Clock.monotonic() + 30s
    _ = send("ann", "ASK {body}")
    wait(silence)
    _ = write_bytes("worker", beginning, 1ms)

    wait(deadline - Clock.monotonic() - 1.5s)
    expect receive("ann") == ""
    expect receive("ann") == "FAILED unknown"
    expect receive("worker") == "BYE too_slow"
  })
}

test "a worker that replies before it's asked is sent away" {
  with_gate(() => { expect send("worker", "REPLY 1 sold") == "BYE bad_line" })
}
