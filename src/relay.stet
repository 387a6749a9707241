// Hands requests from shoppers' connections to workers' connections, and the replies back, timing
// each from when it was asked. So the wait for a free worker counts as lag.
import shared_state { KeyQueue, SharedState, Table, Tx, Visitor }
import tasks
import ./hall { Hall }
import ./memory { Handover, Reservation }
import ./pacing { Timings }
import ./presence
import ./protocol { Account, Body, ReplyKind }

// How long a request may wait for a free worker.
const queue_timeout = 10s

// Wakes idle workers, which then look for a request to take.
pub const workers_news = tasks.Notify.new()

const call_settled = tasks.Notify.new()

pub data Request { id: Int, account: Account, body: Body }

pub type Outcome =
  | replied(Frozen<Body>, ReplyKind)
  | busy       // The account's previous request is still under way.
  | unsent     // No worker took it in time, so it's safe to send again.
  | withdrawn  // Its shopper began to leave before a worker took it.
  | unknown    // A worker took it and didn't reply. It may be a purchase, so it's never retried.

type Stage = queued(Body) | sent | settled(Outcome)
data Call { id: Int, asked_at: MonotonicTime, stage: Stage, reply_memory: Handover? = none }

pub shared port Relay = SharedState<Exchange>

// An account has one call at a time, and its visit doesn't end until that call has. So the limit on
// shoppers also limits the store's load.
pub type Exchange {
  calls: Table<Account, Call> = Table(),
  queue: KeyQueue<Account> = KeyQueue(),
  calls_made: Int = 0,
  worker_count: Size = 0,
  target: Duration,
  timings: Table<Account, Timings> = Table(),  // of the calls that have ended in this window
}
  // A call's clock is never started again, and a call that has left the queue never goes back.
  claim every method except [visit_tables] {
    every account: Account {
      if (old self).calls.get(account) is some(was) and @calls.get(account) is some(call) {
        call.id == was.id
          and call.asked_at == was.asked_at
          and (call.stage == was.stage or call.stage is not :queued(_))
      }
    }
  }

fn Exchange.visit_tables(edit self, edit visitor: Visitor) {
  @calls.visit(edit visitor)
  @queue.visit(edit visitor)
  @timings.visit(edit visitor)
}

pub fn new(target: Duration) -> SharedState<Exchange> {
  shared_state.new(Exchange { target }, Exchange.visit_tables)
}

// ## For shoppers

// Carries a request to a worker, and waits for its outcome even if the shopper disconnects.
// Otherwise they could load the store with any number of requests, by reconnecting.
//
// `is_called_off` may wait while the call is queued. If it returns true and no worker has taken the
// request, that's withdrawn. A reply comes with the reservation for its memory.
pub fn ask<E>(
  account: Account,
  body: Body,
  is_called_off: fn(OpenCall) -> Bool fails E,
) -> (Outcome, Reservation?) fails E {
  claim before Exchange.submit(_, asking, _, departing) {
    last presence.is_departing(asking) returned departing
  }

  is_departing = presence.is_departing(account)
  refusal =
    shared_state.change(Relay, (exchange, _) => exchange.submit(account, body, is_departing))
  if refusal is some(outcome) { return (outcome, none) }

  call = OpenCall { account, deadline: Clock.monotonic() + queue_timeout }
  workers_news.wake_one()
  if is_called_off(call) { withdraw(account) }

  settled = call.news()
  if not settled.wait_until(call.deadline - Clock.monotonic(), () => call.stage() is :settled(_)) {
    // A worker's connection settles each call that it takes, and has its own time limit.
    _ = settled.wait_until(forever, () => call.stage() is not :sent)
  }

  closed = close_call(account)
  call.cancel_cleanup()
  closed
}

// Does nothing unless the account has a request that no worker has taken.
pub fn withdraw(account: Account) {
  shared_state.change(Relay, (exchange, tx) => exchange.withdraw_queued(edit tx, account))
}

pub fn has_call(account: Account) -> Bool {
  shared_state.read(Relay, exchange => exchange.calls.has(account))
}

pub fn accounts_with_calls() -> List<Account> {
  shared_state.read(Relay, exchange => exchange.calls.keys())
}

// A worker has to take it by `deadline`.
pub unique type OpenCall { account: Account, pub readonly deadline: MonotonicTime }
  cleanup abandon_call(account)

// This is woken when the call is settled.
pub fn OpenCall.news(self) -> tasks.Notify { call_settled.derive_from_text(@account) }

pub fn OpenCall.is_queued(self) -> Bool {
  shared_state.read(Relay, exchange => exchange.queue.has(@account))
}

fn OpenCall.stage(self) -> Stage {
  shared_state.read(Relay, exchange => exchange.calls.at(@account).stage)
}

fn close_call(account: Account) -> (Outcome, Reservation?) {
  is_departing = presence.is_departing(account)
  call = shared_state.change(Relay, (exchange, tx) => {
    // A departure waits for the account's call.
    if is_departing { tx.wake_all(presence.news_for(account)) }
    exchange.close(account, Clock.monotonic())
  })

  outcome: Outcome = match call.stage {
    :queued(_) => :unsent
    :sent => :unknown
    :settled(settled) => settled
  }

  (outcome, call.reply_memory.map(handover => handover.accept()))
}

// The shopper's task has been stopped, so any reply is dropped, along with its reservation.
fn abandon_call(account: Account) { _dropped = close_call(account) }

// Queues a request, or returns why it can't.
fn Exchange.submit(edit self, account: Account, body: Body, is_departing: Bool) -> Outcome? {
  claim (result is none) == not ((old self).calls.has(account) or is_departing)
  claim if result is none {
    @calls.get(account) is some(call)
      and call.stage == :queued(body)
      and call.id == old @calls_made + 1
      and @calls_made == call.id
  }

  if @calls.has(account) { return :busy }
  if is_departing { return :withdrawn }
  @calls_made += 1
  @calls.put(account, Call { id: @calls_made, asked_at: Clock.monotonic(), stage: :queued(body) })
  @queue.push_back(account)
  none
}

fn Exchange.close(edit self, account: Account, now: MonotonicTime) -> Call {
  // Only a reply within the target of the asking is timely. Any other end is slow, but for a
  // withdrawal in that time.
  claim if (old self).calls.get(account) is some(ended) {
    is_in_time = now - ended.asked_at <= @target
    is_timely = is_in_time and ended.stage is :settled(:replied(_, _))
    is_excused = is_in_time and ended.stage is :settled(:withdrawn)
    was = (old self).timings.get(account) else Timings {}
    @timings.get(account) is some(counted)
      and counted.timely == was.timely + Int(is_timely)
      and counted.slow == was.slow + Int(not is_timely and not is_excused)
  }

  // It counts for nobody else.
  claim every other: Account {
    other == account or @timings.get(other) == (old self).timings.get(other)
  }

  call = copy @calls.at(account)
  var timings = @timings_of(account)
  match call.stage {
    _ if call.is_older_than(@target, now) => timings.slow += 1
    :settled(:replied(_, _)) => timings.timely += 1
    :settled(:withdrawn) => {}  // That says nothing about the store.
    else => timings.slow += 1
  }

  @timings.put(account, timings)
  @calls.remove(account)
  @queue.remove(account)
  call
}

fn Exchange.withdraw_queued(edit self, edit tx: Tx, account: Account) {
  if not @queue.has(account) { return }
  @queue.remove(account)
  @calls.at_to_edit(account).stage = :settled(:withdrawn)
  tx.wake_all(call_settled.derive_from_text(account))
}

// ## For workers

// A worker counts as connected until this is dropped.
pub unique type Worker {} cleanup remove_worker()

pub fn add_worker() -> Worker {
  shared_state.change(Relay, (exchange, _) => { exchange.worker_count += 1 })
  Worker {}
}

fn remove_worker() {
  shared_state.change(Relay, (exchange, tx) => {
    exchange.worker_count -= 1

    // This may be the one worker that was woken for a request.
    tx.wake_all(workers_news)
  })
}

pub fn has_workers() -> Bool {
  shared_state.read(Relay, exchange => exchange.worker_count > 0)
}

// A request that a worker has taken. If it's dropped unanswered, the shopper is told so.
pub unique type Job { pub readonly request: Request } cleanup settle(request, :unknown, none)

pub fn has_queued_request() -> Bool {
  shared_state.read(Relay, exchange => not exchange.queue.is_empty())
}

pub fn take_job(saved: Hall) -> Job? {
  // Whatever has happened since the request was queued, its shopper is in the store now.
  claim if result is some(job) { saved.inside.row(job.request.account) is not none }

  request = shared_state.change(Relay, (exchange, tx) => exchange.take_request(edit tx, saved))
  Job { request: try request }
}

pub fn Job.answer(take self, take body: Body, kind: ReplyKind, take reservation: Reservation) {
  reply = Frozen.of(body)
  reservation.hand_over(reply.value.size, handover => {
    settle(@request, :replied(reply, kind), handover)
  })

  @cancel_cleanup()
}

fn settle(request: Request, outcome: Outcome, reply_memory: Handover?) -> Bool {
  shared_state.change(Relay, (exchange, tx) => {
    exchange.settle(edit tx, request, outcome, reply_memory)
  })
}

fn Exchange.take_request(edit self, edit tx: Tx, saved: Hall) -> Request? {
  claim if result is some(request) { saved.inside.row(request.account) is not none }

  // It's what that account asked, and it can't be taken again.
  claim if result is some(request) {
    (old self).calls.get(request.account) is some(asked)
      and asked.id == request.id
      and asked.stage == :queued(request.body)
      and @calls.get(request.account)?.stage == :sent
  }

  account = try @queue.first()

  // A departure whose change failed may have been saved all the same.
  if not saved.inside.has(account) {
    @withdraw_queued(edit tx, account)
    return none
  }

  @queue.remove(account)
  edit call = @calls.at_to_edit(account)
  :queued(body) = replace(edit call.stage, :sent) else panic("only queued calls are in the queue")
  Request { id: call.id, account, body }
}

// Returns false if the shopper's task has been stopped, and the call with it.
fn Exchange.settle(
  edit self,
  edit tx: Tx,
  request: Request,
  outcome: Outcome,
  reply_memory: Handover?,
) -> Bool {
  // No call gets this outcome but the one that it's for.
  claim every account: Account {
    @calls.get(account) == (old self).calls.get(account)
      or (account == request.account and @calls.get(account)?.id == request.id)
  }

  edit call = @calls.get_to_edit(request.account) else return false
  if call.id != request.id or call.stage is not :sent { return false }
  call.stage = :settled(outcome)
  call.reply_memory = reply_memory
  tx.wake_all(call_settled.derive_from_text(request.account))
  true
}

// ## Timings

fn Call.is_older_than(self, age: Duration, now: MonotonicTime) -> Bool { now - @asked_at > age }

fn Exchange.timings_of(self, account: Account) -> Timings { @timings.get(account) else Timings {} }

// Returns each shopper's timings since the last call. They include the requests that are overdue,
// since a store that hangs sends no replies to time.
pub fn take_timings() -> List<Timings> {
  shared_state.change(Relay, (exchange, _) => {
    now = Clock.monotonic()
    overdue = exchange.calls.keys_where((_, call) => call.is_older_than(exchange.target, now))
    for account in overdue {
      exchange.timings.get_or_insert(account, Timings {}).slow += 1
    }

    timings = exchange.timings.keys().map(account => exchange.timings_of(account))
    exchange.timings = Table()
    timings
  })
}
