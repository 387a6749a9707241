// Carries out an ASK, if the visit's timer allows it, and applies what the reply says of the visit.
import server/listener
import server/saved_state
import ./answers { Failure }
import ./hall { database, Visit }
import ./inbox { Inbox }
import ./memory { Reservation }
import ./presence
import ./protocol { Account, Body, ReplyKind }
import ./relay
import ./timers

// The line to send back. If it's a reply, its memory is reserved until this is dropped.
pub unique type Answer { pub readonly line: Text, reservation: Reservation? }

fn failed(failure: Failure) -> Answer { Answer { line: failure.line, reservation: none } }

pub fn ask(
  account: Account,
  body: Body,
  edit connection: listener.Connection,
  edit inbox: Inbox,
) -> Answer {
  // It may be a purchase, so it's never tried again.
  claim relay.ask.calls.size <= 1

  // The timer of this account's visit has just allowed it.
  claim before relay.ask(_, _, _) {
    last saved_state.Database<hall.Hall>.state returned saved
      and saved.inside.row(account) is some(own)
      and any Clock.monotonic() returned now { timers.may_ask(own, now) returned true }
  }

  // The store's say is always heeded, for the visit that asked, and never made up.
  claim after relay.ask(_, _, _) returned (:replied(_, :done), _) { timers.mark_done called }
  claim after relay.ask(_, _, _) returned (:replied(_, :checkout), _) { timers.add_checkout called }
  claim before timers.mark_done(asking) {
    timers.may_ask(asking, _) returned true and relay.ask returned (:replied(_, :done), _)
  }

  claim before timers.add_checkout(asking) {
    timers.may_ask(asking, _) returned true and relay.ask returned (:replied(_, :checkout), _)
  }

  visit = database.state().inside.get(account) else return failed(:not_admitted)
  if not timers.may_ask(visit, Clock.monotonic()) {
    return failed(if relay.has_call(account) { :busy } else { :not_admitted })
  }

  timers.mark_active(visit)
  (outcome, reservation) =
    relay.ask(account, body, call => inbox.wait_for_leave(edit connection, call))

  // Nothing below may wait, or the visit could end before a CHECKOUT, or ask again after a DONE.
  timers.mark_active(visit)  // The wait for the store wasn't idle time.

  match outcome {
    :replied(reply, kind) => {
      apply_reply(account, visit, kind)
      Answer { line: answers.reply(reply.value), reservation }
    }
    :busy => failed(:busy)
    :unsent | :withdrawn => failed(:unsent)
    :unknown => failed(:unknown)
  }
}

fn apply_reply(account: Account, visit: Visit, kind: ReplyKind) {
  match kind {
    :plain => {}
    :checkout => {
      timers.add_checkout(visit)
      presence.news_for(account).wake_all()
    }
    :done => timers.mark_done(visit)
  }
}
