// Words the lines that the gate sends. README.md says what each one means.
import ./hall { Standing }
import ./protocol { Body }
import ./relay { Request }
import ./timers { Ending }

// Why the gate ends a connection, whether it's a shopper's or the store's.
pub table Goodbye | line: Str {
  bad_line        | "BYE bad_line\n"
  bad_pass        | "BYE bad_pass\n"
  bad_token       | "BYE bad_token\n"
  too_long        | "BYE too_long\n"
  too_slow        | "BYE too_slow\n"
  unavailable     | "BYE unavailable\n"
  unknown         | "BYE unknown\n"
  crowded         | "BYE crowded\n"
  replaced        | "BYE replaced\n"
  left            | "BYE left\n"
  ended           | "BYE ended\n"
  time_up         | "BYE time_up\n"
  done            | "BYE done\n"
  paused          | "BYE paused\n"
  resumed         | "BYE resumed\n"
}

pub table goodbye_for(ending: Ending) -> Goodbye {
  :idle    => :ended
  :time_up => :time_up
  :done    => :done
}

// ## To shoppers

// Why a request has no reply.
pub table Failure | line: Str {
  not_admitted    | "FAILED not_admitted\n"
  busy            | "FAILED busy\n"
  unsent          | "FAILED unsent\n"
  unknown         | "FAILED unknown\n"
}

pub fn reply(body: Body) -> Text { "REPLY {body}\n" }

pub fn status(standing: Standing, now: Moment, time_left: Duration?) -> Text {
  claim if standing is :waiting(position, _, _) { result.starts_with("WAITING {position} ") }
  claim if standing is :waiting(_, _, true) { result.ends_with(" paused\n") }
  claim result.starts_with("ADMITTED") == (standing is :inside(_))
  claim (result == "ADMITTED\n") == (standing is :inside(_) and time_left is none)

  match standing {
    // The draw is saved a moment after it's due, and the countdown stays at 0 until then.
    :early(opens) => "EARLY {seconds_rounded_up(max(opens - now, 0s))}\n"
    :waiting(position, estimate, is_paused) =>
      "WAITING {position} {seconds_rounded_up(estimate)}{if is_paused { " paused" } else { "" }}\n"
    :inside(_) if time_left is some(time) => "ADMITTED {seconds_rounded_up(max(time, 0s))}\n"
    :inside(_) => "ADMITTED\n"
  }
}

fn seconds_rounded_up(time: Duration) -> Int { time.micros().ceil_div(1_000_000) }

// ## To workers

pub const ready = "READY\n"

pub fn request(asked: Request) -> Text { "REQUEST {asked.id} {asked.account} {asked.body}\n" }
