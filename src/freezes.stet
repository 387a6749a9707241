// Measures the time for which the whole gate was stopped, as it is by a call that blocks on a
// stalled disk. Nobody can be heard during a freeze, so it mustn't count against them.
import tasks

const heartbeat = 100ms

// A shorter gap between heartbeats may only mean that the gate is busy.
const shortest_freeze = 250ms

pub shared port Freezes = Monitor { total }

pub type Monitor { last_seen: MonotonicTime, frozen: Duration = 0s }

pub fn new() -> Monitor { Monitor { last_seen: Clock.monotonic() } }

// The length of all freezes so far. Whichever task is first to ask after one finds it.
pub fn Monitor.total(edit self) -> Duration {
  now = Clock.monotonic()
  gap = now - replace(edit @last_seen, now)
  if gap >= shortest_freeze { @frozen += gap }
  @frozen
}

// Outside this, a quiet spell would be taken for a freeze.
pub fn watch_during(work: fn()) {
  tasks.cancel_when(work, () => while tasks.sleep(heartbeat) is :woke { _ = Freezes.total() })
}

// A deadline that each freeze puts off.
pub type Deadline { running_time: MonotonicTime }

pub fn Deadline.after(time: Duration) -> Deadline {
  Deadline { running_time: running_time() + time }
}

pub fn Deadline.time_left(self) -> Duration { @running_time - running_time() }

fn running_time() -> MonotonicTime { Clock.monotonic() - Freezes.total() }
