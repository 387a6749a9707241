// The background work that opens the sale.
import tasks
import server/rules
import ./hall { database }

const tick = 100ms
const pause_after_failure = 1s

pub fn run() {
  while tasks.sleep(tick) is :woke {
    if not database.state().is_draw_due(Clock.now()) { continue }
    database.change(rules.no_caller(), (hall, tx) => hall.draw_if_due(tx.now)) catch e {
      Log.line("can't save the draw: {e}")
      _ = tasks.sleep(pause_after_failure)
    }
  }
}
