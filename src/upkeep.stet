// Maintains the store as `database.upkeep()` does, but without its scheduled erasing.
//
// That rewrites the journal a minute after maintenance starts, whatever `erase_within` is, and
// stops the whole process until any stalled sync is over. So maintenance is started afresh before
// then. The journal is still rewritten as it grows.
import system
import tasks
import server/saved_state
import ./hall { database }

const round_length = 45s

pub fn run<E>(work: fn() fails E) {
  tasks.cancel_when(work, keep_maintaining)
  database.close()
}

fn keep_maintaining() {
  with Log = LogWithoutRepeats {} {
    while not tasks.is_canceled() {
      tasks.limit_waits(round_length, () => {
        saved_state.run_maintenance(database)
        _ = tasks.sleep(round_length)  // in case that returned early
      })
    }
  }
}

// Each round begins with the same warning about backups.
shared type LogWithoutRepeats { last_line: Text = "" }

fn LogWithoutRepeats.is_new(edit self, line: Str) -> Bool { replace(edit @last_line, line) != line }

LogWithoutRepeats is Log {
  fn line(edit self, line: LogLine) {
    if @is_new(line.unquoted()) { Log.line(line) }
  }

  fn record(edit self, record: system.LogRecord) {
    if @is_new(record.text().unquoted()) { Log.record(record) }
  }

  fn is_enabled(self, level: system.LogLevel) -> Bool { Log.is_enabled(level) }
}
