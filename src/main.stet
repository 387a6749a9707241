// The gate of a festival sale. README.md describes its protocol.
import cli
import keys
import net
import system
import tasks
import server/auth_throttle
import server/config
import server/listener
import server/saved_state
import ./answers { Goodbye }
import ./asking
import ./doorkeeper
import ./freezes { Freezes }
import ./hall { AlreadyOpen, database, Limit, save }
import ./joining
import ./lobby { Lobby }
import ./memory { Memory }
import ./pacing { Policy }
import ./passes
import ./presence { Presence }
import ./protocol
import ./relay { Relay }
import ./shoppers
import ./timers { Timers }
import ./upkeep
import ./workers

spec fn came_to(purpose: protocol.Purpose) -> Bool {
  last protocol.parse_greeting returned some(greeting) and greeting.purpose == purpose
}

// An account joins only by a JOIN with its pass, and only through the function that draws its lot.
claim before joining.join(account) inside shoppers.handle_connection {
  last passes.verify returned some(account) and came_to(:join)
}

claim never uses hall.Hall.join except [joining.join]

// Only a departure or a visit's ending can cost anyone their place.
claim never uses saved_state.Database.change except [
  save,
  hall.save_departure,
  hall.save_endings,
  hall.save_pause,
]

// An account departs only if a connection that has its pass has just sent LEAVE.
claim before hall.save_departure(account) inside shoppers.handle_connection {
  last passes.verify returned some(account)
    and (came_to(:leave) or last protocol.parse_command returned some(:leave))
}

// The doorkeeper ends a visit only if its timer gives an ending.
claim before hall.save_endings(visits) inside doorkeeper.end_due_visits {
  last timers.collect_endings returned endings
    and every entry in visits { endings.has(entry.1.number) }
}

// Nothing counts as activity but an ASK, or the start of the gate.
claim never uses timers.TimerBook.mark_active except [asking.ask, timers.new]

claim never uses timers.TimerBook.start_idle_time except [
  timers.TimerBook.mark_active,
  timers.TimerBook.mark_told,
]

// Nothing else puts off an idle or no-show time but a freeze.
claim never uses timers.TimerBook.allow_for_freezes except [timers.allow_for_freezes]

// Only a reply can finish a visit, and only a reply or the start of the gate can add to its time.
claim never uses timers.TimerBook.mark_done except [asking.ask]
claim never uses timers.TimerBook.add_checkout except [asking.ask, timers.new]

// No request goes around the check of its timer.
claim never uses relay.ask except [asking.ask]

claim before asking.ask(_, body, _, _) inside shoppers.handle_connection {
  last protocol.parse_command returned some(:ask(body))
}

// A request is made only in the name of the account whose pass its connection gave.
claim before relay.ask(account, body, _) inside shoppers.handle_connection {
  last passes.verify returned some(account)
    and last protocol.parse_command returned some(:ask(body))
}

// The opening is set only at the start, and only the doorkeeper's loop sets the limit or admits.
claim never uses hall.Hall.set_opening except [save_opening]
claim never uses hall.Hall.set_limit except [doorkeeper.admit_up_to]
claim never uses hall.Hall.admit except [doorkeeper.admit_up_to]
claim never uses doorkeeper.admit_up_to except [doorkeeper.keep_admitting]

// A pause begins only by a PAUSE with a valid token, and ends only by such a RESUME.
claim before hall.save_pause(is_paused) inside workers.handle_connection {
  last protocol.parse_store_greeting returned some(greeting)
    and greeting.purpose == (if is_paused { :pause } else { :resume })
    and last auth_throttle.verify_token_text(_, greeting.token, _) returned :valid(_)
}

claim before save_opening(opens) {
  last cli.read<Options> returned options and opens == options.opens
}

// Everyone whom the limit can let in has a connection to come in by, with some left for the rest.
claim before doorkeeper.run(policy) {
  last Options.shopper_connections returned connections and policy.max_limit < connections
}

type ConnectionCount = Int where it >= 1

// A waiting room that lets shoppers into a store as fast as the store can take them.
data Options is cli.Cli {
  listen: net.Address,                // where shoppers connect
  workers: net.Address,               // where the store's workers connect
  opens: Moment,                      // when the sale opens, such as 2027-10-29T08:00:00Z
  data: cli.File?,                    // the folder that holds this sale's line (data by default)
  min_limit: Limit = 10,              // the limit on shoppers in the store at first, and its lowest
  max_limit: Limit = 10_000,          // the highest that the limit may rise
  step: Limit = 2,                    // how much the limit rises after a healthy window
  window: Duration = 2s,              // how often the limit is reviewed
  target: Duration = 500ms,           // how long a reply may take before it counts as slow
  no_show: Duration = 30s,            // how long a turn is held for a shopper who is offline
  idle: Duration = 5m,                // how long a shopper in the store may go without a request
  max_visit: Duration?,               // how long a visit may last (no limit by default)
  checkout: Duration = 5m,            // how much time the store's CHECKOUT adds to a visit
  max_connections: ConnectionCount?,  // for shoppers (as many as fit by default)
}

fn Options.policy(self, lobby: Lobby) -> Policy {
  if @min_limit > @max_limit { fail cli.invalid("gate", "--min-limit is over --max-limit") }
  if @min_limit > lobby.crowded_above {
    fail cli.invalid("gate", "--min-limit is over the {lobby.crowded_above} who can stay connected")
  }

  if @window <= 0s { fail cli.invalid("gate", "--window has to be over 0s") }
  if @target <= 0s { fail cli.invalid("gate", "--target has to be over 0s") }
  Policy {
    target: @target,
    window: @window,
    min_limit: @min_limit,
    max_limit: min(@max_limit, lobby.crowded_above),
    step: @step,
  }
}

fn Options.timeouts(self) -> timers.Timeouts {
  if @no_show <= 0s { fail cli.invalid("gate", "--no-show has to be over 0s") }
  if @idle <= 0s { fail cli.invalid("gate", "--idle has to be over 0s") }
  if @checkout <= 0s { fail cli.invalid("gate", "--checkout has to be over 0s") }
  if @max_visit is some(time) and time <= 0s {
    fail cli.invalid("gate", "--max-visit has to be over 0s")
  }

  timers.Timeouts { no_show: @no_show, idle: @idle, max_visit: @max_visit, checkout: @checkout }
}

// How many shoppers can be connected at once. `effective_max_connections` supposes that a listener
// is alone, but the workers' listener takes what it needs, up to half of what fits.
fn Options.shopper_connections(self) -> Int {
  alone = shoppers.options(none).effective_max_connections()
  left = alone - min(workers.options.effective_max_connections(), alone / 2)
  min(@max_connections else left, left)
}

// A folder holds one sale. If it were reused for the next, that sale would open at once.
fn save_opening(opens: Moment) {
  if database.state().opens == opens { return }
  save((hall, _) => hall.set_opening(opens)) catch AlreadyOpen(_) {
    fail cli.invalid("gate", "--data holds a sale that opened at another time")
  }
}

// Workers have an address of their own, so that a crowd of shoppers can't shut them out.
fn serve(
  options: Options,
  policy: Policy,
  lobby: Lobby,
  pass_key: keys.Key,
  tokens: config.Tokens,
) {
  _ = tasks.all(
    () => listen(
      "shoppers",
      options.listen,
      shoppers.options(options.max_connections),
      connection => shoppers.handle_connection(edit connection, pass_key, lobby),
      () => doorkeeper.run(policy),
    ),
    () => listen(
      "workers",
      options.workers,
      workers.options,
      connection => workers.handle_connection(edit connection, tokens),
      listener.no_background,
    ),
  )
}

fn listen(
  callers: Literal,
  address: net.Address,
  options: listener.Options,
  handle: concurrent fn(edit listener.Connection) fails listener.EndReason,
  background: concurrent fn(),
) {
  has_listened = listener.serve(
    address.host,
    address.port,
    options,
    port => Console.line("listening for {callers} on {address.line_with_port(port)}"),
    handle,
    send_goodbye,
    background,
  )
  if not has_listened { tasks.quit(1) }
}

fn send_goodbye(socket: net.Conn, reason: listener.EndReason) {
  goodbye: Goodbye = match reason {
    :full | :draining => :unavailable
    :idle => :too_slow
    :too_long => :too_long
    :stopped(_) | :closed | :aborted => return
  }

  _ = Net.write(socket, goodbye.line)
}

// The exit code is 2 for a bad setting, 3 if the data is in use, 4 if it's damaged, and 1 for any
// other failure.
fn main() {
  system.private_file_modes()
  options = cli.read<Options>("gate")
  pass_key = passes.load_key()
  lobby = Lobby(options.shopper_connections())
  policy = options.policy(lobby)
  timeouts = options.timeouts()
  tokens = config.tokens_from_env("WORKER_TOKENS")
  data: Path = options.data?.path() else "data"
  with saved_state.Store = database.open_in(data, saved_state.Options {}) {
    save_opening(options.opens)
    hall.upgrade_folder()
    visits = database.state().inside.all().values()
    with Freezes = freezes.new(),
        Timers = timers.new(timeouts, visits),
        Memory = memory.new(relay.workers_news),
        Presence = presence.new(),
        Relay = relay.new(policy.target) {
      upkeep.run(() => freezes.watch_during(() => serve(options, policy, lobby, pass_key, tokens)))
    }
  }
}
