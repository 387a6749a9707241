// The saved state of one sale, and the only functions that can change it.
//
// Each early arrival is given a random lot, which stays secret until the sale opens. Sorting by lot
// is a fair shuffle, so the draw itself only has to close the list, however large the crowd is.
import server/rules
import server/saved_state
import server/store
import ./estimates { AverageVisit }
import ./protocol { Account }

// The line is in the order of its places, lowest first. An early arrival's place is their lot, and
// later arrivals count up from `lot_count`.
type Place = Int

pub const lot_count = 1 << 62
pub type Lot = Int where 0 <= it < lot_count

// How many shoppers may be in the store at once.
pub type Limit = Int where 1 <= it <= 100_000

// Other writers wait for a change, so a large opening is filled in several.
const max_admissions_per_change = 1000

// One stay in the store. Its number tells it from the same account's next.
pub data Visit { number: Int, admitted_at: Moment }

data LineIndexes { place: store.Index<Place> }

LineIndexes is store.Indexes<Account, Place> {
  fn add_keys(edit self, _account: Account, place: Place) { @place.add(place) }
}

pub type Hall {
  pub readonly opens: Moment = Moment.epoch(),

  // This is saved so that a clock that's set back can't reopen the draw.
  pub readonly is_drawn: Bool = false,

  // A lot is kept when its account leaves the line.
  lots: store.Table<Account, Lot> = store.Table(),
  line: store.Table<Account, Place, store.InMemory, LineIndexes> = store.Table(),
  next_place: Place = lot_count,

  pub readonly inside: store.Table<Account, Visit> = store.Table(),
  pub readonly limit: Limit = 1,
  pub readonly is_paused: Bool = false,
  pub readonly inside_at_pause: Size = 0,  // when the latest pause began

  // A pause can begin and end between two of the doorkeeper's rounds. This count is how it learns
  // that the window was paused all the same.
  pub readonly pauses_ended: Int = 0,

  visits_started: Int = 0,
  average_visit: AverageVisit = AverageVisit {},
}

pub Hall is store.Tables

pub const database = saved_state.Database<Hall>.new()

// ## Rules for every change

// The next late arrival would be behind everyone who is waiting, and none of those is inside.
spec fn Hall.is_valid(self) -> Bool {
  @next_place >= lot_count and every account: Account {
    if @line.row(account) is some(place) { place < @next_place and @inside.row(account) is none }
  }
}

pub proof fn new_hall_is_valid() { claim Hall {}.is_valid() }

spec fn Hall.count_ahead(self, place: Place) -> Int { @line.sum(other => Int(other < place)) }

spec fn nobody_falls_back(before: Hall, after: Hall) -> Bool {
  every account: Account {
    if before.line.row(account) is some(was) and after.line.row(account) is some(now) {
      after.count_ahead(now) <= before.count_ahead(was)
    }
  }
}

spec fn nobody_is_overtaken(before: Hall, after: Hall) -> Bool {
  every admitted: Account {
    if before.inside.row(admitted) is none and after.inside.row(admitted) is not none {
      before.line.row(admitted) is some(place) and every waiting: Account {
        if after.line.row(waiting) is some(other) { place <= other }
      }
    }
  }
}

// A pause's count is taken as it begins, so neither emptying nor a repeated PAUSE lowers it.
spec fn pauses_are_recorded(before: Hall, after: Hall) -> Bool {
  after.pauses_ended == before.pauses_ended + Int(before.is_paused and not after.is_paused)
    and if after.is_paused and not before.is_paused {
      after.inside_at_pause == before.inside.size()
    } else {
      after.inside_at_pause == before.inside_at_pause or counts_old_pause(before, after)
    }
}

pub Hall is saved_state.Stored {
  fn rules(before: Hall, after: Hall, edit tx: saved_state.Tx) {
    lots_are_fixed = after.lots.all_old_rows(before.lots, _ => false)
    kept_lots = tx.keeps_rule("an account's lot is never changed or removed", lots_are_fixed)
    proved require kept_lots

    kept_draw = tx.keeps_rule("the draw is final", after.is_drawn or not before.is_drawn)
    proved require kept_draw

    is_on_time = if before.is_drawn {
      after.opens == before.opens
    } else {
      not after.is_drawn or tx.now >= after.opens
    }

    kept_opening = tx.keeps_rule("the draw waits for the opening, and fixes it", is_on_time)
    proved require kept_opening

    was_early = not after.is_drawn and tx.now < after.opens
    lots_are_early = after.lots.all_changes(before.lots, (_, _, _) => was_early)
    kept_deadline = tx.keeps_rule("only an early arrival gets a lot", lots_are_early)
    proved require kept_deadline

    places_are_fair = after.line.all_changes(before.line, (account, was, now) => match (was, now) {
      (none, some(place)) if after.is_drawn => place >= before.next_place
      (none, some(place)) => after.lots.get(account) is some(lot) and place == lot
      (some(_), some(_)) => was == now
      (_, none) => true
    })

    kept_places = tx.keeps_rule("a place is a lot, or the back once drawn", places_are_fair)
    proved require kept_places

    admits_nobody =
      after.inside.all_changes(before.inside, (_, was, now) => was is not none or now is none)
    is_within_limit = admits_nobody or (after.is_drawn and after.inside.size() <= after.limit)
    kept_limit = tx.keeps_rule("nobody is admitted early, or past the limit", is_within_limit)
    proved require kept_limit

    heeds_pause = admits_nobody or not (before.is_paused or after.is_paused)
    kept_pause = tx.keeps_rule("nobody is admitted during a pause", heeds_pause)
    proved require kept_pause

    limit_is_held = after.limit <= before.limit or not (before.is_paused or after.is_paused)
    kept_hold = tx.keeps_rule("the limit doesn't rise during a pause", limit_is_held)
    proved require kept_hold

    ejects_nobody = after.inside.all_old_rows(before.inside, _ => false)
    kept_shoppers =
      tx.keeps_rule("a new limit ejects nobody", after.limit == before.limit or ejects_nobody)
    proved require kept_shoppers

    if not tx.skips_proof {
      proved require if before.is_valid() { after.is_valid() }
      proved require if before.is_valid() and before.is_drawn { nobody_falls_back(before, after) }
      proved require if before.is_valid() { nobody_is_overtaken(before, after) }
      proved require pauses_are_recorded(before, after)
    }
  }
}

// ## Saving a change
//
// `rules` can't see why a change was made, so it can't say who may lose their place, or when a
// pause may end. Instead, there are only these four ways to save, and main.stet claims when the
// last three are used.

// If the account was waiting, it has the same place or has been admitted.
spec fn keeps_place(before: Hall, after: Hall, account: Account) -> Bool {
  if before.line.row(account) is some(place) {
    after.line.row(account) == place or after.inside.row(account) is not none
  }
}

spec fn keeps_visit(before: Hall, after: Hall, account: Account) -> Bool {
  if before.inside.row(account) is some(visit) { after.inside.row(account) == visit }
}

fn holds(fact: ProofOnly<Bool>) {
  proved require fact
}

// Saves a change, which has to be proved to drop nobody from the line or the store, and neither
// to begin nor to end a pause.
pub inline fn save<T: Copy + Owned, E: Copy + Owned>(change: saved_state.Edit<Hall, T, E>) -> T {
  database.change(rules.no_caller(), (hall, tx) => hall.keeping_everyone(edit tx, change))
}

inline fn Hall.keeping_everyone<T: Copy + Owned, E: Copy + Owned>(
  edit self,
  edit tx: saved_state.Tx,
  change: saved_state.Edit<Hall, T, E>,
) -> T {
  value = change(edit self, edit tx)
  holds(proof_only(every account: Account { keeps_place(old self, self, account) }))
  holds(proof_only(every account: Account { keeps_visit(old self, self, account) }))
  holds(proof_only(@is_paused == old @is_paused))
  value
}

pub fn save_departure(account: Account) {
  database.change(rules.no_caller(), (hall, tx) => {
    // That account is gone, and no other is.
    claim hall.line.row(account) is none and hall.inside.row(account) is none
    claim every other: Account { other == account or keeps_place(old hall, hall, other) }
    claim every other: Account { other == account or keeps_visit(old hall, hall, other) }
    claim hall.is_paused == (old hall).is_paused

    hall.leave(account, tx.now)
  })
}

pub fn save_endings(visits: [(Account, Visit)]) {
  database.change(rules.no_caller(), (hall, tx) => {
    // No other visit ends, even of the same account.
    claim identical(hall.line, (old hall).line)
    claim every account: Account {
      if (old hall).inside.row(account) is some(visit) {
        visits.has((account, visit)) or keeps_visit(old hall, hall, account)
      }
    }

    claim hall.is_paused == (old hall).is_paused

    tx.allow_when_full()
    hall.end_visits(visits, tx.now)
  })
}

// Even a repeat waits its turn at the disk, since the opposite change may be on its way there.
pub fn save_pause(is_paused: Bool) {
  claim if succeeds { saved_state.Database.change returned _ }

  database.change(rules.no_caller(), (hall, tx) => {
    // Only the record of pauses changes, so nobody loses their place or their visit.
    claim identical(hall, Hall {
      ..old hall,
      is_paused,
      inside_at_pause: hall.inside_at_pause,
      pauses_ended: hall.pauses_ended,
    })

    tx.allow_when_full()
    hall.set_paused(is_paused)
  })
}

// ## The draw

pub data AlreadyOpen {}

pub fn Hall.set_opening(edit self, opens: Moment) {
  if @is_drawn { fail AlreadyOpen {} }
  @opens = opens
}

pub fn Hall.is_draw_due(self, now: Moment) -> Bool { not @is_drawn and now >= @opens }

pub fn Hall.draw_if_due(edit self, now: Moment) {
  claim @is_drawn == (old @is_drawn or now >= @opens)

  if @is_draw_due(now) { @is_drawn = true }
}

// ## The line

// The front of the line is position 1.
pub type Standing =
  | early(opens: Moment)
  | waiting(position: Int, estimate: Duration, is_paused: Bool)
  | inside(Visit)

pub fn Hall.standing(self, account: Account) -> Standing? {
  // Nobody learns how their lot fell until the draw.
  claim if not @is_drawn { result is not some(:waiting(_, _, _)) }

  claim match (@inside.row(account), @line.row(account)) {
    (some(visit), _) => result == :inside(visit)
    (none, some(place)) if @is_drawn => result is some(:waiting(position, _, is_paused))
      and position == @count_in_index(place) + 1
      and is_paused == @is_paused
    (none, some(_)) => result == :early(@opens)
    (none, none) => result is none
  }

  if @inside.get(account) is some(visit) { return :inside(visit) }
  place = try @line.get(account)
  if not @is_drawn { return :early(@opens) }
  position = @count_in_index(place) + 1
  :waiting(position, @average_visit.wait_at(position, @inside.size(), @limit), @is_paused)
}

// Whether the account is in line or inside, as last saved.
pub fn has_place(account: Account) -> Bool { database.state().standing(account) is not none }

fn Hall.count_in_index(self, place: Place) -> Size {
  // The store makes no claim about the count of an index's range, so this can't be proved. Listing
  // the range instead would take as long as the line is.
  tested claim result == @count_ahead(place)

  @line.all_by(it => it.place).before(place).count()
}

// Every change after the draw keeps `nobody_falls_back`. So as long as the index counts correctly,
// the position that a shopper is given never gets worse.
pub proof fn position_never_gets_worse(before: Hall, after: Hall, account: Account) {
  require nobody_falls_back(before, after)
  require every place: Place { before.count_in_index(place) == before.count_ahead(place) }
  require every place: Place { after.count_in_index(place) == after.count_ahead(place) }

  claim if before.standing(account) is some(:waiting(was, _, _)) {
    if after.standing(account) is some(:waiting(now, _, _)) { now <= was }
  }
}

pub fn Hall.line_length(self) -> Size { @line.size() }

// Puts an account in line, unless it's there or inside already. `fresh_lot` has to be random, and
// is only used for an early arrival who has never had one.
pub fn Hall.join(edit self, account: Account, fresh_lot: Lot, now: Moment) {
  // Nobody is turned away, and whoever comes late is behind every lot.
  claim @line.row(account) is not none or @inside.row(account) is not none
  claim if (old self).is_valid() and now >= @opens and (old self).line.row(account) is none {
    if @line.row(account) is some(place) { place >= lot_count }
  }

  // Whoever comes early gets the fresh lot, unless they have had one.
  claim if not old @is_drawn
      and now < @opens
      and (old self).line.row(account) is none
      and @inside.row(account) is none {
    @line.row(account) == ((old self).lots.row(account) else fresh_lot)
  }

  @draw_if_due(now)
  if @line.has(account) or @inside.has(account) { return }

  if @is_drawn {
    @line.insert(account, @next_place)
    @next_place += 1
  } else if @lots.get(account) is some(lot) {
    @line.insert(account, lot)
  } else {
    @lots.insert(account, fresh_lot)
    @line.insert(account, fresh_lot)
  }
}

fn Hall.leave(edit self, account: Account, now: Moment) {
  @line.remove(account)
  if @inside.get(account) is some(visit) { @end_visit(account, visit, now) }
}

// ## The door

pub fn Hall.set_limit(edit self, limit: Limit) {
  // Nothing else changes, so nobody is ejected.
  claim identical(self, Hall { ..old self, limit })

  @limit = limit
}

fn Hall.set_paused(edit self, is_paused: Bool) {
  match (@is_paused, is_paused) {
    (false, true) => @inside_at_pause = @inside.size()
    (true, false) => @pauses_ended += 1
    (false, false) | (true, true) => {}
  }

  @is_paused = is_paused
}

pub fn Hall.can_admit(self) -> Bool {
  @is_drawn and not @is_paused and @inside.size() < @limit and @line.size() > 0
}

// Moves accounts from the front of the line into the store while it has room, and returns them.
pub fn Hall.admit(edit self, now: Moment) -> List<Account> {
  claim every account: Account { keeps_visit(old self, self, account) }
  claim every account: Account { keeps_place(old self, self, account) }

  // Nobody is kept waiting outside an open store that has room, unless it has asked for a pause.
  claim if @is_drawn and not @is_paused and old @inside.size() < @limit and old @line.size() > 0 {
    @inside.size() > old @inside.size()
  }

  if not @can_admit() { return [] }
  room = min(@limit - @inside.size(), max_admissions_per_change)
  front = @line.all_by(it => it.place).limit(room).keys()
  for done, account in front {
    invariant @inside.size() == old @inside.size() + done
    invariant every other: Account { keeps_place(old self, self, other) }
    invariant every other: Account {
      @line.row(other) is none or @line.row(other) == (old self).line.row(other)
    }

    @line.remove(account)
    @visits_started += 1
    @inside.insert(account, Visit { number: @visits_started, admitted_at: now })
  }

  front
}

fn Hall.end_visits(edit self, visits: [(Account, Visit)], now: Moment) {
  for (account, visit) in visits {
    invariant every other: Account {
      @inside.row(other) is none or (old self).inside.row(other) is not none
    }

    @end_visit(account, visit, now)
  }
}

// Does nothing if that visit has already ended.
fn Hall.end_visit(edit self, account: Account, visit: Visit, now: Moment) {
  if @inside.get(account) != visit { return }
  @inside.remove(account)
  @average_visit.record(now - visit.admitted_at)
}

// ## Folders from older releases
//
// One release saved pauses without `inside_at_pause`, which opens as 0, so that a cut would go by
// the few who were left inside. Nobody is admitted in a pause, so only a missing count can be below
// the number inside, and that number is the best that's known of it.

// Call this once the folder is open, before anyone can leave.
pub fn upgrade_folder() {
  if database.state().has_uncounted_pause() { save((hall, _) => hall.count_pause()) }
}

fn Hall.has_uncounted_pause(self) -> Bool { @is_paused and @inside_at_pause < @inside.size() }

fn Hall.count_pause(edit self) {
  if @has_uncounted_pause() { @inside_at_pause = @inside.size() }
}

// What `pauses_are_recorded` allows for the upgrade's sake.
spec fn counts_old_pause(before: Hall, after: Hall) -> Bool {
  before.inside_at_pause < after.inside_at_pause <= before.inside.size()
}
