// The saved state of one sale, and the only functions that can change it.
//
// Each early arrival is given a random lot, which stays secret until the sale opens. Sorting by lot
// is a fair shuffle, so the draw itself only has to close the list, however large the crowd is.
import server/saved_state
import server/store
import ./protocol { Account }

// The line is in the order of its places, lowest first. An early arrival's place is their lot, and
// later arrivals count up from `lot_count`.
type Place = Int

pub const lot_count = 1 << 62
pub type Lot = Int where 0 <= it < lot_count

data LineIndexes { place: store.Index<Place> }

LineIndexes is store.Indexes<Account, Place> {
  fn add_keys(edit self, _account: Account, place: Place) { @place.add(place) }
}

pub type Hall {
  pub readonly opens: Moment = Moment.epoch(),

  // This is saved so that a clock that's set back can't reopen the draw.
  pub readonly is_drawn: Bool = false,

  // A lot is kept when its account leaves the line.
  lots: store.Table<Account, Lot> = store.Table(),
  line: store.Table<Account, Place, store.InMemory, LineIndexes> = store.Table(),
  next_place: Place = lot_count,
}

pub Hall is store.Tables

pub const database = saved_state.Database<Hall>.new()

// ## Rules for every change

// The next late arrival would be behind everyone who is waiting.
spec fn Hall.is_valid(self) -> Bool {
  @next_place >= lot_count and every account: Account {
    if @line.row(account) is some(place) { place < @next_place }
  }
}

pub proof fn new_hall_is_valid() { claim Hall {}.is_valid() }

spec fn Hall.count_ahead(self, place: Place) -> Int { @line.sum(other => Int(other < place)) }

spec fn nobody_falls_back(before: Hall, after: Hall) -> Bool {
  every account: Account {
    if before.line.row(account) is some(was) and after.line.row(account) is some(now) {
      after.count_ahead(now) <= before.count_ahead(was)
    }
  }
}

pub Hall is saved_state.Stored {
  fn rules(before: Hall, after: Hall, edit tx: saved_state.Tx) {
    lots_are_fixed = after.lots.all_old_rows(before.lots, _ => false)
    kept_lots = tx.keeps_rule("an account's lot is never changed or removed", lots_are_fixed)
    proved require kept_lots

    kept_draw = tx.keeps_rule("the draw is final", after.is_drawn or not before.is_drawn)
    proved require kept_draw

    places_are_fair = after.line.all_changes(before.line, (account, was, now) => match (was, now) {
      (none, some(place)) if after.is_drawn => place >= before.next_place
      (none, some(place)) => after.lots.get(account) is some(lot) and place == lot
      (some(_), some(_)) => was == now
      (_, none) => true
    })

    kept_places = tx.keeps_rule("a place is a lot, or the back once drawn", places_are_fair)
    proved require kept_places

    if not tx.skips_proof {
      proved require if before.is_valid() { after.is_valid() }
      proved require if before.is_valid() and before.is_drawn { nobody_falls_back(before, after) }
    }
  }
}

// ## The draw

pub data AlreadyOpen {}

pub fn Hall.set_opening(edit self, opens: Moment) {
  if @is_drawn { fail AlreadyOpen {} }
  @opens = opens
}

pub fn Hall.is_draw_due(self, now: Moment) -> Bool { not @is_drawn and now >= @opens }

pub fn Hall.draw_if_due(edit self, now: Moment) {
  if @is_draw_due(now) { @is_drawn = true }
}

// ## The line

// The front of the line is position 1.
pub type Standing = early(opens: Moment) | waiting(position: Int)

pub fn Hall.standing(self, account: Account) -> Standing? {
  // Nobody learns how their lot fell until the draw.
  claim if not @is_drawn { result is not some(:waiting(_)) }

  place = try @line.get(account)
  if not @is_drawn { return :early(@opens) }
  :waiting(@line.all_by(it => it.place).before(place).count() + 1)
}

// Puts an account in line, unless it's there already. `fresh_lot` has to be random, and is only
// used for an early arrival who has never had one.
pub fn Hall.join(edit self, account: Account, fresh_lot: Lot, now: Moment) {
  @draw_if_due(now)
  if @line.has(account) { return }

  if @is_drawn {
    @line.insert(account, @next_place)
    @next_place += 1
  } else if @lots.get(account) is some(lot) {
    @line.insert(account, lot)
  } else {
    @lots.insert(account, fresh_lot)
    @line.insert(account, fresh_lot)
  }
}

pub fn Hall.leave(edit self, account: Account) { @line.remove(account) }
