// The saved state of one sale, and the only functions that can change it.
import server/saved_state
import server/store
import ./protocol { Account }

// The line is in the order of its places, lowest first.
type Place = Int

data LineIndexes { place: store.Index<Place> }

LineIndexes is store.Indexes<Account, Place> {
  fn add_keys(edit self, _account: Account, place: Place) { @place.add(place) }
}

pub type Hall {
  line: store.Table<Account, Place, store.InMemory, LineIndexes> = store.Table(),
  next_place: Place = 0,
}

pub Hall is store.Tables

pub const database = saved_state.Database<Hall>.new()

pub Hall is saved_state.Stored {
  fn rules(before: Hall, after: Hall, edit tx: saved_state.Tx) {
    joins_at_back = after.line.all_changes(before.line, (_, was, now) => match (was, now) {
      (none, some(place)) => place >= before.next_place
      (some(_), some(_)) => was == now
      (_, none) => true
    })

    tx.guard_rule("the line is only joined at the back", joins_at_back)
  }
}

// Returns 1 for the account at the front, and none for one that isn't in line.
pub fn Hall.position(self, account: Account) -> Int? {
  place = try @line.get(account)
  @line.all_by(it => it.place).before(place).count() + 1
}

spec fn Hall.count_ahead(self, place: Place) -> Int { @line.sum(other => Int(other < place)) }

// Puts an account in line, unless it's there already.
pub fn Hall.join(edit self, account: Account) {
  // Nobody who is waiting loses their place, or has more people ahead of them.
  claim every other: Account {
    if (old self).line.row(other) is some(place) and place < old @next_place {
      @line.row(other) == place and @count_ahead(place) <= (old self).count_ahead(place)
    }
  }

  if @line.has(account) { return }
  @line.insert(account, @next_place)
  @next_place += 1
}

pub fn Hall.leave(edit self, account: Account) { @line.remove(account) }
