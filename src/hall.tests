const opening = Moment.from_seconds(1000)
const early = opening - 1ms

fn positions(hall: Hall, accounts: [Account]) -> List<Int> {
  accounts.map(account => {
    some(:waiting(position, _, _)) = hall.standing(account) else panic("not waiting")
    position
  })
}

pub fn hall_with(admitted: Account) -> Hall {
  var hall = Hall { opens: opening }
  hall.join(admitted, 0, opening)
  _ = hall.admit(opening)
  hall
}

test "lots decide the order, and an arrival at the opening moment is late" {
  var hall = Hall { opens: opening }
  hall.join("ann", lot_count - 1, early)
  hall.join("bo", 5, early)
  expect hall.standing("bo") == :early(opening)

  hall.join("cy", 0, opening)
  expect positions(hall, ["bo", "ann", "cy"]) == [1, 2, 3]
}

test "joining again, with or without leaving first, keeps the first lot" {
  var hall = Hall { opens: opening }
  hall.join("ann", 9, early)
  hall.join("bo", 5, early)
  if each(false, true) { hall.leave("ann", early) }
  hall.join("ann", 0, early)

  hall.draw_if_due(opening)
  expect positions(hall, ["bo", "ann"]) == [1, 2]
}

test "whoever leaves after the draw comes back at the end" {
  var hall = Hall { opens: opening }
  hall.join("ann", 0, early)
  hall.join("bo", 5, opening)
  hall.leave("ann", opening)
  hall.join("ann", 0, opening)
  expect positions(hall, ["bo", "ann"]) == [1, 2]
}

test "after a cut, nobody is admitted until the store is below the new limit" {
  var hall = Hall { opens: opening, limit: 3 }
  for account in ["ann", "bo", "cy", "di"] { hall.join(account, 0, opening) }
  expect hall.admit(opening) == ["ann", "bo", "cy"]

  hall.set_limit(2)
  expect hall.admit(opening) == [] and hall.inside.size() == 3
  hall.leave("ann", opening)
  expect hall.admit(opening) == []
  hall.leave("bo", opening)
  expect hall.admit(opening) == ["di"]
}

test "the late end of an old visit doesn't end the account's next" {
  var hall = Hall { opens: opening }
  hall.join("ann", 0, opening)
  _ = hall.admit(opening)
  first_visit = hall.inside.get("ann") else panic("not admitted")
  hall.leave("ann", opening)
  hall.join("ann", 0, opening)
  _ = hall.admit(opening)

  hall.end_visit("ann", first_visit, opening)
  expect hall.inside.has("ann")
}

test "a pause that was saved with no count is counted once" {
  var hall = Hall { ..hall_with("ann"), is_paused: true }
  hall.count_pause()
  hall.leave("ann", opening)
  hall.count_pause()
  expect hall.inside_at_pause == 1
}

test "in a long line with tied lots, a position counts the lower lots" {
  lots = List.filled_by(1200, i => i * 7919 % 1000)
  var hall = Hall { opens: opening }
  for i, lot in lots { hall.join("shopper{i}", lot << 52, early) }
  hall.draw_if_due(opening)

  for i in 0..lots.size by 37 {
    expect positions(hall, ["shopper{i}"]) == [lots.count(lot => lot < lots[i]) + 1]
  }
}

// ## Against a model

type Shopper = ann | bo | cy | di | ed
type SmallLimit = Int where 1 <= it <= 3

type Step =
  | join(Shopper, luck: u8)
  | leave(Shopper)
  | open
  | set_limit(SmallLimit)
  | set_paused(Bool)
  | admit

// The sale as SPEC.md tells it: a list that's put in the order of its lots at the opening.
data Model {
  lots: Map<Text, Int> = Map(),
  line: List<Text> = [],
  inside: List<Text> = [],
  limit: Int = 1,
  is_open: Bool = false,
  is_paused: Bool = false,
}

// No two shoppers get the same lot.
fn lot_for(shopper: Shopper, luck: u8) -> Lot { Int(luck) * 8 + Int(shopper) }

fn Model.apply(edit self, step: Step) {
  match step {
    :join(shopper, luck) => {
      _ = @lots.get_or_insert(shopper.name, lot_for(shopper, luck))
      if not (@line + @inside).has(shopper.name) { @line.push(shopper.name) }
    }
    :leave(shopper) => {
      @line.retain(name => name != shopper.name)
      @inside.retain(name => name != shopper.name)
    }
    :open => {
      if not @is_open {
        @line = @line.sorted_by(name => @lots.get(name) else panic("no lot"))
      }

      @is_open = true
    }
    :set_limit(limit) => @limit = limit
    :set_paused(is_paused) => @is_paused = is_paused
    :admit => {
      if @is_paused { return }
      while @is_open and @inside.size < @limit and not @line.is_empty() {
        @inside.push(@line.remove(0))
      }
    }
  }
}

test "everyone stands where a plain list says that they do" (
  before: List<Step>,
  after: List<Step>,
) {
  var hall = Hall { opens: opening }, model = Model {}
  for step in before + [:open] + after {
    model.apply(step)
    now = if model.is_open { opening } else { early }
    match step {
      :join(shopper, luck) => hall.join(shopper.name, lot_for(shopper, luck), now)
      :leave(shopper) => hall.leave(shopper.name, now)
      :open => hall.draw_if_due(now)
      :set_limit(limit) => hall.set_limit(limit)
      :set_paused(is_paused) => hall.set_paused(is_paused)
      :admit => _ = hall.admit(now)
    }

    for shopper in Shopper.all {
      expect match hall.standing(shopper.name) {
        none => not (model.line + model.inside).has(shopper.name)
        some(:early(_)) => not model.is_open and model.line.has(shopper.name)
        some(:waiting(position, _, is_paused)) => model.is_open
          and model.line.find(shopper.name) == position - 1
          and is_paused == model.is_paused
        some(:inside(_)) => model.inside.has(shopper.name)
      }
    }
  }
}

// ## The rules

// Returns whether the rules allow this edit of a sale in which Ann is inside and Bo is waiting.
fn is_allowed(make_edit: fn(edit Hall)) -> Bool {
  var before = Hall { opens: opening }
  before.join("ann", 1, early)
  before.join("bo", 9, early)
  before.draw_if_due(opening)
  _ = before.admit(opening)
  is_allowed_from(before, opening, make_edit)
}

fn is_allowed_from(before: Hall, now: Moment, make_edit: fn(edit Hall)) -> Bool {
  var after = copy before, tx = saved_state.fake_tx("", now)
  make_edit(edit after)
  saved_state.run_rules(before, after, edit tx)
  tx.broken_rule is none
}

test "each rule refuses a change that breaks it" {
  expect is_allowed(hall => hall.join("cy", 0, opening))
  expect not is_allowed(hall => hall.lots.put("bo", 0))
  expect not is_allowed(hall => hall.lots.remove("bo"))
  expect not is_allowed(hall => hall.lots.put("cy", 0))
  expect not is_allowed(hall => { hall.opens = early })
  expect not is_allowed(hall => { hall.is_drawn = false })
  expect not is_allowed(hall => hall.line.put("cy", 2))
  expect not is_allowed(hall => hall.line.put("bo", lot_count))
  expect not is_allowed(hall => hall.inside.put("cy", Visit { number: 2, admitted_at: opening }))
  expect not is_allowed(hall => {
    hall.set_limit(2)
    hall.leave("ann", opening)
  })
}

test "the rules refuse an admission in a pause, even by the change that begins or ends it" {
  (was_paused, is_paused) = (each(false, true), each(false, true))
  var before = Hall { opens: opening, is_paused: was_paused }
  before.join("ann", 0, opening)
  is_admitted = is_allowed_from(before, opening, hall => {
    hall.is_paused = false
    _ = hall.admit(opening)
    hall.is_paused = is_paused
  })

  expect is_admitted == (not was_paused and not is_paused)
}

test "the rules refuse a rise of the limit in a pause, and allow a cut" {
  before = Hall { opens: opening, limit: 2, is_paused: true }
  limit = each(1, 2, 3)
  expect is_allowed_from(before, early, hall => hall.set_limit(limit)) == (limit <= 2)
}

test "the rules allow lots until the opening, and the draw from then on" {
  now = each(early, opening)
  before = Hall { opens: opening }
  expect is_allowed_from(before, now, hall => hall.join("ann", 1, early)) == (now == early)
  expect is_allowed_from(before, now, hall => hall.draw_if_due(opening)) == (now == opening)
}
