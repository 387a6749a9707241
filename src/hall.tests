const opening = Moment.from_seconds(1000)
const early = opening - 1ms

fn positions(hall: Hall, accounts: [Account]) -> List<Int> {
  accounts.map(account => {
    some(:waiting(position, _)) = hall.standing(account) else panic("not waiting")
    position
  })
}

test "lots decide the order, and an arrival at the opening moment is late" {
  var hall = Hall { opens: opening }
  hall.join("ann", lot_count - 1, early)
  hall.join("bo", 5, early)
  expect hall.standing("bo") == :early(opening)

  hall.join("cy", 0, opening)
  expect positions(hall, ["bo", "ann", "cy"]) == [1, 2, 3]
}

test "joining again, with or without leaving first, keeps the first lot" {
  var hall = Hall { opens: opening }
  hall.join("ann", 9, early)
  hall.join("bo", 5, early)
  if each(false, true) { hall.leave("ann", early) }
  hall.join("ann", 0, early)

  hall.draw_if_due(opening)
  expect positions(hall, ["bo", "ann"]) == [1, 2]
}

test "whoever leaves after the draw comes back at the end" {
  var hall = Hall { opens: opening }
  hall.join("ann", 0, early)
  hall.join("bo", 5, opening)
  hall.leave("ann", opening)
  hall.join("ann", 0, opening)
  expect positions(hall, ["bo", "ann"]) == [1, 2]
}

test "after a cut, nobody is admitted until the store is below the new limit" {
  var hall = Hall { opens: opening, limit: 3 }
  for account in ["ann", "bo", "cy", "di"] { hall.join(account, 0, opening) }
  expect hall.admit(opening) == ["ann", "bo", "cy"]

  hall.set_limit(2)
  expect hall.admit(opening) == [] and hall.inside.size() == 3
  hall.leave("ann", opening)
  expect hall.admit(opening) == []
  hall.leave("bo", opening)
  expect hall.admit(opening) == ["di"]
}

test "the late end of an old visit doesn't end the account's next" {
  var hall = Hall { opens: opening }
  hall.join("ann", 0, opening)
  _ = hall.admit(opening)
  first_visit = hall.inside.get("ann") else panic("not admitted")
  hall.leave("ann", opening)
  hall.join("ann", 0, opening)
  _ = hall.admit(opening)

  hall.end_visit("ann", first_visit, opening)
  expect hall.inside.has("ann")
}
