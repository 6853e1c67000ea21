import ./samples { march, three_turn_wheel, turn }

fn cave_of(names: [Str]) -> Cave {
  var cave = Cave()
  for name in names { cave.add(name, three_turn_wheel()) }
  cave
}

test "a name belongs to one wheel, until that's removed" {
  var cave = cave_of(["a", "b", "c"])
  expect cave.add("a", three_turn_wheel()) fails :name_is_taken("a")
  cave.remove("a")
  expect cave.remove("a") fails :unknown_wheel("a")
  expect cave.wheels.keys() == ["b", "c"]
}

test "work is recorded for one wheel, up to today" {
  var cave = cave_of(["a", "b"])
  cave.record("a", turn(5), march(5))
  expect cave.record("a", turn(6), march(5)) fails :in_the_future(_)
  expect cave.record("x", turn(5), march(5)) fails :unknown_wheel("x")
  expect cave.undo("x", turn(5)) fails :unknown_wheel("x")
  expect cave.undo("b", turn(5)) fails :refused("b", :not_recorded(_))
  expect cave.wheel("a").history == [turn(5)]
}

test "a start is corrected for one wheel, which keeps its place" {
  var cave = cave_of(["c", "a", "b"])
  cave.record("a", turn(5), march(5))
  cave.redate("a", march(4))
  expect cave.redate("a", march(6)) fails :refused("a", :start_after_work(_))
  expect cave.redate("x", march(4)) fails :unknown_wheel("x")
  expect cave.wheels.keys() == ["c", "a", "b"]
  expect cave.wheels.map((_, wheel) => wheel.start) == [march(2), march(4), march(2)]
}

// Caves that are already on disk have to stay readable.
const saved = `{"wheels":{"a":{"start":"2026-03-02","recipe":{"name":"three turns","stages":[{"task":"turn","from":1,"to":7,"every":3,"leeway":0,"mandatory":3}],"gaps":[{"first":"turn","then":"turn","days":2}]},"history":[{"task":"turn","date":"2026-03-03"},{"task":"turn","date":"2026-03-06"}]}}}`

const saved_with_calendar = saved[..saved.size - 1]
  + `,"calendar":{"closed_weekdays":["sunday"],"closed_dates":[],"open_dates":["2026-03-08"]}}`

test "a cave is saved as JSON, and read back" {
  var cave = cave_of(["a"])
  for day in [3, 6] { cave.record("a", turn(day), march(31)) }
  expect Cave.decode(saved) == cave

  cave.mark([:weekly(:sunday)], :closed)
  cave.mark([:dates(calendars.DateRange { first: march(8), last: march(8) })], :open)
  expect cave.encode() == saved_with_calendar + "\n"
  expect Cave.decode(saved_with_calendar) == cave
}

test "a saved calendar with no open weekday is refused" {
  six = `"monday","tuesday","wednesday","thursday","friday","saturday"`
  expect Cave.decode(saved_with_calendar.replace(`"sunday"`, six)) succeeds
  expect Cave.decode(saved_with_calendar.replace(`"sunday"`, six + `,"sunday"`)) fails json.Error {
    ..,
  }
}

test "a saved calendar with dates that are repeated or out of order is refused" {
  dates = `"2026-03-08",` + each(`"2026-03-08"`, `"2026-03-01"`)
  expect Cave.decode(saved_with_calendar.replace(`"2026-03-08"`, dates)) fails json.Error { .. }
}

test "a saved history with work that's repeated or before the start is refused" {
  expect Cave.decode(saved.replace("03-03", each("03-06", "03-01"))) fails json.Error { .. }
}

// With these stages swapped, the turn on March 3 would pay for the later stage, and be asked for
// again.
test "a saved wheel whose stages are out of order is refused" {
  later = `{"task":"turn","from":10,"to":12,"every":1,"mandatory":1}`
  expect Cave.decode(saved.replace(`}],"gaps"`, `},` + later + `],"gaps"`)) succeeds
  expect Cave.decode(saved.replace(`"stages":[`, `"stages":[` + later + ",")) fails json.Error {
    ..,
  }
}
