import ./recipes { Stage }

fn march(day: Int) -> Date { Date.of(2026, 3, day) else panic("not a day in March") }

fn turn(day: Int) -> Work { Work { task: :turn, date: march(day) } }

const rest = Gap { first: :turn, then: :turn, days: 2 }

// It's started on March 2, and has mandatory turns on March 3, 6 and 9.
fn tomme() -> Wheel {
  stages = [Stage { task: :turn, from: 1, to: 7, interval: 3, mandatory: 3 }]
  Wheel(Recipe { name: "tomme", stages, gaps: [rest] }, march(2))
}

test "no wheel starts on a recipe that clashes" {
  stages = [Stage { task: :turn, from: 1, to: 7, interval: 3, mandatory: 4 }]
  expect Wheel(Recipe { name: "tomme", stages }, march(2)) fails :no_room(_)
}

test "work that's recorded afterward takes its place in the history" {
  var wheel = tomme()
  wash = Work { task: :wash, date: march(6) }
  for work in [turn(9), wash, turn(6), turn(2)] { wheel.record(work) }
  expect wheel.history == [turn(2), wash, turn(6), turn(9)]
}

test "work isn't recorded twice, or before the start" {
  var wheel = tomme()
  wheel.record(turn(3))
  expect wheel.record(turn(3)) fails :already_recorded(_)
  expect wheel.record(turn(1)) fails :before_start(_)
  expect wheel.history == [turn(3)]
}

test "a mistake can be taken back" {
  var wheel = tomme()
  for work in [turn(3), turn(6)] { wheel.record(work) }
  wheel.undo(turn(3))
  expect wheel.undo(turn(3)) fails :not_recorded(_)
  expect wheel.history == [turn(6)]
}

test "work inside a gap is recorded, and the gap is named" {
  var wheel = tomme()
  for work in [turn(3), turn(5), turn(6)] { wheel.record(work) }
  expect wheel.gaps_broken_by(turn(3)).is_empty()
  expect wheel.gaps_broken_by(turn(each(5, 6))) == [rest]
}

fn planned(wheel: Wheel, from: Int, to: Int) -> List<Date> {
  wheel.plan(march(from), march(to)).map(slot => wheel.date_at(slot.age))
}

test "a plan follows the work that's recorded" {
  var wheel = tomme()
  expect planned(wheel, 1, 31) == [march(3), march(6), march(9)]
  wheel.record(turn(5))
  expect planned(wheel, 5, 31) == [march(8), march(10)]
}

test "nothing is planned before the start" {
  expect planned(tomme(), 1, 1).is_empty()
  expect tomme().agenda(march(1)) == Agenda { to_do: [], waiting: [] }
}

test "an earlier day's agenda leaves out the work that came after it" {
  var wheel = tomme()
  wheel.record(turn(5))
  expect wheel.agenda(march(4)).to_do.size == 1
  expect wheel.agenda(march(5)).to_do.is_empty()
}

test "a mandatory turn is still due on the calendar's last day" {
  wheel = Wheel(tomme().recipe, Date { year: 0, month: 1, day: 1 })
  last = Date { year: 9999, month: 12, day: 31 }
  expect wheel.agenda(last).to_do.map(slot => slot.job.mandatory_number) == [1]
  expect wheel.plan(last, last).map(slot => wheel.date_at(slot.age)) == [last]
}
