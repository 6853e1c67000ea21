// All of a cheesemaker's wheels, by name, the calendar that they share, and the form in which
// they're saved.
import json { Json }
import time { Date }
import ./calendars { Calendar, Period, Status, closes_whole_week, is_marked }
import ./wheels { Refusal, Wheel, Work, is_recorded, is_redated, is_undone }

pub type Cave {
  pub readonly wheels: Map<Text, Wheel>,
  pub readonly calendar: Calendar = Calendar(),
}

pub Cave is Json { is_saved = true }

pub type Problem =
  | unknown_wheel(Text)
  | name_is_taken(Text)
  | in_the_future(Date)
  | refused(Text, Refusal)

pub Problem is Shown {
  fn text(self) -> Text {
    match self {
      :unknown_wheel(name) => "there's no wheel named {name}"
      :name_is_taken(name) => "there's already a wheel named {name}"
      :in_the_future(date) => "{date} hasn't come yet"
      :refused(name, refusal) => "{name}: {refusal}"
    }
  }
}

pub fn Cave.new() -> Cave { Cave { wheels: Map() } }

pub fn Cave.decode(saved: [u8]) -> Cave { json.decode_saved<Cave>(saved) }

pub fn Cave.encode(self) -> Text { json.encode(self) + "\n" }

pub fn Cave.wheel(self, name: Str) -> read Wheel {
  @wheels.get(name) else fail Problem.unknown_wheel(name)
}

// Whether the calendar, and every wheel but the named one, is just as it was.
spec fn keeps_others(was: Cave, now: Cave, name: Str) -> Bool {
  now.calendar == was.calendar and every other: Text {
    other == name or now.wheels.get(other) == was.wheels.get(other)
  }
}

pub fn Cave.add(edit self, name: Str, take wheel: Wheel) {
  claim fails == (old @wheels).has(name)
  claim if fails { identical(self, old self) } else { @wheels.get(name) == old wheel }
  claim keeps_others(old self, self, name)

  if @wheels.has(name) { fail Problem.name_is_taken(name) }
  @wheels[name] = wheel
}

// Forgets a wheel and its history, as when it's sold.
pub fn Cave.remove(edit self, name: Str) {
  claim fails == not (old @wheels).has(name)
  claim not @wheels.has(name) and keeps_others(old self, self, name)

  if not @wheels.has(name) { fail Problem.unknown_wheel(name) }
  @wheels.retain((each, _) => each != name)
}

// Work can't be dated after `today`, or a mistyped date would take a turn that was never done off
// the schedule.
pub fn Cave.record(edit self, name: Str, work: Work, today: Date) {
  claim succeeds
    == ((old @wheels).get(name) is some(was)
      and was.start.day_number() <= work.date.day_number() <= today.day_number()
      and not was.history.has(work))

  claim if succeeds {
    (old @wheels).get(name) is some(was)
      and @wheels.get(name) is some(now)
      and is_recorded(was, now, work)
  } else {
    self == old self
  }

  claim keeps_others(old self, self, name)

  edit wheel = @wheels.get(name) else fail Problem.unknown_wheel(name)
  if work.date > today { fail Problem.in_the_future(work.date) }
  wheel.record(work) catch refusal { fail Problem.refused(name, refusal) }
}

pub fn Cave.undo(edit self, name: Str, work: Work) {
  claim succeeds == ((old @wheels).get(name) is some(was) and was.history.has(work))
  claim if succeeds {
    (old @wheels).get(name) is some(was)
      and @wheels.get(name) is some(now)
      and is_undone(was, now, work)
  } else {
    self == old self
  }

  claim keeps_others(old self, self, name)

  edit wheel = @wheels.get(name) else fail Problem.unknown_wheel(name)
  wheel.undo(work) catch refusal { fail Problem.refused(name, refusal) }
}

// Corrects a wheel's start date. It keeps its place among the wheels.
pub fn Cave.redate(edit self, name: Str, start: Date) {
  claim succeeds
    == ((old @wheels).get(name) is some(was)
      and every work in was.history { start.day_number() <= work.date.day_number() })

  claim if succeeds {
    (old @wheels).get(name) is some(was)
      and @wheels.get(name) is some(now)
      and is_redated(was, now, start)
  } else {
    self == old self
  }

  claim keeps_others(old self, self, name)
  claim @wheels.keys() == (old @wheels).keys()

  edit wheel = @wheels.get(name) else fail Problem.unknown_wheel(name)
  wheel.redate(start) catch refusal { fail Problem.refused(name, refusal) }
}

// Closes or opens the cave for all of the periods, or for none.
pub fn Cave.mark(edit self, periods: [Period], status: Status) {
  claim fails == (status == :closed and closes_whole_week(old @calendar, periods))
  claim if succeeds {
    is_marked(old @calendar, @calendar, periods, status)
  } else {
    identical(self, old self)
  }

  claim identical(@wheels, old @wheels)

  @calendar.mark(periods, status)
}

// What's saved is what's read back.
pub proof fn reads_back(cave: Cave) { claim Cave.decode(cave.encode()) == cave }
