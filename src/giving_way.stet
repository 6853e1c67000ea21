// Chooses which job goes first, when a gap won't let them all have their day.
//
// Each task puts up one job, and line_ups.stet finds their days for each order of the tasks. This
// file ranks those orders by the four rules in README.md's "Which job gives way", which are the
// fields of Cost. Then decisions.stet takes the day's next job from the best of them.
part giving_way/decisions, giving_way/line_ups, proofs/giving_way, specs/giving_way

import ./gaps { clear_from, due_and_clear_from, far_enough, is_clear, last_clear_age, may_do }
import ./jobs { Job, Progress, Situation, Slot, is_replanned, owes_turn }
import ./open_days { is_closed_at, keeps_order, next_open }
import ./recipes { Age, Days, Task, calendar_days, is_in_order }
import ./turns_ahead { mandatory_day, pay_turn, place_next_turn, pushes_turns_out, supposing }

// Which rules a choice goes by. Rules 1 and 3 are in both rulebooks, and `decide` says when each
// applies. `on_time` is for a wheel that's following a plan with nothing late, since looking
// further ahead could upset that plan, and even get its recipe refused. `replanning` has all four
// rules, and counts a brushing or wash on a day that the owed turns leave it.
pub table Rulebook | counts_owed_turns: Bool | has_rule_2: Bool | has_rule_4: Bool {
  on_time          | false                   | false            | false
  replanning       | true                    | true             | true
}

// One choice of what to do next at `age`.
pub data Choice { now: read Situation, age: Age, rulebook: Rulebook }

pub fn Choice.new(now: Situation, age: Age, rulebook: Rulebook) -> Choice {
  Choice { now, age, rulebook }
}

// What's wrong with an order of the tasks. The lowest cost wins, and each field outranks those
// after it.
data Cost {
  // Rule 1: a mandatory turn goes ahead of brushing and washing.
  mandatory_turn_day: Int,

  // Rule 2: so does the last optional turn before a mandatory stage, if waiting would push any of
  // that stage's turns out.
  jumps_turn: Bool,

  // Rule 3: the latest job is as little late as it can be, so that frequent tasks can't keep a rare
  // one waiting for ever.
  latest: Int,

  // Rule 4: the next latest decides a tie, and then the third.
  next_latest: Int,
  third_latest: Int,

  // If the rules don't decide, the order with the fewest days from due date to job, in all, wins.
  total_delay: Int,
}

Cost is Ordered

// Where orders are equally good, the first one wins.
const orders: [[Task; 3]; 6] = [
  [:turn, :brush, :wash],
  [:turn, :wash, :brush],
  [:brush, :turn, :wash],
  [:brush, :wash, :turn],
  [:wash, :turn, :brush],
  [:wash, :brush, :turn],
]

// Weighs the slots that `order` gives, where `mandatory` is the next mandatory turn's first day.
fn Choice.cost(self, order: [Task; 3], slots: [Slot], mandatory: Int?) -> Cost {
  proved require slots.size <= 3
    and every slot in slots { 0 <= slot.job.due <= slot.age <= last_lined_up_age }

  (a, b, c) = (overrun(slots, :turn), overrun(slots, :brush), overrun(slots, :wash))
  (next_latest, third_latest) = if @rulebook.has_rule_4 {
    (max(min(a, b), min(max(a, b), c)), min(min(a, b), c))
  } else {
    (0, 0)
  }

  Cost {
    mandatory_turn_day: mandatory_day_in(slots, mandatory),
    jumps_turn: @jumps_turn(order),
    latest: max(max(a, b), c),
    next_latest,
    third_latest,
    total_delay: slots.sum(slot => slot.age - slot.job.due),
  }
}

// The first day that the slots leave for the next mandatory turn. If the turn that's lined up is an
// optional one, the mandatory one can't be any sooner.
fn mandatory_day_in(slots: [Slot], mandatory: Int?) -> Int {
  turn = slots.first_where(slot => slot.job.task() == :turn)
  if turn is some(slot) and mandatory is some(day) { max(slot.age, day) } else { 0 }
}

// Whether this order puts a job ahead of a turn that it has to wait for.
fn Choice.jumps_turn(self, order: [Task; 3]) -> Bool {
  order[0] != :turn and (@must_follow_turn(order[0]) or @must_follow_turn(order[1]))
}

// Whether a brushing or wash has to wait for an optional turn, since going first would push
// mandatory turns out of their stage.
fn Choice.must_follow_turn(self, task: Task) -> Bool {
  claim never panics
  claim terminates
  claim if result { task != :turn and @contender(:turn) is not none }

  claim if result and @contender_day(task) == @age { @puts_off(task, :turn) }

  if not @rulebook.has_rule_2 or task == :turn { return false }
  if @now.next_mandatory_turn() is none { return false }
  turn = place_next_turn(@now, @age) else return false
  if turn.job.is_mandatory() { return false }

  job = @contender(task) else return false
  day = @day_if_first(job)
  clear = day + @now.recipe.gap(task, :turn)

  // A long wait drops the turn, which is harmless. But if it begins before the job is done, the
  // turn may yet be asked for part of the way through.
  turn.age < clear
    and (pushes_turns_out(@now, @age, clear)
      or (turn.age < day and pushes_turns_out(@now, @age, turn.age + 1)))
}

// How far past its deadline the task's job is lined up.
fn overrun(slots: [Slot], task: Task) -> Int {
  proved require every slot in slots { 0 <= slot.job.due <= slot.age <= last_lined_up_age }

  slot = slots.first_where(each => each.job.task() == task) else return 0
  max(slot.age - slot.job.deadline(), 0)
}

// Lines up each task's contender, in the best of the possible orders.
fn Choice.best_line_up(self) -> List<Slot> {
  claim never panics
  claim terminates
  claim every slot in result { may_do(@now, slot.job, slot.age) }

  claim @is_line_up(Task.all, result)
  claim @has_turn_in_time(result)
  claim if result.first() is some(first) and first.age == @age {
    not @must_follow_turn(first.job.task())
  }

  claim if (every slot in result { slot.age > @age }) {
    every task: Task {
      if @contender_day(task) == @age { @may_give_way(task) }
    }
  }

  contenders = [@place_first(:turn), @place_first(:brush), @place_first(:wash)]
  mandatory = mandatory_day(@now)
  best = orders.min_by(order => @cost(order, @line_up(contenders, order), mandatory))
    else panic("there are six orders")
  proof @puts_turn_soonest(@line_up(contenders, orders[0]), @line_up(contenders, best))
  prove not @jumps_turn(best)
  prove every other in orders { @jumps_turn(other) or not @improves_on(other, best) } by {
    @costs_less(other, best, @line_up(contenders, other), @line_up(contenders, best))
  }

  prove if (every slot in @line_up(contenders, best) { slot.age > @age }) {
    every task: Task {
      if @contender_day(task) == @age { @may_give_way(task) }
    }
  } by {
    @waits_for_a_reason(best)
  }

  @line_up(contenders, best)
}

// Returns the first other task in the line-up that would be put off by doing `task` at `age`. A job
// that will be dropped before its day doesn't count, though a mandatory turn that follows it does.
// So does a turn that the task has to wait for, wherever it's lined up.
fn Choice.first_put_off(self, slots: [Slot], task: Task) -> Task? {
  claim never panics
  claim terminates

  for slot in slots {
    other = slot.job.task()
    clear = @age + @now.recipe.gap(task, other)
    if other == task or slot.age >= clear { continue }
    if not slot.job.is_dropped_by(@now.days, slot.age) { return other }
    if other == :turn and mandatory_day(@now) is some(day) and day < clear { return other }
  }

  is_behind_turn = @first_free_day(task, @age) > @age or @must_follow_turn(task)
  if is_behind_turn { :turn } else { none }
}
