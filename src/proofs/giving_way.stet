// Why the best of the six orders keeps no job waiting without a reason.
part of giving_way

// Whether the slots have the coming jobs of these tasks, from `age` on, with the gaps kept between
// them.
spec fn is_line_up(now: Situation, age: Age, care: Care, tasks: [Task], slots: [Slot]) -> Bool {
  slots.size <= tasks.size
    and (every task in tasks {
      coming_job(now, task, age, care) is none or slots.any(slot => slot.job.task() == task)
    })
    and every at, slot in slots {
      coming_job(now, slot.job.task(), age, care) == slot.job
        and earliest(now, slot.job, age, care) <= slot.age <= (at + 2) * calendar_days
        and every earlier in slots[..at] {
          slot.job.task() != earlier.job.task()
            and slot.age >= earlier.age + now.recipe.gap(earlier.job.task(), slot.job.task())
        }
    }
}

// The search for a free day never passes one.
proof fn frees_in_order(now: Situation, task: Task, age: Age, care: Care, from: Int, other: Int) {
  about next_free(now, task, age, care, from), next_free(now, task, age, care, other)
  claim if from <= next_free(now, task, age, care, other) {
    next_free(now, task, age, care, from) <= next_free(now, task, age, care, other)
  }
}

// Whether the turn that's lined up is no later than the next mandatory one could be done.
spec fn has_turn_in_time(now: Situation, age: Age, care: Care, slots: [Slot]) -> Bool {
  mandatory = mandatory_day(now) else return true
  every slot in slots {
    if slot.job.task() == :turn {
      slot.age <= max(earliest(now, slot.job, age, care), mandatory)
    }
  }
}

// A line-up has its turn in time if it costs no more than one that has the turn on its earliest
// day.
proof fn puts_turn_soonest(
  now: Situation,
  age: Age,
  care: Care,
  turn_first: List<Slot>,
  best: List<Slot>,
) {
  require is_line_up(now, age, care, Task.all, turn_first)
  require is_line_up(now, age, care, Task.all, best)
  require every slot in turn_first {
    if slot.job.task() == :turn { slot.age == earliest(now, slot.job, age, care) }
  }

  spec mandatory = mandatory_day(now)
  claim if cost(best, mandatory, care).0 <= cost(turn_first, mandatory, care).0 {
    has_turn_in_time(now, age, care, best)
  }
}

spec fn is_order(order: [Task]) -> Bool {
  order.size == 3 and order[0] != order[1] and order[0] != order[2] and order[1] != order[2]
}

// The first day for `then` that's far enough from a job of `first` on `day`, if `first` has a job.
spec fn behind(now: Situation, age: Age, care: Care, first: Task, day: Int, then: Task) -> Int {
  if coming_job(now, first, age, care) is none {
    0
  } else {
    day + spacing(now, age, care, first, day.clamp(0, 4 * calendar_days), then)
  }
}

// The day that `line_up` gives a task's job in this order.
spec fn day_in(now: Situation, age: Age, care: Care, order: [Task], task: Task) -> Int {
  [a, b, c] = order else return 0
  day_a = first_chance(now, a, age, care) else 0
  day_b = next_free(
    now,
    b,
    age,
    care,
    max(first_chance(now, b, age, care) else 0, behind(now, age, care, a, day_a, b)),
  )
  day_c = next_free(
    now,
    c,
    age,
    care,
    max(
      first_chance(now, c, age, care) else 0,
      max(behind(now, age, care, a, day_a, c), behind(now, age, care, b, day_b, c)),
    ),
  )

  if task == a { day_a } else if task == b { day_b } else { day_c }
}

// Whether `day` is the first, from `from` on, that's far enough behind each of the slots for
// `task`.
spec fn is_first_day_behind(
  now: Situation,
  age: Age,
  care: Care,
  slots: [Slot],
  task: Task,
  from: Int,
  day: Int,
) -> Bool {
  day >= from
    and (every slot in slots {
      day >= slot.age + spacing(now, age, care, slot.job.task(), slot.age, task)
    })
    and (day == from or any slot in slots {
      day == slot.age + spacing(now, age, care, slot.job.task(), slot.age, task)
    })
}

proof fn lands_on_its_day(
  now: Situation,
  age: Age,
  care: Care,
  order: [Task],
  at: Int,
  slots: [Slot],
  day: Int,
) {
  require 0 <= at < order.size
  require is_line_up(now, age, care, order[..at], slots)
  require every slot in slots { order[..at].has(slot.job.task()) }
  require coming_job(now, order[at], age, care) is some(job)
    and is_first_day_behind(now, age, care, slots, order[at], ready_from(now, job, age), day)
  claim if is_order(order)
      and (every slot in slots { slot.age == day_in(now, age, care, order, slot.job.task()) }) {
    next_free(now, order[at], age, care, day) == day_in(now, age, care, order, order[at])
  }
}

spec fn delay_in(now: Situation, age: Age, care: Care, order: [Task], task: Task) -> Int {
  job = coming_job(now, task, age, care) else return 0
  day_in(now, age, care, order, task) - job.due
}

spec fn total_delay_in(now: Situation, age: Age, care: Care, order: [Task]) -> Int {
  delay_in(now, age, care, order, :turn)
    + delay_in(now, age, care, order, :brush)
    + delay_in(now, age, care, order, :wash)
}

// Whether the slots are what `line_up` gives for this order.
spec fn is_in_this_order(
  now: Situation,
  age: Age,
  care: Care,
  order: [Task],
  slots: [Slot],
) -> Bool {
  is_line_up(now, age, care, Task.all, slots)
    and (every slot in slots { slot.age == day_in(now, age, care, order, slot.job.task()) })
    and slots.sum(slot => slot.age - slot.job.due) == total_delay_in(now, age, care, order)
}

// Whether `better` puts no job later than `order` does, and some job sooner.
spec fn improves_on(now: Situation, age: Age, care: Care, better: [Task], order: [Task]) -> Bool {
  (every task: Task {
    delay_in(now, age, care, better, task) <= delay_in(now, age, care, order, task)
  }) and total_delay_in(now, age, care, better) < total_delay_in(now, age, care, order)
}

proof fn costs_less(
  now: Situation,
  age: Age,
  care: Care,
  better: [Task],
  order: [Task],
  better_slots: List<Slot>,
  slots: List<Slot>,
) {
  require is_in_this_order(now, age, care, better, better_slots)
  require is_in_this_order(now, age, care, order, slots)

  spec mandatory = mandatory_day(now)
  claim if improves_on(now, age, care, better, order) {
    cost(better_slots, mandatory, care) < cost(slots, mandatory, care)
  }

  if improves_on(now, age, care, better, order) {
    prove every slot in better_slots {
      any other in slots { other.job == slot.job and slot.age <= other.age }
    }

    // Stating what `overrun` requires saves a long search.
    prove every slot in better_slots { 0 <= slot.job.due <= slot.age <= 4 * calendar_days }
    prove every slot in slots { 0 <= slot.job.due <= slot.age <= 4 * calendar_days }
    prove every task: Task { overrun(better_slots, task) <= overrun(slots, task) }
    prove cost(better_slots, mandatory, care).0 <= cost(slots, mandatory, care).0
  }
}

// If an order starts nothing today, moving a job that's ready to the front improves on it, unless
// that job is in the way of one before it.
proof fn waits_for_a_reason(now: Situation, age: Age, care: Care, order: [Task; 3]) {
  require is_order(order) and not jumps_turn(now, age, order, care)
  require every other in orders {
    jumps_turn(now, age, other, care) or not improves_on(now, age, care, other, order)
  }

  require every task: Task {
    coming_job(now, task, age, care) is none or day_in(now, age, care, order, task) > age
  }

  claim every task: Task {
    if first_chance(now, task, age, care) == age { may_give_way(now, task, age, care) }
  }

  // Moving either of the later tasks to the front gives another of the six orders.
  spec (a, b, c) = (order[0], order[1], order[2])
  prove jumps_turn(now, age, [b, a, c], care) or not improves_on(now, age, care, [b, a, c], order)
  prove jumps_turn(now, age, [c, a, b], care) or not improves_on(now, age, care, [c, a, b], order)

  moves_second_up(now, age, care, order)
  moves_third_up(now, age, care, order)
}

proof fn moves_second_up(now: Situation, age: Age, care: Care, order: [Task]) {
  require is_order(order)

  spec (a, b, c) = (order[0], order[1], order[2])
  claim if first_chance(now, b, age, care) == age
      and day_in(now, age, care, order, b) > age
      and not puts_off(now, b, a, age, care) {
    improves_on(now, age, care, [b, a, c], order)
  } by {
    prove if first_chance(now, a, age, care) is some(day) {
      day_in(now, age, care, [b, a, c], a) == day
    }
  }
}

proof fn moves_third_up(now: Situation, age: Age, care: Care, order: [Task]) {
  require is_order(order)

  spec (a, b, c) = (order[0], order[1], order[2])
  claim if first_chance(now, c, age, care) == age
      and day_in(now, age, care, order, c) > age
      and not puts_off(now, c, a, age, care)
      and not puts_off(now, c, b, age, care) {
    improves_on(now, age, care, [c, a, b], order)
  } by {
    prove day_in(now, age, care, [c, a, b], c) == age
    prove if first_chance(now, a, age, care) is some(day) {
      day_in(now, age, care, [c, a, b], a) == day
    }

    prove if first_chance(now, b, age, care) is not none {
      day_in(now, age, care, [c, a, b], b) <= day_in(now, age, care, order, b)
    }
  }
}

// A job that puts off nothing in a line-up whose turn is in time takes no day from a mandatory
// turn.
proof fn spares_lined_up_turn(now: Situation, age: Age, care: Care, slots: [Slot], task: Task) {
  require is_in_order(now.recipe.stages) and task != :turn
  require is_line_up(now, age, care, Task.all, slots)
  require has_turn_in_time(now, age, care, slots)
  require first_put_off(now, slots, task, age, care) is none
  claim spares_turn(now, task, age)

  if mandatory_day(now) is some(mandatory) {
    prove first_turn(now, age) is some(turn)
      and max(turn.age, mandatory) >= age + now.recipe.gap(task, :turn)
  }
}

// If the best line-up has nothing for today, each job that could be done has to give way.
proof fn leaves_day_done(now: Situation, age: Age, care: Care, slots: [Slot]) {
  require not is_closed_at(now.days, age)
  require slots == best_line_up(now, age, care)
  require every slot in slots { slot.age > age }
  claim if is_in_order(now.recipe.stages) { is_day_done(now, age) }

  if not is_in_order(now.recipe.stages) { return }

  prove not (first_turn(now, age) is some(turn) and turn.job.is_mandatory() and turn.age == age)

  // A job that's free today gives way as the line-up says. Any other would put off the owed turn.
  prove every job: Job {
    if now.is_asked_for(job, age) and job.due <= age and is_clear(now, job.task(), age) {
      not job.is_mandatory()
        and (may_give_way(now, job.task(), age, care) or may_give_way(now, job.task(), age, :plain))
    }
  }
}
