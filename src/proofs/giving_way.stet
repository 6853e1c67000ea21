// Why the best of the six orders keeps no job waiting without a reason.
part of giving_way

// Whether the slots have the contenders of these tasks, from `age` on, with the gaps kept between
// them.
spec fn Choice.is_line_up(self, tasks: [Task], slots: [Slot]) -> Bool {
  slots.size <= tasks.size
    and (every task in tasks {
      @contender(task) is none or slots.any(slot => slot.job.task() == task)
    })
    and every at, slot in slots {
      @contender(slot.job.task()) == slot.job
        and @day_if_first(slot.job) <= slot.age <= last_clear_age + at * calendar_days
        and every earlier in slots[..at] {
          slot.job.task() != earlier.job.task()
            and slot.age >= earlier.age + @now.recipe.gap(earlier.job.task(), slot.job.task())
        }
    }
}

// The search for a free day never passes one.
proof fn Choice.frees_in_order(self, task: Task, from: Int, other: Int) {
  about @slow_first_free_day(task, from), @slow_first_free_day(task, other)
  claim if from <= @slow_first_free_day(task, other) {
    @slow_first_free_day(task, from) <= @slow_first_free_day(task, other)
  }
}

// Whether the turn that's lined up is no later than the next mandatory one could be done.
spec fn Choice.has_turn_in_time(self, slots: [Slot]) -> Bool {
  mandatory = mandatory_day(@now) else return true
  every slot in slots {
    if slot.job.task() == :turn { slot.age <= max(@day_if_first(slot.job), mandatory) }
  }
}

// No line-up has the mandatory turn sooner than one that begins with the turn, and one that matches
// it has its turn in time.
proof fn Choice.puts_turn_soonest(self, turn_first: List<Slot>, best: List<Slot>) {
  require @is_line_up(Task.all, turn_first)
  require @is_line_up(Task.all, best)
  require every slot in turn_first {
    if slot.job.task() == :turn { slot.age == @day_if_first(slot.job) }
  }

  spec mandatory = mandatory_day(@now)
  claim mandatory_day_in(turn_first, mandatory) <= mandatory_day_in(best, mandatory)
  claim if mandatory_day_in(best, mandatory) <= mandatory_day_in(turn_first, mandatory) {
    @has_turn_in_time(best)
  }
}

spec fn is_order(order: [Task]) -> Bool {
  order.size == 3 and order[0] != order[1] and order[0] != order[2] and order[1] != order[2]
}

// The first day for `then` that's far enough from a job of `first` on `day`, if `first` has a job.
spec fn Choice.behind(self, first: Task, day: Int, then: Task) -> Int {
  require 0 <= day <= last_lined_up_age  // `spacing` is ordinary code, so `day` has to fit an Int.

  if @contender(first) is none { 0 } else { day + @spacing(first, day, then) }
}

// The day that `line_up` gives a task's job in this order.
spec fn Choice.day_in(self, order: [Task], task: Task) -> Int {
  [a, b, c] = order else return 0
  day_a = @contender_day(a) else 0
  day_b = @slow_first_free_day(b, max(@contender_day(b) else 0, @behind(a, day_a, b)))
  day_c = @slow_first_free_day(
    c,
    max(@contender_day(c) else 0, max(@behind(a, day_a, c), @behind(b, day_b, c))),
  )

  if task == a { day_a } else if task == b { day_b } else { day_c }
}

// Whether `day` is the first, from `from` on, that's far enough behind each of the slots for
// `task`.
spec fn Choice.is_first_day_behind(self, slots: [Slot], task: Task, from: Int, day: Int) -> Bool {
  day >= from
    and (every slot in slots { day >= slot.age + @spacing(slot.job.task(), slot.age, task) })
    and (day == from
      or any slot in slots { day == slot.age + @spacing(slot.job.task(), slot.age, task) })
}

proof fn Choice.lands_on_its_day(self, order: [Task], at: Int, slots: [Slot], day: Int) {
  require 0 <= at < order.size
  require @is_line_up(order[..at], slots)
  require every slot in slots { order[..at].has(slot.job.task()) }
  require @contender(order[at]) is some(job)
    and @is_first_day_behind(slots, order[at], @day_if_first(job), day)
  claim if is_order(order)
      and (every slot in slots { slot.age == @day_in(order, slot.job.task()) }) {
    @slow_first_free_day(order[at], day) == @day_in(order, order[at])
  }
}

spec fn Choice.delay_in(self, order: [Task], task: Task) -> Int {
  job = @contender(task) else return 0
  @day_in(order, task) - job.due
}

spec fn Choice.total_delay_in(self, order: [Task]) -> Int {
  @delay_in(order, :turn) + @delay_in(order, :brush) + @delay_in(order, :wash)
}

// Whether the slots are what `line_up` gives for this order.
spec fn Choice.is_in_this_order(self, order: [Task], slots: [Slot]) -> Bool {
  @is_line_up(Task.all, slots)
    and (every slot in slots { slot.age == @day_in(order, slot.job.task()) })
    and slots.sum(slot => slot.age - slot.job.due) == @total_delay_in(order)
}

// Whether `better` puts no job later than `order` does, and some job sooner.
spec fn Choice.improves_on(self, better: [Task], order: [Task]) -> Bool {
  (every task: Task { @delay_in(better, task) <= @delay_in(order, task) })
    and @total_delay_in(better) < @total_delay_in(order)
}

proof fn Choice.costs_less(
  self,
  better: [Task; 3],
  order: [Task; 3],
  better_slots: List<Slot>,
  slots: List<Slot>,
) {
  require @is_in_this_order(better, better_slots)
  require @is_in_this_order(order, slots)

  spec mandatory = mandatory_day(@now)
  claim if @improves_on(better, order) and not @jumps_turn(better) {
    @cost(better, better_slots, mandatory) < @cost(order, slots, mandatory)
  }

  if @improves_on(better, order) {
    prove every slot in better_slots {
      any other in slots { other.job == slot.job and slot.age <= other.age }
    }

    // Stating what `overrun` requires saves a long search.
    prove every slot in better_slots { 0 <= slot.job.due <= slot.age <= last_lined_up_age }
    prove every slot in slots { 0 <= slot.job.due <= slot.age <= last_lined_up_age }
    prove every task: Task { overrun(better_slots, task) <= overrun(slots, task) }
    prove mandatory_day_in(better_slots, mandatory) <= mandatory_day_in(slots, mandatory)

    // So does comparing the costs a field at a time.
    spec (low, high) = (@cost(better, better_slots, mandatory), @cost(order, slots, mandatory))
    prove low.mandatory_turn_day <= high.mandatory_turn_day
      and low.latest <= high.latest
      and low.next_latest <= high.next_latest
      and low.third_latest <= high.third_latest
      and low.total_delay < high.total_delay
  }
}

// If an order starts nothing today, moving a job that's ready to the front improves on it, unless
// that job is in the way of one before it.
proof fn Choice.waits_for_a_reason(self, order: [Task; 3]) {
  require is_order(order) and not @jumps_turn(order)
  require every other in orders { @jumps_turn(other) or not @improves_on(other, order) }

  require every task: Task { @contender(task) is none or @day_in(order, task) > @age }

  claim every task: Task {
    if @contender_day(task) == @age { @may_give_way(task) }
  }

  // Moving either of the later tasks to the front gives another of the six orders.
  spec (a, b, c) = (order[0], order[1], order[2])
  prove @jumps_turn([b, a, c]) or not @improves_on([b, a, c], order)
  prove @jumps_turn([c, a, b]) or not @improves_on([c, a, b], order)

  @moves_second_up(order)
  @moves_third_up(order)
}

proof fn Choice.moves_second_up(self, order: [Task]) {
  require is_order(order)

  spec (a, b, c) = (order[0], order[1], order[2])
  claim if @contender_day(b) == @age and @day_in(order, b) > @age and not @puts_off(b, a) {
    @improves_on([b, a, c], order)
  } by {
    prove if @contender_day(a) is some(day) { @day_in([b, a, c], a) == day }
  }
}

proof fn Choice.moves_third_up(self, order: [Task]) {
  require is_order(order)

  spec (a, b, c) = (order[0], order[1], order[2])
  claim if @contender_day(c) == @age
      and @day_in(order, c) > @age
      and not @puts_off(c, a)
      and not @puts_off(c, b) {
    @improves_on([c, a, b], order)
  } by {
    prove @day_in([c, a, b], c) == @age
    prove if @contender_day(a) is some(day) { @day_in([c, a, b], a) == day }

    prove if @contender_day(b) is not none { @day_in([c, a, b], b) <= @day_in(order, b) }
  }
}

// A job that puts off nothing in a line-up whose turn is in time takes no day from a mandatory
// turn.
proof fn Choice.spares_lined_up_turn(self, slots: [Slot], task: Task) {
  require is_in_order(@now.recipe.stages) and task != :turn
  require @is_line_up(Task.all, slots)
  require @has_turn_in_time(slots)
  require @first_put_off(slots, task) is none
  claim spares_turn(@now, task, @age)

  if mandatory_day(@now) is some(mandatory) {
    prove place_next_turn(@now, @age) is some(turn)
      and max(turn.age, mandatory) >= @age + @now.recipe.gap(task, :turn)
  }
}

// If the best line-up has nothing for today, each job that could be done has to give way.
proof fn Choice.leaves_day_done(self, slots: [Slot]) {
  require not is_closed_at(@now.days, @age)
  require slots == @best_line_up()
  require every slot in slots { slot.age > @age }
  claim if is_in_order(@now.recipe.stages) { is_day_done(@now, @age) }

  if not is_in_order(@now.recipe.stages) { return }

  prove not (place_next_turn(@now, @age) is some(turn)
    and turn.job.is_mandatory()
    and turn.age == @age)

  // A job that's free today gives way as the line-up says. Any other would put off the owed turn.
  prove every job: Job {
    if @now.is_asked_for(job, @age) and job.due <= @age and is_clear(@now, job.task(), @age) {
      not job.is_mandatory()
        and (@may_give_way(job.task()) or Choice(@now, @age, :on_time).may_give_way(job.task()))
    }
  }
}
