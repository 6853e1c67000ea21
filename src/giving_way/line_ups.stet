// Finds the day that each task's job would get, if the tasks went in a given order.
//
// A task puts up its `contender`. With no job ahead of it, that gets its `day_if_first`, which is
// the `first_free_day` once it's due and clear of the work that's been done. In a line-up, the gaps
// behind other jobs may move it to a later free day.
part of giving_way

// A line-up's first job is on `last_clear_age` at the latest, and each of the other two adds at
// most one gap. So costs can't overflow.
const last_lined_up_age = last_clear_age + 2 * calendar_days

// Returns the day of the next owed turn after `ahead`, and where things would stand after it. If
// the rulebook doesn't count those turns there's none, so they're in no job's way.
fn Choice.next_owed_turn(self, ahead: Situation) -> (Int, Situation)? {
  if @rulebook.counts_owed_turns { pay_turn(ahead, @age) } else { none }
}

// Whether one of the owed turns falls on `day`.
fn Choice.has_turn_on(self, day: Int) -> Bool {
  claim never panics
  claim terminates

  var ahead = @now
  while @next_owed_turn(ahead) is some((turn_day, paid)) {
    decreases calendar_days - (ahead.progress.last_turn else -1)

    if turn_day >= day { return turn_day == day }
    ahead = paid
  }

  false
}

// Returns the first day from `from` on that's free for the task. The cave is open then, and a
// brushing or wash fits between or after the owed turns.
fn Choice.first_free_day(self, task: Task, from: Int) -> Int {
  claim never panics
  claim terminates
  claim result == @slow_first_free_day(task, from)

  var day = @now.days.first_from(from)
  if task == :turn { return day }
  if @now.recipe.gap(task, :turn) == 0 and @now.recipe.gap(:turn, task) == 0 { return day }

  var ahead = @now
  while @next_owed_turn(ahead) is some((turn_day, paid)) {
    decreases calendar_days - (ahead.progress.last_turn else -1)
    invariant identical(ahead, Situation { ..@now, progress: ahead.progress })
    invariant from <= day and not is_closed_at(@now.days, day)
    invariant @rulebook.counts_owed_turns or day == next_open(@now.days, from)
    invariant every other: Int {
      if @rulebook.counts_owed_turns and from <= other and not is_closed_at(@now.days, other) {
        fits_owed_turns(@now, task, @age, other)
          == (other >= day and fits_owed_turns(ahead, task, @age, other))
      }
    }

    if day <= turn_day - @now.recipe.gap(task, :turn) { break }
    day = @now.days.first_from(max(day, turn_day + @now.recipe.gap(:turn, task)))
    ahead = paid
  }

  day
}

// Returns the fewest days from `first`, on `day`, to `then`. They can't share a day with an owed
// turn that has to come before the one and after the other.
fn Choice.spacing(self, first: Task, day: Int, then: Task) -> Days {
  claim never panics
  claim terminates
  claim @now.recipe.gap(first, then) <= result <= max(@now.recipe.gap(first, then), 1)
  claim if day <= @age { result == @now.recipe.gap(first, then) }

  gap = @now.recipe.gap(first, then)
  if gap > 0 or day <= @age { return gap }
  is_split = @now.recipe.gap(first, :turn) > 0 and @now.recipe.gap(:turn, then) > 0
  if is_split and @has_turn_on(day) { 1 } else { 0 }
}

// Returns the job that the task puts up, which is its first that lasts until the gaps and the owed
// turns leave it a day. So one that will be dropped while it waits is in nobody's way.
fn Choice.contender(self, task: Task) -> Job? {
  claim never panics
  claim terminates
  claim if result is some(job) {
    job.task() == task
      and is_replanned(@now.recipe, @now.progress, job)
      and @now.lasts_until(job, @day_if_first(job))
  }

  claim if result is some(job) and job.is_mandatory() { task == :turn }
  claim if task == :turn { result == place_next_turn(@now, @age)?.job }

  // A job that could be done at `age` is the task's next one.
  claim if @now.next_job(task, @age) is some(job) and @day_if_first(job) == @age { result == job }

  claim if result is some(job)
      and @day_if_first(job) == @age
      and (is_in_order(@now.recipe.stages) or not @rulebook.counts_owed_turns or task == :turn) {
    @now.next_job(task, @age) == job
  }

  if task == :turn { return place_next_turn(@now, @age)?.job }

  var day = @now.days.first_from(max(@age, clear_from(@now, task)))
  spec opening = day
  while @now.next_job(task, day) is some(job) {
    decreases last_clear_age - day
    invariant opening <= day <= last_clear_age
    invariant day == opening
      or (@rulebook.counts_owed_turns
        and @now.next_job(task, opening) is some(first)
        and @day_if_first(first) > @age)

    day = @day_if_first(job)
    if not job.is_dropped_by(@now.days, day) { return job }
  }

  none
}

// The day that a job would get if it went first. No order gives it an earlier one.
fn Choice.day_if_first(self, job: Job) -> Int {
  claim never panics
  claim terminates
  claim result == @slow_first_free_day(job.task(), due_and_clear_from(@now, job, @age))

  @first_free_day(job.task(), due_and_clear_from(@now, job, @age))
}

// Returns the task's contender on that day, which is found once for all the orders.
fn Choice.place_first(self, task: Task) -> Slot? {
  job = try @contender(task)
  Slot { job, age: @day_if_first(job) }
}

// Puts each task's contender on the first free day from `age` that's possible in this order.
fn Choice.line_up(self, contenders: [Slot?; 3], order: [Task; 3]) -> List<Slot> {
  proved require is_order(order)
  proved require every task: Task { contenders[Int(task)] == @place_first(task) }

  claim never panics
  claim terminates
  claim every slot in result { may_do(@now, slot.job, slot.age) }

  claim @is_line_up(order, result)
  claim if result.first() is some(first) {
    first.job.task() == order[0]
      or (contenders[Int(order[0])] is none
        and (first.job.task() == order[1] or contenders[Int(order[1])] is none))
  }

  claim every slot in result {
    if slot.job.task() == order[0] { slot.age == @day_if_first(slot.job) }
  }

  claim @is_in_this_order(order, result)

  var slots = List<Slot>()
  slots.reserve(order.size)
  for at, task in order {
    invariant every slot in slots { slot.age == @day_in(order, slot.job.task()) }

    invariant slots.sum(slot => slot.age - slot.job.due)
      == (if at > 0 { @delay_in(order, order[0]) } else { 0 })
        + (if at > 1 { @delay_in(order, order[1]) } else { 0 })
        + (if at > 2 { @delay_in(order, order[2]) } else { 0 })

    invariant @is_line_up(order[..at], slots)

    if_first = contenders[Int(task)] else continue
    var start = if_first.age
    for seen, earlier in slots {
      invariant @is_first_day_behind(slots[..seen], task, if_first.age, start)

      gap = @spacing(earlier.job.task(), earlier.age, task)
      start = max(start, earlier.age + gap)
    }

    prove if_first.age <= last_clear_age
    prove start <= last_clear_age + slots.size * calendar_days
    proof @lands_on_its_day(order, at, slots, start)
    age = if start == if_first.age { start } else { @first_free_day(task, start) }
    slots.push(Slot { ..if_first, age })
  }

  slots
}
