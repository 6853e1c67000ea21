// Puts jobs on days, so that the recipe's gaps are always kept.
//
// Each choice looks only at the day, the calendar and the work done so far. So there's no stored
// plan to go stale, and someone who follows a plan is given the rest of the same plan the next day.
part proofs/planner

import ./gaps { clear_from, far_enough, is_clear, keeps_gaps, may_do, ready_from }
import ./jobs {
  Job, Progress, Slot, agree_on, is_asked_for, is_owed, is_replanned, lasts_until, next_job,
  next_mandatory_turn, noted, owes_turn,
}
import ./open_days { OpenDays, is_closed_at, keeps_order, next_open }
import ./recipes { Age, Days, Recipe, Task, calendar_days, is_in_order }
import ./rehearsals { end_of_day, is_rehearsal, rehearsed, tasks_left }
import ./turns_ahead {
  first_turn, has_turn_on, mandatory_day, pay_turn, pushes_turns_out, supposing,
}

// How a day's jobs are chosen. A `careful` choice looks at the mandatory turns to come, and at how
// late every job is. That could upset a `plain` plan in which nothing is late, and even get its
// recipe refused, so a wheel that's on such a plan stays on it.
pub type Care = plain | careful

// Where orders are equally good, the first one wins.
const orders: [[Task; 3]; 6] = [
  [:turn, :brush, :wash],
  [:turn, :wash, :brush],
  [:brush, :turn, :wash],
  [:brush, :wash, :turn],
  [:wash, :turn, :brush],
  [:wash, :brush, :turn],
]

// Whether a job of a stage that has begun is marked as mandatory just if it's a turn that's owed.
spec fn pays_debt(recipe: Recipe, progress: Progress, job: Job, age: Int) -> Bool {
  (job.is_mandatory() and job.stage.from <= age)
    == (job.task() == :turn and owes_turn(recipe, progress, age))
}

// Whether doing the task on `day` keeps the gaps to and from each turn that's owed at `age`.
spec fn fits_owed_turns(
  recipe: Recipe,
  days: OpenDays,
  progress: Progress,
  task: Task,
  age: Age,
  day: Int,
) -> Bool {
  decreases calendar_days - (progress.last_turn else -1)
  claim if day >= 2 * calendar_days { result }
  claim if recipe.gap(task, :turn) == 0 and recipe.gap(:turn, task) == 0 { result }

  (turn_day, paid) = pay_turn(recipe, days, progress, age) else return true
  day + recipe.gap(task, :turn) <= turn_day
    or (day >= turn_day + recipe.gap(:turn, task)
      and fits_owed_turns(recipe, days, paid, task, age, day))
}

// Whether the cave is open on `day`, and, in a careful choice, the owed turns leave it to the task.
spec fn is_free(
  recipe: Recipe,
  days: OpenDays,
  progress: Progress,
  task: Task,
  age: Age,
  care: Care,
  day: Int,
) -> Bool {
  not is_closed_at(days, day)
    and (care == :plain or task == :turn or fits_owed_turns(recipe, days, progress, task, age, day))
}

// The first free day from `from` on.
spec fn next_free(
  recipe: Recipe,
  days: OpenDays,
  progress: Progress,
  task: Task,
  age: Age,
  care: Care,
  from: Int,
) -> Int {
  opaque

  decreases max(2 * calendar_days - from, 0)
  claim from <= result <= max(from, 2 * calendar_days)
  claim is_free(recipe, days, progress, task, age, care, result)
  claim every day: Int {
    if from <= day < result { not is_free(recipe, days, progress, task, age, care, day) }
  }

  claim if care == :plain or task == :turn { result == next_open(days, from) }

  if is_free(recipe, days, progress, task, age, care, from) {
    from
  } else {
    next_free(recipe, days, progress, task, age, care, from + 1)
  }
}

// Returns the first open day from `from` on that the task could have. In a careful choice, the
// turns that are owed at `age` have had theirs, and a brushing or wash has to fit between or after
// them.
fn first_free(
  recipe: Recipe,
  days: OpenDays,
  progress: Progress,
  task: Task,
  age: Age,
  care: Care,
  from: Int,
) -> Int {
  claim never panics
  claim terminates
  claim result == next_free(recipe, days, progress, task, age, care, from)

  var day = days.first_from(from), ahead = progress
  if care == :plain or task == :turn { return day }
  if recipe.gap(task, :turn) == 0 and recipe.gap(:turn, task) == 0 { return day }
  while pay_turn(recipe, days, ahead, age) is some((turn_day, paid)) {
    decreases calendar_days - (ahead.last_turn else -1)
    invariant from <= day and not is_closed_at(days, day)
    invariant every other: Int {
      if from <= other and not is_closed_at(days, other) {
        fits_owed_turns(recipe, days, progress, task, age, other)
          == (other >= day and fits_owed_turns(recipe, days, ahead, task, age, other))
      }
    }

    if day <= turn_day - recipe.gap(task, :turn) { break }
    day = days.first_from(max(day, turn_day + recipe.gap(:turn, task)))
    ahead = paid
  }

  day
}

// Returns the fewest days from `first`, on `day`, to `then`. They can't share a day with an owed
// turn that has to come before the one and after the other.
fn spacing(
  recipe: Recipe,
  days: OpenDays,
  progress: Progress,
  age: Age,
  care: Care,
  first: Task,
  day: Int,
  then: Task,
) -> Days {
  claim never panics
  claim terminates
  claim recipe.gap(first, then) <= result <= max(recipe.gap(first, then), 1)
  claim if day <= age { result == recipe.gap(first, then) }

  gap = recipe.gap(first, then)
  if care == :plain or gap > 0 or day <= age { return gap }
  is_split = recipe.gap(first, :turn) > 0 and recipe.gap(:turn, then) > 0
  if is_split and has_turn_on(day, recipe, days, progress, age) { 1 } else { 0 }
}

// Returns the task's first job that lasts until the gaps and the owed turns leave it a day. So one
// that will be dropped while it waits is in nobody's way.
pub fn coming_job(
  recipe: Recipe,
  days: OpenDays,
  progress: Progress,
  task: Task,
  age: Age,
  care: Care,
) -> Job? {
  claim never panics
  claim terminates
  claim if result is some(job) {
    job.task() == task
      and is_replanned(recipe, progress, job)
      and lasts_until(days, progress, job, earliest(recipe, days, progress, job, age, care))
  }

  claim if result is some(job) and job.is_mandatory() { task == :turn }
  claim if task == :turn { result == first_turn(recipe, days, progress, age)?.job }

  // A job that could be done at `age` is the task's next one.
  claim if next_job(recipe, days, progress, task, age) is some(job)
      and earliest(recipe, days, progress, job, age, care) == age {
    result == job
  }

  claim if result is some(job)
      and earliest(recipe, days, progress, job, age, care) == age
      and (is_in_order(recipe.stages) or care == :plain or task == :turn) {
    next_job(recipe, days, progress, task, age) == job
  }

  if task == :turn { return first_turn(recipe, days, progress, age)?.job }

  var day = days.first_from(max(age, clear_from(recipe, progress, task)))
  spec opening = day
  while next_job(recipe, days, progress, task, day) is some(job) {
    decreases 3 * calendar_days - day
    invariant opening <= day <= 2 * calendar_days
    invariant day == opening
      or (care == :careful
        and next_job(recipe, days, progress, task, opening) is some(first)
        and earliest(recipe, days, progress, first, age, care) > age)

    if care == :plain { return job }
    day = earliest(recipe, days, progress, job, age, care)
    if not job.is_dropped_by(days, day) { return job }
  }

  none
}

// The first free day from `age` on which a job is due, and clear of the work that's been done.
fn earliest(
  recipe: Recipe,
  days: OpenDays,
  progress: Progress,
  job: Job,
  age: Age,
  care: Care,
) -> Int {
  claim never panics
  claim terminates
  claim result == next_free(
    recipe,
    days,
    progress,
    job.task(),
    age,
    care,
    ready_from(recipe, progress, job, age),
  )

  first_free(recipe, days, progress, job.task(), age, care, ready_from(recipe, progress, job, age))
}

// That day for the task's coming job, if it has one.
pub spec fn first_chance(
  recipe: Recipe,
  days: OpenDays,
  progress: Progress,
  task: Task,
  age: Age,
  care: Care,
) -> Int? {
  claim if result is some(day) { age <= day <= 2 * calendar_days }

  earliest(
    recipe,
    days,
    progress,
    try coming_job(recipe, days, progress, task, age, care),
    age,
    care,
  )
}

// Whether doing `task` at `age` would put off the coming job of another task, by the gap between
// them. A job that will be dropped before it can be done doesn't count.
spec fn puts_off(
  recipe: Recipe,
  days: OpenDays,
  progress: Progress,
  task: Task,
  other: Task,
  age: Age,
  care: Care,
) -> Bool {
  job = coming_job(recipe, days, progress, other, age, care) else return false
  day = earliest(recipe, days, progress, job, age, care)
  other != task and day < age + recipe.gap(task, other) and lasts_until(days, progress, job, day)
}

// Whether `task` is in the way of a job that can't be done yet, or of one that's in the way of such
// a job. So two jobs never just wait for each other.
spec fn may_give_way(
  recipe: Recipe,
  days: OpenDays,
  progress: Progress,
  task: Task,
  age: Age,
  care: Care,
) -> Bool {
  any other: Task {
    puts_off(recipe, days, progress, task, other, age, care)
      and (first_chance(recipe, days, progress, other, age, care) != age or any third: Task {
        puts_off(recipe, days, progress, other, third, age, care)
          and first_chance(recipe, days, progress, third, age, care) != age
      })
  }
}

// Whether a brushing or wash has to wait for an optional turn, since going first would push
// mandatory turns out of their stage.
fn must_follow_turn(
  recipe: Recipe,
  days: OpenDays,
  progress: Progress,
  task: Task,
  age: Age,
  care: Care,
) -> Bool {
  claim never panics
  claim terminates
  claim if result {
    task != :turn and coming_job(recipe, days, progress, :turn, age, care) is not none
  }

  claim if result and first_chance(recipe, days, progress, task, age, care) == age {
    puts_off(recipe, days, progress, task, :turn, age, care)
  }

  if care == :plain or task == :turn { return false }
  if next_mandatory_turn(recipe, progress) is none { return false }
  turn = first_turn(recipe, days, progress, age) else return false
  if turn.job.is_mandatory() { return false }

  job = coming_job(recipe, days, progress, task, age, care) else return false
  day = earliest(recipe, days, progress, job, age, care)
  clear = day + recipe.gap(task, :turn)

  // A long wait drops the turn, which is harmless. But if it begins before the job is done, the
  // turn may yet be asked for part of the way through.
  turn.age < clear
    and (pushes_turns_out(recipe, days, progress, age, clear)
      or (turn.age < day and pushes_turns_out(recipe, days, progress, age, turn.age + 1)))
}

// Whether this order puts a job ahead of a turn that it has to wait for.
fn jumps_turn(
  recipe: Recipe,
  days: OpenDays,
  progress: Progress,
  age: Age,
  order: [Task; 3],
  care: Care,
) -> Bool {
  order[0] != :turn
    and (must_follow_turn(recipe, days, progress, order[0], age, care)
      or must_follow_turn(recipe, days, progress, order[1], age, care))
}

// Puts each task's coming job on the first free day from `age` that's possible in this order.
fn line_up(
  recipe: Recipe,
  days: OpenDays,
  progress: Progress,
  age: Age,
  care: Care,
  coming: [Job?; 3],
  order: [Task; 3],
) -> List<Slot> {
  proved require is_order(order)
  proved require every task: Task {
    coming[Int(task)] == coming_job(recipe, days, progress, task, age, care)
  }

  claim never panics
  claim terminates
  claim every slot in result { may_do(recipe, progress, slot.job, slot.age) }

  claim is_line_up(recipe, days, progress, age, care, order, result)
  claim if result.first() is some(first) {
    first.job.task() == order[0]
      or (coming[Int(order[0])] is none
        and (first.job.task() == order[1] or coming[Int(order[1])] is none))
  }

  claim every slot in result {
    if slot.job.task() == order[0] {
      slot.age == earliest(recipe, days, progress, slot.job, age, care)
    }
  }

  claim is_in_this_order(recipe, days, progress, age, care, order, result)

  var slots = List<Slot>()
  for at, task in order {
    invariant every slot in slots {
      slot.age == day_in(recipe, days, progress, age, care, order, slot.job.task())
    }

    invariant slots.sum(slot => slot.age - slot.job.due)
      == (if at > 0 { delay_in(recipe, days, progress, age, care, order, order[0]) } else { 0 })
        + (if at > 1 { delay_in(recipe, days, progress, age, care, order, order[1]) } else { 0 })
        + (if at > 2 { delay_in(recipe, days, progress, age, care, order, order[2]) } else { 0 })

    invariant is_line_up(recipe, days, progress, age, care, order[..at], slots)

    job = coming[Int(task)] else continue
    var start = ready_from(recipe, progress, job, age)
    for seen, earlier in slots {
      invariant is_first_day_behind(
        recipe,
        days,
        progress,
        age,
        care,
        slots[..seen],
        task,
        ready_from(recipe, progress, job, age),
        start,
      )

      gap = spacing(recipe, days, progress, age, care, earlier.job.task(), earlier.age, task)
      start = max(start, earlier.age + gap)
    }

    prove ready_from(recipe, progress, job, age) <= 2 * calendar_days
    prove start <= (slots.size + 2) * calendar_days
    proof lands_on_its_day(recipe, days, progress, age, care, order, at, slots, start)
    slots.push(Slot { job, age: first_free(recipe, days, progress, task, age, care, start) })
  }

  slots
}

// How far past its deadline the task's job is lined up.
fn overrun(slots: [Slot], task: Task) -> Int {
  proved require every slot in slots { 0 <= slot.job.due <= slot.age <= 4 * calendar_days }

  slot = slots.first_where(each => each.job.task() == task) else return 0
  max(slot.age - slot.job.deadline(), 0)
}

// Lower is better. First comes the day of the next mandatory turn, which never waits for a brushing
// or a wash. If the turn that's lined up is an optional one, the mandatory one can't be any sooner.
// Next comes the job that's furthest past its deadline, so that frequent tasks can't keep a rare
// one waiting for ever. A careful choice breaks a tie by the other two jobs' lateness.
fn cost(slots: [Slot], mandatory: Int?, care: Care) -> (Int, Int, Int, Int, Int) {
  proved require slots.size <= 3
    and every slot in slots { 0 <= slot.job.due <= slot.age <= 4 * calendar_days }

  turn = slots.first_where(slot => slot.job.task() == :turn)
  mandatory_age = if turn is some(slot) and mandatory is some(day) { max(slot.age, day) } else { 0 }
  total_delay = slots.sum(slot => slot.age - slot.job.due)

  (a, b, c) = (overrun(slots, :turn), overrun(slots, :brush), overrun(slots, :wash))
  latest = max(max(a, b), c)
  if care == :plain { return (mandatory_age, latest, 0, 0, total_delay) }

  next_latest = max(min(a, b), min(max(a, b), c))
  (mandatory_age, latest, next_latest, min(min(a, b), c), total_delay)
}

// Lines up each task's coming job, in the best of the possible orders.
pub fn best_line_up(
  recipe: Recipe,
  days: OpenDays,
  progress: Progress,
  age: Age,
  care: Care,
) -> List<Slot> {
  claim never panics
  claim terminates
  claim every slot in result { may_do(recipe, progress, slot.job, slot.age) }

  claim is_line_up(recipe, days, progress, age, care, Task.all, result)
  claim has_turn_in_time(recipe, days, progress, age, care, result)
  claim if result.first() is some(first) and first.age == age {
    not must_follow_turn(recipe, days, progress, first.job.task(), age, care)
  }

  claim if (every slot in result { slot.age > age }) {
    every task: Task {
      if first_chance(recipe, days, progress, task, age, care) == age {
        may_give_way(recipe, days, progress, task, age, care)
      }
    }
  }

  coming = [
    coming_job(recipe, days, progress, :turn, age, care),
    coming_job(recipe, days, progress, :brush, age, care),
    coming_job(recipe, days, progress, :wash, age, care),
  ]

  mandatory = mandatory_day(recipe, days, progress)
  best = orders.min_by(
    order => (
      jumps_turn(recipe, days, progress, age, order, care),
      cost(line_up(recipe, days, progress, age, care, coming, order), mandatory, care),
    )
  ) else panic("there are six orders")
  prove not jumps_turn(recipe, days, progress, age, best, care)
  prove every other in orders {
    jumps_turn(recipe, days, progress, age, other, care)
      or not improves_on(recipe, days, progress, age, care, other, best)
  } by {
    costs_less(
      recipe,
      days,
      progress,
      age,
      care,
      other,
      best,
      line_up(recipe, days, progress, age, care, coming, other),
      line_up(recipe, days, progress, age, care, coming, best),
    )
  }

  prove if (every slot in line_up(recipe, days, progress, age, care, coming, best) {
    slot.age > age
  }) {
    every task: Task {
      if first_chance(recipe, days, progress, task, age, care) == age {
        may_give_way(recipe, days, progress, task, age, care)
      }
    }
  } by {
    waits_for_a_reason(recipe, days, progress, age, care, best)
  }

  proof puts_turn_soonest(
    recipe,
    days,
    progress,
    age,
    care,
    line_up(recipe, days, progress, age, care, coming, orders[0]),
    line_up(recipe, days, progress, age, care, coming, best),
  )
  line_up(recipe, days, progress, age, care, coming, best)
}

// Whether the cave is closed at `age`, or each job that's due is inside a gap, or else is optional
// and has to give way.
pub spec fn is_day_done(recipe: Recipe, days: OpenDays, progress: Progress, age: Age) -> Bool {
  is_closed_at(days, age) or every job: Job {
    if is_asked_for(recipe, days, progress, job, age)
        and job.due <= age
        and is_clear(recipe, progress, job.task(), age) {
      not job.is_mandatory()
        and any care: Care { may_give_way(recipe, days, progress, job.task(), age, care) }
    }
  }
}

// Returns the first other task in the line-up that would be put off by doing `task` at `age`. A job
// that will be dropped before its day doesn't count, though a mandatory turn that follows it does.
// So does a turn that the task has to wait for, wherever it's lined up.
pub fn first_put_off(
  recipe: Recipe,
  days: OpenDays,
  progress: Progress,
  slots: [Slot],
  task: Task,
  age: Age,
  care: Care,
) -> Task? {
  claim never panics
  claim terminates

  for slot in slots {
    other = slot.job.task()
    clear = age + recipe.gap(task, other)
    if other == task or slot.age >= clear { continue }
    if not slot.job.is_dropped_by(days, slot.age) { return other }
    if other == :turn and mandatory_day(recipe, days, progress) is some(day) and day < clear {
      return other
    }
  }

  is_behind_turn = first_free(recipe, days, progress, task, age, care, age) > age
    or must_follow_turn(recipe, days, progress, task, age, care)
  if is_behind_turn { :turn } else { none }
}

// Whether a choice that `job_to_do` goes by has nothing for `age`. Each job that could be done then
// has another that it would put off.
pub spec fn has_reasons_to_wait(
  recipe: Recipe,
  days: OpenDays,
  progress: Progress,
  age: Age,
) -> Bool {
  choose_job(recipe, days, progress, age, :plain) is none
    or (is_contested(recipe, days, progress, age)
      and choose_job(recipe, days, progress, age, :careful) is none)
}

// Returns the first job in the best line-up that can be done at `age` and is in nobody's way.
pub fn choose_job(
  recipe: Recipe,
  days: OpenDays,
  progress: Progress,
  age: Age,
  care: Care,
) -> Job? {
  claim never panics
  claim terminates
  claim if result is some(job) {
    may_do(recipe, progress, job, age) and pays_debt(recipe, progress, job, age)
  }

  claim if is_in_order(recipe.stages) and result is some(job) {
    is_asked_for(recipe, days, progress, job, age)
  }

  // No brushing or wash puts off a mandatory turn.
  claim if is_in_order(recipe.stages) and result is some(job) and job.task() != :turn {
    spares_turn(recipe, days, progress, job.task(), age)
  }

  claim if is_in_order(recipe.stages) and result is none {
    is_day_done(recipe, days, progress, age)
  }

  claim if result is none {
    every task: Task {
      if first_chance(recipe, days, progress, task, age, :plain) == age {
        first_put_off(
          recipe,
          days,
          progress,
          best_line_up(recipe, days, progress, age, care),
          task,
          age,
          care,
        ) is not none
      }
    }
  }

  claim if is_closed_at(days, age) { result is none }

  if days.is_closed(age) { return none }

  // Nothing is due on most days, and this saves trying the orders.
  is_any_due = Task.all.any(
    task => next_job(recipe, days, progress, task, age) is some(job) and job.due <= age
  )
  if not is_any_due { return none }

  slots = best_line_up(recipe, days, progress, age, care)

  // A job that's lined up first, and for today, is in nobody's way.
  prove if slots.first() is some(first) and first.age == age {
    first_put_off(recipe, days, progress, slots, first.job.task(), age, care) is none
  }

  chosen = slots.first_where(slot => {
    task = slot.job.task()
    max(slot.job.due, clear_from(recipe, progress, task)) <= age
      and first_put_off(recipe, days, progress, slots, task, age, care) is none
  })

  if chosen is some(slot) {
    prove earliest(recipe, days, progress, slot.job, age, care) == age
    prove coming_job(recipe, days, progress, slot.job.task(), age, care) == slot.job
    prove if is_in_order(recipe.stages) or slot.job.task() == :turn {
      next_job(recipe, days, progress, slot.job.task(), age) == slot.job
    }

    prove if is_in_order(recipe.stages) and slot.job.task() != :turn {
      spares_turn(recipe, days, progress, slot.job.task(), age)
    } by {
      spares_lined_up_turn(recipe, days, progress, age, care, slots, slot.job.task())
    }

    return slot.job
  }

  prove every slot in slots { slot.age > age }
  prove every task: Task {
    if first_chance(recipe, days, progress, task, age, :plain) == age {
      next_job(recipe, days, progress, task, age) is some(job)
        and ready_from(recipe, progress, job, age) == age
        and (first_free(recipe, days, progress, task, age, care, age) > age
          or (coming_job(recipe, days, progress, task, age, care) == job
            and slots.any(slot => slot.job == job)))
    }
  }

  proof leaves_day_done(recipe, days, progress, age, care, slots)
  none
}

// Whether an optional job that's due at `age` might put off another.
pub fn is_contested(recipe: Recipe, days: OpenDays, progress: Progress, age: Age) -> Bool {
  recipe.gaps.any(gap => {
    gap.first != gap.then
      and next_job(recipe, days, progress, gap.first, age) is some(first)
      and first.due <= age
      and not first.is_mandatory()
      and next_job(recipe, days, progress, gap.then, age) is some(then)
      and then.due < age + gap.days
      and not then.is_mandatory()
  })
}

// Whether plain choices, from the wheel's start, lead to just this progress at `age`, and leave no
// job late before or after it.
fn is_on_plain_plan(recipe: Recipe, days: OpenDays, progress: Progress, age: Age) -> Bool {
  claim never panics
  claim terminates

  var planned = Progress {}, has_met = false
  for day in 0..=calendar_days {
    // Each task is done at most once a day.
    for _ in Task.all {
      if day == age and planned == progress { has_met = true }
      job = choose_job(recipe, days, planned, day, :plain) else break
      planned = supposing(recipe, planned, job.task(), day) else return false
    }

    leaves_one_late = Task.all.any(
      task => next_job(recipe, days, planned, task, day) is some(job) and job.deadline() <= day
    )
    if leaves_one_late or (day == age and not has_met) { return false }
    if has_no_jobs_left(recipe, days, planned, day) { break }
  }

  has_met
}

// Returns the job to do next at `age`, or none if there's no more to do that day.
pub fn job_to_do(recipe: Recipe, days: OpenDays, progress: Progress, age: Age) -> Job? {
  claim never panics
  claim terminates
  claim if result is some(job) {
    may_do(recipe, progress, job, age) and pays_debt(recipe, progress, job, age)
  }

  claim if is_in_order(recipe.stages) and result is some(job) {
    is_asked_for(recipe, days, progress, job, age)
  }

  // No brushing or wash puts off a mandatory turn.
  claim if is_in_order(recipe.stages) and result is some(job) and job.task() != :turn {
    spares_turn(recipe, days, progress, job.task(), age)
  }

  claim if is_in_order(recipe.stages) and result is none {
    is_day_done(recipe, days, progress, age)
  }

  claim if result is none { has_reasons_to_wait(recipe, days, progress, age) }

  claim if is_closed_at(days, age) { result is none }

  // On most days, there's nothing for a careful choice to weigh.
  if not is_contested(recipe, days, progress, age) {
    return choose_job(recipe, days, progress, age, :plain)
  }

  // If nothing is late, the two choices can differ only while a mandatory turn is still to come.
  careful = choose_job(recipe, days, progress, age, :careful)
  if next_mandatory_turn(recipe, progress) is none { return careful }

  plain = choose_job(recipe, days, progress, age, :plain)
  if plain != careful and is_on_plain_plan(recipe, days, progress, age) { plain } else { careful }
}

pub spec fn is_mandatory_turn(job: Job) -> Bool { job.task() == :turn and job.is_mandatory() }

// What `progress` becomes when each slot's job is done on its day.
pub spec fn after(recipe: Recipe, progress: Progress, slots: [Slot]) -> Progress {
  claim every task: Task {
    if (every slot in slots { slot.job.task() != task }) { agree_on(task, progress, result) }
  }

  last = slots.last() else return progress
  noted(recipe, after(recipe, progress, slots[..slots.size - 1]), last.job.task(), last.age)
}

// Whether each slot has a job that the recipe asks for and that's due, once the slots before it are
// done.
pub spec fn has_only_due_jobs(
  recipe: Recipe,
  days: OpenDays,
  progress: Progress,
  slots: [Slot],
) -> Bool {
  every at, slot in slots {
    slot.job.due <= slot.age
      and is_asked_for(recipe, days, after(recipe, progress, slots[..at]), slot.job, slot.age)
  }
}

// Whether the turn that's owed at `from` is planned for the first open day, up to `to`, on which
// it's due and clear of the work that's been done. So nothing else in the plan puts it off.
pub spec fn is_prompt(
  recipe: Recipe,
  days: OpenDays,
  progress: Progress,
  from: Int,
  to: Int,
  slots: [Slot],
) -> Bool {
  every job: Job {
    every day in from..=to {
      if is_owed(recipe, progress, job, from)
          and job.due <= day
          and not is_closed_at(days, day)
          and is_clear(recipe, progress, :turn, day) {
        slots.any(slot => slot.job == job and slot.age <= day)
      }
    }
  }
}

// Whether doing `task` at `age` takes away no day on which a mandatory turn could have been done,
// even one from a stage that's yet to begin.
spec fn spares_turn(
  recipe: Recipe,
  days: OpenDays,
  progress: Progress,
  task: Task,
  age: Int,
) -> Bool {
  every job: Job {
    every day: Age {
      if age <= day
          and is_owed(recipe, progress, job, day)
          and job.due <= day
          and not is_closed_at(days, day)
          and is_clear(recipe, progress, :turn, day) {
        far_enough(recipe, task, :turn, day - age)
      }
    }
  }
}

// Whether no brushing or wash puts off a mandatory turn, once the slots before it are done.
pub spec fn spares_mandatory_turns(
  recipe: Recipe,
  days: OpenDays,
  progress: Progress,
  slots: [Slot],
) -> Bool {
  every at, slot in slots {
    slot.job.task() == :turn
      or spares_turn(recipe, days, after(recipe, progress, slots[..at]), slot.job.task(), slot.age)
  }
}

// Whether the slots leave nothing that should have been done, at the end of any day from `from` to
// `to`.
pub spec fn leaves_nothing_out(
  recipe: Recipe,
  days: OpenDays,
  progress: Progress,
  from: Int,
  to: Int,
  slots: [Slot],
) -> Bool {
  every day: Age {
    if from <= day <= to {
      is_day_done(recipe, days, after(recipe, progress, slots.filter(slot => slot.age <= day)), day)
    }
  }
}

fn has_no_jobs_left(recipe: Recipe, days: OpenDays, progress: Progress, age: Age) -> Bool {
  Task.all.all(task => next_job(recipe, days, progress, task, age) is none)
}

// Plans the ages `from` to `to`, in the order that the jobs are to be done, and advances `progress`
// as if they were.
pub fn plan(
  recipe: Recipe,
  days: OpenDays,
  edit progress: Progress,
  from: Age,
  to: Age,
) -> List<Slot> {
  proved require progress.mandatory_done <= 1 << 49  // No history and plan are longer together.
  claim never panics
  claim keeps_gaps(recipe, old progress, result)
  claim every slot in result { from <= slot.age <= to and slot.age >= slot.job.due }
  claim every slot in result { not is_closed_at(days, slot.age) }
  claim progress == after(recipe, old progress, result)
  claim if is_in_order(recipe.stages) { has_only_due_jobs(recipe, days, old progress, result) }
  claim if is_in_order(recipe.stages) { is_prompt(recipe, days, old progress, from, to, result) }
  claim if is_in_order(recipe.stages) { spares_mandatory_turns(recipe, days, old progress, result) }
  claim if is_in_order(recipe.stages) {
    leaves_nothing_out(recipe, days, old progress, from, to, result)
  }

  claim if from <= to { has_reasons_to_wait(recipe, days, progress, to) }
  claim if from <= to and is_rehearsal(recipe, days, old progress, from) {
    progress == rehearsed(recipe, to + 1)
  }

  claim every slot in result {
    progress.last(slot.job.task()) is some(last) and last >= slot.age
  }

  claim if is_in_order(recipe.stages) and is_rehearsal(recipe, days, old progress, from) {
    every slot in result {
      is_asked_for(recipe, days, rehearsed(recipe, slot.age), slot.job, slot.age)
    }
  }

  claim progress.mandatory_done <= (old progress).mandatory_done + max(to - from + 1, 0)
  claim progress.mandatory_done >= (old progress).mandatory_done
  claim every slot in result {
    if slot.job.is_mandatory() { owes_turn(recipe, old progress, slot.age) }
  }

  claim if owes_turn(recipe, old progress, from)
      and not result.any(slot => is_mandatory_turn(slot.job)) {
    progress.mandatory_done == (old progress).mandatory_done
      and every slot in result { slot.job.task() != :turn }
  }

  var slots = List<Slot>(), age: Int = from
  while age <= to {
    decreases (to - age, tasks_left(progress, age))
    invariant progress.mandatory_done
      <= (old progress).mandatory_done
        + age
        - from
        + if age <= to and progress.last_turn == age { 1 } else { 0 }

    // `progress` is at least as recent as all earlier work, so a job that's clear of it keeps every
    // gap.
    invariant keeps_gaps(recipe, old progress, slots)
    invariant every slot in slots {
      progress.last(slot.job.task()) is some(last) and last >= slot.age
    }

    invariant every task: Task {
      if (old progress).last(task) is some(was) {
        progress.last(task) is some(last) and last >= was
      }
    }

    // A plan that starts where the rehearsal was goes on as the rehearsal did.
    invariant if is_rehearsal(recipe, days, old progress, from) {
      if age <= to {
        end_of_day(recipe, progress, age) == rehearsed(recipe, age + 1)
      } else {
        progress == rehearsed(recipe, age)
      }
    }

    invariant if is_rehearsal(recipe, days, old progress, from) {
      every task: Task {
        progress.last(task) == age or agree_on(task, rehearsed(recipe, age), progress)
      }
    }

    invariant if is_in_order(recipe.stages) and is_rehearsal(recipe, days, old progress, from) {
      every slot in slots {
        is_asked_for(recipe, days, rehearsed(recipe, slot.age), slot.job, slot.age)
      }
    }

    invariant every slot in slots { slot.age <= age }

    // A day that was possible for the owed turn stays possible, until that turn is planned.
    invariant every job: Job {
      every day in from..=to {
        if is_in_order(recipe.stages)
            and is_owed(recipe, old progress, job, from)
            and job.due <= day
            and not is_closed_at(days, day)
            and is_clear(recipe, old progress, :turn, day) {
          slots.any(slot => slot.job == job and slot.age <= day)
            or (age <= day
              and agree_on(:turn, old progress, progress)
              and is_clear(recipe, progress, :turn, day))
        }
      }
    }

    if job_to_do(recipe, days, progress, age) is some(job) {
      slots.push(Slot { job, age })
      progress.note(recipe, job.task(), age)
    } else {
      prove slots.filter(slot => slot.age <= age) == slots
      if has_no_jobs_left(recipe, days, progress, age) {
        prove every later: Age {
          if age <= later {
            job_to_do(recipe, days, progress, later) is none
              and slots.filter(slot => slot.age <= later) == slots
          }
        } by {
          stays_without_jobs(recipe, days, progress, age, later)
        }

        proof stays_without_jobs(recipe, days, progress, age, to)
        break
      }

      age += 1
    }
  }

  slots
}
