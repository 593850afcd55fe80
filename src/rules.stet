// The conditions behind the rules in state.stet. They're written apart from access.stet on purpose,
// so that one slip can't change both.
part of state

// ## The list of jobs

fn keeps_plans(before: State, after: State) -> Bool {
  after.jobs.all_changes(before.jobs, (_, was, now) => was?.plan == now?.plan)
}

// Otherwise a passed house could be moved to a live pole, and be ready on a connection that nobody
// has inspected.
fn keeps_built_work(before: State, after: State) -> Bool {
  after.jobs.all_changes(before.jobs, (_, was, now) => {
    (some(earlier), some(later)) = (was, now) else return true
    is_in_place = earlier.plan.feeder == later.plan.feeder and earlier.plan.kind == later.plan.kind
    is_in_place or earlier.stage is :open | :claimed(_)
  })
}

fn removes_only_open_jobs(before: State, after: State) -> Bool {
  after.jobs.all_changes(before.jobs, (_, was, now) => now is not none or was?.stage is some(:open))
}

// The counter never goes back, and it has passed every number that was ever given out.
fn uses_new_numbers(before: State, after: State) -> Bool {
  after.last_job_id >= before.last_job_id and after.jobs.all_changes(before.jobs, (id, was, _) => {
    was is not none or before.last_job_id < id <= after.last_job_id
  })
}

// ## Steps

// A job starts out open.
fn moves_in_sequence(before: State, after: State, person: Str, role: Role) -> Bool {
  after.jobs.all_changes(before.jobs, (_, was, now) => {
    later = now else return true
    earlier = was else return later.stage is :open
    may_move(earlier.stage, later.stage, person, role)
  })
}

fn may_move(from: Stage, to: Stage, person: Str, role: Role) -> Bool {
  if from == to { return true }
  does_wiring = role is :crew | :foreman
  match (from, to) {
    (:open, :claimed(worker)) => does_wiring and worker == person
    (:claimed(holder), :open) => role is :foreman or (holder == person and role != :waiting)
    (:claimed(holder), :finished(worker)) => does_wiring and holder == person and worker == holder
    (:finished(holder), :claimed(worker)) =>
      worker == holder and (role is :inspector or (does_wiring and holder == person))
    (:finished(holder), :passed(worker, inspector)) =>
      role is :inspector and worker == holder and inspector == person
    (:passed(_, _), :open) => role is :inspector | :foreman
    else => false
  }
}

fn passes_only_others_work(before: State, after: State, person: Text) -> Bool {
  after.jobs.all_changes(before.jobs, (_, was, now) => {
    (some(earlier), some(later)) = (was, now) else return true
    is_being_passed = earlier.stage is not :passed(_, _) and later.stage is :passed(_, _)
    not (is_being_passed and earlier.workers.has(person))
  })
}

fn keeps_workers(before: State, after: State) -> Bool {
  after.jobs.all_changes(before.jobs, (_, was, now) => {
    (some(earlier), some(later)) = (was, now) else return true
    earlier.workers.all(worker => later.workers.has(worker))
  })
}

fn reopens_alone(before: State, after: State) -> Bool {
  after.jobs.all_changes(before.jobs, (id, was, now) => {
    (some(earlier), some(later)) = (was, now) else return true
    is_reopened = earlier.stage is :passed(_, _) and later.stage is not :passed(_, _)
    if not is_reopened { return true }
    later.plan == earlier.plan and after.jobs.all_changes(before.jobs, (other, _, _) => other == id)
  })
}

// ## Helping

// Job's own type says that an open job has no helpers.
fn changes_only_own_help(before: State, after: State, person: Text, role: Role) -> Bool {
  after.jobs.all_changes(before.jobs, (_, was, now) => {
    (some(earlier), some(later)) = (was, now) else return true
    if later.helpers == earlier.helpers or later.stage is :open { return true }
    if earlier.stage is not :claimed(_) or later.stage != earlier.stage { return false }
    if earlier.helpers.has(person) {
      role != :waiting and later.helpers == earlier.helpers.filter(helper => helper != person)
    } else {
      role is :crew | :foreman and later.helpers == earlier.helpers + [person]
    }
  })
}

fn helps_alone(before: State, after: State) -> Bool {
  after.jobs.all_changes(before.jobs, (id, was, now) => {
    (some(earlier), some(later)) = (was, now) else return true
    if not is_help(earlier, later) { return true }
    later.plan == earlier.plan
      and later.fault == earlier.fault
      and later.revision == earlier.revision
      and after.jobs.all_changes(before.jobs, (other, _, _) => other == id)
  })
}

// Whether someone has started or stopped helping.
fn is_help(earlier: Job, later: Job) -> Bool {
  later.stage == earlier.stage and later.helpers != earlier.helpers
}

// ## The history

fn records_changes(before: State, after: State, person: Str) -> Bool {
  after.jobs.all_changes(before.jobs, (id, was, now) => {
    event_number = after.line_for(was, now)
    not before.history.has(event_number)
      and after.history.get(event_number) is some(event)
      and event.job_id == id
      and event.by == person
  })
}

// The number of the line that records a change, which is the job's new revision. A job that was
// removed has none, and helping gives it none, so then it's the last line.
fn State.line_for(self, was: Job?, now: Job?) -> Int {
  later = now else return @history.size()
  if was is some(earlier) and is_help(earlier, later) { @history.size() } else { later.revision }
}

// Each new line has to be the one for its job's change, so no change gets a second line.
fn records_truly(before: State, after: State, role: Role, time: Moment) -> Bool {
  after.history.all_changes(before.history, (number, earlier_line, line) => {
    (none, some(event)) = (earlier_line, line) else return true
    (was, now) = (before.jobs.get(event.job_id), after.jobs.get(event.job_id))
    number == after.line_for(was, now)
      and what_happened(was, now, role) == event.what
      and event.job_name == (now?.plan.name else was?.plan.name else "")
      and event.by_name == after.names.get(event.by)
      and event.at == time
      and gives_reason(event, now)
  })
}

// Returns none if nothing happened, or if more did than one line can say.
fn what_happened(was: Job?, now: Job?, role: Role) -> Happening? {
  earlier = was else return now.map(_ => Happening.added)
  later = now else return :removed
  if earlier.plan != later.plan {
    return if earlier.stage == later.stage { :edited } else { none }
  }

  match (earlier.stage, later.stage) {
    (:open, :claimed(_)) => :claimed
    (:claimed(_), :open) => :handed_back
    (:claimed(_), :finished(_)) => :finished
    (:finished(_), :claimed(_)) => if role is :inspector { :sent_back } else { :resumed }
    (:finished(_), :passed(_, _)) => :passed
    (:passed(_, _), :open) => :reopened
    (:claimed(_), :claimed(_)) if later.helpers.size > earlier.helpers.size => :began_helping
    (:claimed(_), :claimed(_)) if later.helpers.size < earlier.helpers.size => :stopped_helping
    else => none
  }
}

// Only sending back and reopening have a reason, and it's the one that the job then shows.
fn gives_reason(event: Event, now: Job?) -> Bool {
  if event.what is not (:sent_back | :reopened) { return event.fault.is_empty() }
  not event.fault.is_blank() and now?.fault == event.fault
}

// ## Phone numbers

// So a number is never lost as a side effect of something else that the foreman does.
fn changes_phones_alone(before: State, after: State) -> Bool {
  after.phones.all_changes(before.phones, (id, _, _) => {
    if before.jobs.has(id) and not after.jobs.has(id) { return true }
    keeps_jobs_and_history(before, after)
      and keeps_work_order(before, after)
      and after.phones.all_changes(before.phones, (other, _, _) => other == id)
  })
}

// Only a house's screen shows its number, so one that's kept under anything else is as good as
// lost.
fn strands_no_phone(before: State, after: State) -> Bool {
  after.jobs.all_changes(before.jobs, (id, was, now) => {
    was?.plan.kind is not some(:home) or now?.plan.kind is some(:home) or not after.phones.has(id)
  })
}

// ## The work order

fn keeps_work_order(before: State, after: State) -> Bool {
  after.last_order_number == before.last_order_number
    and after.orders.all_changes(before.orders, (_, _, _) => false)
}

fn keeps_jobs_and_history(before: State, after: State) -> Bool {
  after.jobs.all_changes(before.jobs, (_, _, _) => false)
    and after.history.all_changes(before.history, (_, _, _) => false)
}

// A new order has a new number, so a late End can't take it for the one that it replaced.
fn replaces_work_order_whole(before: State, after: State) -> Bool {
  (was, now) = (before.last_order_number, after.last_order_number)
  (now == was or (now > was and not after.orders.has(was)))
    and after.orders.all_changes(before.orders, (number, _, order) => {
      order is none or (number == now and now > was)
    })
}

// ## Feeders

fn has_sound_feeders(before: State, after: State) -> Bool {
  after.jobs.all_new_values(
    before.jobs,
    saved => saved.plan.feeder,
    feeder => after.can_feed(feeder else return true),
  )
    and after.jobs.all_changes(before.jobs, (id, _, _) => {
      after.can_feed(id) or not before.can_feed(id) or not after.feeds_any(id)
    })
}

fn State.can_feed(self, id: JobId) -> Bool { @jobs.get(id)?.plan.kind is some(:pole | :span) }

fn has_no_loops(before: State, after: State) -> Bool {
  after.jobs.all_new_values(
    before.jobs,
    saved => saved.plan.feeder,
    feeder => after.reaches_supply(feeder),
  )
}
