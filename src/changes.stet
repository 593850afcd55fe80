// Every change to a job is made here, and adds a line to its history. The work order is changed
// here too, and adds none.
part of state

pub fn State.add_job(edit self, caller: Planner, now: Moment, plan: Plan) -> JobId {
  id = @last_job_id + 1
  @check_feeder(id, plan.feeder)
  revision =
    @record(Event { job_id: id, job_name: plan.name, what: :added, by: caller.id, at: now })
  @jobs.insert(id, Job { plan, revision })
  proof keeps_way(old @saved_jobs(), @saved_jobs(), plan.feeder, id, old @jobs.size(), @jobs.size())
  @last_job_id = id
  id
}

pub fn State.replan_job(edit self, caller: Planner, now: Moment, id: JobId, plan: Plan) {
  saved = @saved_job(id)
  if plan == saved.plan { return }
  if saved.is_built() and (plan.kind != saved.plan.kind or plan.feeder != saved.plan.feeder) {
    fail calls.invalid(
      "This job has been built. It has to be sent back or reopened before its kind or its feeder can change."
    )
  }

  if plan.kind is :home and @feeds_any(id) {
    fail calls.invalid("Other jobs are fed from this one, so it can't be a house.")
  }

  if plan.kind != :home and @phones.has(id) {
    fail calls.invalid(
      "This house has a phone number. Clear the number first, on its own screen, to make it a pole or a span."
    )
  }

  @check_feeder(id, plan.feeder)
  revision =
    @record(Event { job_id: id, job_name: plan.name, what: :edited, by: caller.id, at: now })
  @jobs.put(id, Job { ..saved, plan, revision })
  proof keeps_way(old @saved_jobs(), @saved_jobs(), plan.feeder, id, old @jobs.size(), @jobs.size())
}

pub fn State.remove_job(edit self, caller: Planner, now: Moment, id: JobId) {
  saved = @saved_job(id)
  if @removal_refusal(id, saved) is some(reason) { fail calls.invalid(reason) }
  _ = @record(Event {
    job_id: id,
    job_name: saved.plan.name,
    what: :removed,
    by: caller.id,
    at: now,
  })

  @jobs.remove(id)
  @phones.remove(id)
}

// This isn't recorded, since the whole crew reads the history.
pub fn State.set_phone(edit self, _caller: Planner, id: JobId, phone: Phone) {
  if @saved_job(id).plan.kind != :home { fail calls.invalid("Only a house has a phone number.") }
  if phone.is_blank() { @phones.remove(id) } else { @phones.put(id, Private(phone_owner, phone)) }
}

pub fn State.take_step(
  edit self,
  caller: Member,
  now: Moment,
  id: JobId,
  step: Step,
  fault: Text = "",
) {
  saved = @saved_job(id)
  if caller.refusal(saved, step) is some(reason) { fail calls.forbidden(reason) }
  var changed = saved.after(step, caller.id, fault)
  number = @record(Event {
    job_id: id,
    job_name: saved.plan.name,
    what: step.happening(),
    by: caller.id,
    at: now,
    fault,
  })

  if step is not (:help | :stop_helping) { changed.revision = number }
  @jobs.put(id, changed)
}

pub fn State.issue_order(edit self, caller: Issuer, now: Moment, homes: List<JobId>, hours: Hours) {
  by_name = @names.get(caller.id) else panic("every account is saved with a name")
  @orders.remove(@last_order_number)
  @last_order_number += 1
  @orders.put(@last_order_number, Order { homes, hours, by: caller.id, by_name, at: now })
}

pub fn State.end_order(edit self, _caller: Issuer) { @orders.remove(@last_order_number) }

// Signs the event with its maker's name, and returns its number.
fn State.record(edit self, take event: Event) -> Int {
  number = @history.size() + 1
  @history.insert(number, Event { ..event, by_name: @names.get(event.by) })
  number
}

fn State.removal_refusal(self, id: JobId, saved: Job) -> Str? {
  if saved.stage != :open { return "Work on this job has begun, so it can't be removed." }
  if @feeds_any(id) {
    return "Other jobs are fed from this one. Move or remove them first."
  }

  none
}

fn State.check_feeder(self, id: JobId, feeder_id: JobId?) {
  feeder = @jobs.get(feeder_id else return)
    else fail calls.invalid("That feeder isn't on the list. It may have been removed.")
  if feeder.plan.kind is :home {
    fail calls.invalid("A house can't feed another job. Choose a pole or a span.")
  }

  if not @reaches_supply(feeder_id, avoiding: id) {
    fail calls.invalid("That would make a loop, with no way back to the supply.")
  }
}
