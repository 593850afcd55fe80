// Who may see and do what. Queries and mutations get their rows from these functions, and don't
// test the caller themselves.
part of state

// A caller who has been let in. Only `member` makes one, so a query can't skip the check.
pub check Member { pub readonly id: Text, role: Role }

pub fn member(user: User) -> Member {
  claim succeeds == (roles.with_rank(user.role) != :waiting)

  role = roles.with_rank(user.role)
  if role is :waiting { fail calls.forbidden("The foreman hasn't let you in yet.") }
  Member { id: user.id, role }
}

pub fn Member.inspects(self) -> Bool { @role is :inspector }
pub fn Member.may_plan(self) -> Bool { @role is :foreman }

pub fn Member.check_may_plan(self) {
  claim succeeds == (@role is :foreman)

  if not @may_plan() {
    fail calls.forbidden("Only the foreman can change the list of jobs.")
  }
}

pub check Planner { pub readonly id: Text }

pub fn Member.as_planner(self) -> Planner {
  claim succeeds == (@role is :foreman)

  @check_may_plan()
  Planner { id: @id }
}

pub fn Member.may_issue(self) -> Bool { @role is :foreman }

pub fn Member.check_may_issue(self) {
  claim succeeds == (@role is :foreman)

  if not @may_issue() {
    fail calls.forbidden("Only the foreman can draft, issue or end a work order.")
  }
}

pub check Issuer { pub readonly id: Text }

pub fn Member.as_issuer(self) -> Issuer {
  claim succeeds == (@role is :foreman)

  @check_may_issue()
  Issuer { id: @id }
}

pub fn State.may_remove(self, caller: Member, id: JobId) -> Bool {
  caller.may_plan() and @removal_refusal(id, @saved_job(id)) is none
}

// In the order of their numbers.
pub fn State.all_jobs(self, _member: Member) -> Map<JobId, Job> {
  claim every id: JobId { result.get(id) == @saved_jobs().get(id) }

  @jobs.all().to_map()
}

pub fn State.job(self, _member: Member, id: JobId) -> Job { @saved_job(id) }

// For claims in other modules. Code can't call it.
pub spec fn State.saved_jobs(self) -> SavedJobs { @jobs.contents() }

// The work order and its number, if there is one.
pub fn State.order(self, _member: Member) -> (Int, Order)? {
  (@last_order_number, try @orders.get(@last_order_number))
}

// For claims in other modules.
pub spec fn State.saved_order(self) -> Order? { @orders.contents().get(@last_order_number) }
pub spec fn State.order_number(self) -> Int { @last_order_number }

// The newest comes first. With no `job_id`, this is the whole village's.
pub fn State.history_of(
  self,
  _member: Member,
  job_id: JobId?,
  before: Int?,
  count: Size,
) -> List<(Int, Event)> {
  id = job_id else return @history.all().before(before).reversed().limit(count).to_list()
  @history.all_with_key(it => it.job_id, id).before(before).reversed().limit(count).to_list()
}

// Returns none if the household has no number, or if this member may not see it.
pub fn State.phone_of(self, caller: Member, id: JobId) -> Phone? {
  claim if result is not none {
    caller.role is :foreman | :inspector
      or (@jobs.row(id)?.stage is some(:claimed(worker) | :finished(worker))
        and worker == caller.id)
  }

  saved = try @jobs.get(id)
  is_holder = saved.worker() == caller.id and not saved.is_passed()
  if not (is_holder or caller.may_plan() or caller.inspects()) { return none }
  stored = try @phones.get(id)
  stored.read(private_rows.read_as(phone_owner))
}

// Who may take each step, as NOTES.md has it.
pub spec fn may_take(person: Str, role: Role, saved: Job, step: Step) -> Bool {
  does_wiring = role is :crew | :foreman
  match (step, saved.stage) {
    (:claim_job, :open) => does_wiring
    (:hand_back, :claimed(holder)) => role is :foreman or (holder == person and role != :waiting)
    (:finish, :claimed(holder)) | (:resume, :finished(holder)) => does_wiring and holder == person
    (:pass, :finished(_)) => role is :inspector and not saved.workers.has(person)
    (:send_back, :finished(_)) => role is :inspector
    (:reopen, :passed(_, _)) => role is :inspector | :foreman
    (:help, :claimed(holder)) => does_wiring and holder != person and not saved.helpers.has(person)
    (:stop_helping, :claimed(_)) => role != :waiting and saved.helpers.has(person)
    else => false
  }
}

// Returns why this member may not take a step, or none if they may. The queries ask this too, so
// the page offers only what the server would allow.
pub fn Member.refusal(self, saved: Job, step: Step) -> Str? {
  // The rules would all hold if every step were refused, so this says exactly when each is allowed.
  claim if @role != :waiting { (result is none) == may_take(@id, @role, saved, step) }

  if role_refusal(step, @role) is some(reason) { return reason }
  if not saved.stage.allows(step) { return stage_refusal(saved.stage, step) }

  is_holder = saved.worker() == @id
  match step {
    :hand_back if not is_holder and @role != :foreman => "Someone else holds that job."
    :finish | :resume if not is_holder => "Someone else holds that job."
    :pass if saved.workers.has(@id) =>
      "You worked on this job, so another inspector has to pass it."
    :help if is_holder => "You hold that job yourself."
    :help if saved.helpers.has(@id) => "You're already helping on that job."
    :stop_helping if not saved.helpers.has(@id) => "You aren't helping on that job."
    else => none
  }
}

table role_refusal(step: Step, role: Role) -> Str? {
  :claim_job or :finish or :resume | :crew or :foreman      => none
  :claim_job or :finish or :resume | _                      => "Only the crew and the foreman do the wiring."
  :help                            | :crew or :foreman      => none
  :help                            | _                      => "Only the crew and the foreman can help on a job."
  :hand_back or :stop_helping      | _                      => none
  :pass or :send_back              | :inspector             => none
  :pass or :send_back              | _                      => "Only an inspector can pass a job or send it back."
  :reopen                          | :inspector or :foreman => none
  :reopen                          | _                      => "Only an inspector or the foreman can reopen a job."
}

table stage_refusal(stage: Stage, step: Step) -> Str {
  :passed(_, _) | _          => "That job has already passed."
  _             | :reopen    => "That job hasn't passed, so there's nothing to reopen."
  :finished(_)  | _          => "That job is finished, and is waiting for inspection."
  :claimed(_)   | :claim_job => "That job has already been claimed."
  :claimed(_)   | _          => "That job isn't finished yet."
  :open         | _          => "Nobody has claimed that job."
}
