// The steps that the crew and the inspectors take. Each names the job as they saw it.
import calls { Seen }
import server/backend { Now, User }
import ../share/plans { JobId, JobVersion, Reason }
import ./job { Stage, Step }
import ./readiness
import ./roles
import ./state { State }

export mutation claim_job(user: User, now: Now, edit db: State, seen: Seen<JobVersion>) {
  claim succeeds == is_valid(old db, user, seen, :claim_job)
  claim if succeeds { stage_of(db, seen) == some(:claimed(user.id)) }

  decide(user, now, edit db, seen, :claim_job)
}

export mutation hand_back(user: User, now: Now, edit db: State, seen: Seen<JobVersion>) {
  claim succeeds == is_valid(old db, user, seen, :hand_back)
  claim if succeeds { stage_of(db, seen) is some(:open) }

  decide(user, now, edit db, seen, :hand_back)
}

export mutation finish(user: User, now: Now, edit db: State, seen: Seen<JobVersion>) {
  claim succeeds == is_valid(old db, user, seen, :finish)
  claim if succeeds { stage_of(db, seen) == some(:finished(user.id)) }

  decide(user, now, edit db, seen, :finish)
}

export mutation resume(user: User, now: Now, edit db: State, seen: Seen<JobVersion>) {
  claim succeeds == is_valid(old db, user, seen, :resume)
  claim if succeeds { stage_of(db, seen) == some(:claimed(user.id)) }

  decide(user, now, edit db, seen, :resume)
}

export mutation pass(user: User, now: Now, edit db: State, seen: Seen<JobVersion>) {
  claim succeeds == is_valid(old db, user, seen, :pass)
  claim if succeeds { stage_of(db, seen) is some(:passed(_, _)) }

  decide(user, now, edit db, seen, :pass)
}

export mutation send_back(
  user: User,
  now: Now,
  edit db: State,
  seen: Seen<JobVersion>,
  reason: Reason,
) {
  claim succeeds == is_valid(old db, user, seen, :send_back)
  claim if succeeds { stage_of(db, seen) is some(:claimed(_)) }

  decide(user, now, edit db, seen, :send_back, reason)
}

export mutation reopen(
  user: User,
  now: Now,
  edit db: State,
  seen: Seen<JobVersion>,
  reason: Reason,
) {
  claim succeeds == is_valid(old db, user, seen, :reopen)
  claim if succeeds { stage_of(db, seen) is some(:open) }
  claim if succeeds {
    readiness.darkens_just(old db.saved_jobs(), db.saved_jobs(), seen.value.id)
  }

  decide(user, now, edit db, seen, :reopen, reason)
  proof readiness.readiness_follows_passes(old db.saved_jobs(), db.saved_jobs())
}

export mutation help(user: User, now: Now, edit db: State, seen: Seen<JobVersion>) {
  claim succeeds == is_valid(old db, user, seen, :help)
  claim if succeeds { helpers_of(db, seen) == helpers_of(old db, seen) + [user.id] }
  claim if succeeds { leaves_work_alone(old db, db) }

  decide(user, now, edit db, seen, :help)
}

export mutation stop_helping(user: User, now: Now, edit db: State, seen: Seen<JobVersion>) {
  claim succeeds == is_valid(old db, user, seen, :stop_helping)
  claim if succeeds {
    helpers_of(db, seen) == helpers_of(old db, seen).filter(helper => helper != user.id)
  }

  claim if succeeds { leaves_work_alone(old db, db) }

  decide(user, now, edit db, seen, :stop_helping)
}

// Whether this person may take the step, and saw the job as it is now.
spec fn is_valid(db: State, user: User, seen: Seen<JobVersion>, step: Step) -> Bool {
  db.saved_jobs().get(seen.value.id) is some(saved)
    and saved.revision == seen.value.revision
    and state.may_take(user.id, roles.with_rank(user.role), saved, step)
}

spec fn stage_of(db: State, seen: Seen<JobVersion>) -> Stage? {
  db.saved_jobs().get(seen.value.id)?.stage
}

spec fn helpers_of(db: State, seen: Seen<JobVersion>) -> [Text] {
  db.saved_jobs().get(seen.value.id)?.helpers else []
}

// Whether the order, and every job's plan and stage, are as they were. The paths, the order's
// progress and readiness are all worked out from those.
spec fn leaves_work_alone(before: State, after: State) -> Bool {
  (was, now) = (before.saved_jobs(), after.saved_jobs())
  after.saved_order() == before.saved_order() and every id: JobId {
    now.get(id)?.plan == was.get(id)?.plan and now.get(id)?.stage == was.get(id)?.stage
  }
}

fn decide(
  user: User,
  now: Moment,
  edit db: State,
  seen: Seen<JobVersion>,
  step: Step,
  fault: Text = "",
) {
  (caller, id) = (state.member(user), seen.value.id)
  saved = db.job(caller, id)

  // A refusal such as "already claimed" says more than "it has changed", so that one is left to be
  // given.
  if caller.refusal(saved, step) is none {
    seen.check_unchanged(JobVersion { id, revision: saved.revision })
  }

  db.take_step(caller, now, id, step, fault)
}
