// The steps that the crew and the inspectors take. Each names the job as they saw it.
import calls { Seen }
import server/backend { Now, User }
import ../share/plans { JobVersion, Reason }
import ./job { Step }
import ./state { State }

export mutation claim_job(user: User, now: Now, edit db: State, seen: Seen<JobVersion>) {
  decide(user, now, edit db, seen, :claim_job)
}

export mutation hand_back(user: User, now: Now, edit db: State, seen: Seen<JobVersion>) {
  decide(user, now, edit db, seen, :hand_back)
}

export mutation finish(user: User, now: Now, edit db: State, seen: Seen<JobVersion>) {
  decide(user, now, edit db, seen, :finish)
}

export mutation resume(user: User, now: Now, edit db: State, seen: Seen<JobVersion>) {
  decide(user, now, edit db, seen, :resume)
}

export mutation pass(user: User, now: Now, edit db: State, seen: Seen<JobVersion>) {
  decide(user, now, edit db, seen, :pass)
}

export mutation send_back(
  user: User,
  now: Now,
  edit db: State,
  seen: Seen<JobVersion>,
  reason: Reason,
) {
  decide(user, now, edit db, seen, :send_back, reason)
}

export mutation reopen(
  user: User,
  now: Now,
  edit db: State,
  seen: Seen<JobVersion>,
  reason: Reason,
) {
  decide(user, now, edit db, seen, :reopen, reason)
}

fn decide(
  user: User,
  now: Moment,
  edit db: State,
  seen: Seen<JobVersion>,
  step: Step,
  fault: Text = "",
) {
  (caller, id) = (state.member(user), seen.value.id)
  saved = db.job(caller, id)

  // A refusal such as "already claimed" says more than "it has changed", so that one is left to be
  // given.
  if caller.refusal(saved, step) is none {
    seen.check_unchanged(JobVersion { id, revision: saved.revision })
  }

  db.take_step(caller, now, id, step, fault)
}
