// What the server saves, and the rules that every change has to follow. The tables of jobs are
// private to this module, so other code reaches them only through access.stet.
part access
part rules

import calls
import server/backend { User }
import server/members
import server/saved_state
import server/store
import ../share/plans { JobId, Plan }
import ./job { Job, Stage, Step }
import ./roles { Role }

pub type UserName = Text
  where not it.is_blank() and it.char_count() <= 100, "Enter a name of up to 100 characters."

pub type State {
  // By user id. Show these to others, and not email addresses.
  pub names: store.Table<Text, UserName> = store.Table(),
  jobs: store.Table<JobId, Job> = store.Table(),
  last_job_id: JobId = 0,
}

pub State is store.Tables

pub const database = saved_state.Database<State>.new()

// Users sign in with an email address that they've shown is theirs. Their session is in a cookie.
pub const store_options: saved_state.Options = saved_state.Options {
  members: members.Options {
    token_transport: :cookie,
    names: :confirmed_emails,
    top_role: Role.foreman.rank(),  // A foreman who leaves can be removed by another.
  },
}

pub State is saved_state.Stored {
  keeps_members = true
  keeps_jobs = true
  staff_role = Role.foreman.rank()

  // Each `proved require` is proved for every mutation, including any that's added later.
  fn rules(before: State, after: State, edit tx: saved_state.Tx) {
    // A new table won't compile until it's listed here, which is the time to give it a rule.
    State { names, jobs: _, last_job_id: _ } = after
    role = roles.with_rank(tx.role)

    only_own_name = names.all_changes(before.names, (id, _, _) => id == tx.user_id)
    tx.guard_rule("only the foreman sets someone else's name", role is :foreman or only_own_name)

    kept_plans = tx.keeps_rule(
      "only the foreman adds, edits or removes a job",
      role is :foreman or keeps_plans(before, after),
    )
    proved require kept_plans

    kept_order = tx.keeps_rule(
      "each step is taken in order, by the right person",
      moves_in_order(before, after, tx.user_id, role),
    )
    proved require kept_order

    kept_not_own = tx.keeps_rule(
      "nobody passes their own work",
      passes_only_others_work(before, after, tx.user_id),
    )
    proved require kept_not_own

    kept_workers =
      tx.keeps_rule("a job never forgets who worked on it", keeps_workers(before, after))
    proved require kept_workers
  }
}

pub fn State.add_job(edit self, plan: Plan) -> JobId {
  @last_job_id += 1
  @jobs.insert(@last_job_id, Job { plan })
  @last_job_id
}

pub fn State.take_step(edit self, caller: Member, id: JobId, step: Step, fault: Text = "") {
  saved = @job(caller, id)
  if caller.refusal(saved, step) is some(reason) { fail calls.forbidden(reason) }
  @jobs.put(id, saved.after(step, caller.id, fault))
}
