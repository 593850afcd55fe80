// What the server saves. The tables of jobs are private to this module, so other code reaches them
// only through access.stet, and every change has to pass rules.stet.
part access
part rules

import calls
import server/backend { User }
import server/members
import server/saved_state
import server/store
import ../share/plans { JobId, Plan }
import ./job { Job }
import ./roles { Role }

pub type UserName = Text
  where not it.is_blank() and it.char_count() <= 100, "Enter a name of up to 100 characters."

pub type State {
  // By user id. Show these to others, and not email addresses.
  pub names: store.Table<Text, UserName> = store.Table(),
  jobs: store.Table<JobId, Job> = store.Table(),
  last_job_id: JobId = 0,
}

pub State is store.Tables

pub const database = saved_state.Database<State>.new()

// Users sign in with an email address that they've shown is theirs. Their session is in a cookie.
pub const store_options: saved_state.Options = saved_state.Options {
  members: members.Options {
    token_transport: :cookie,
    names: :confirmed_emails,
    top_role: Role.foreman.rank(),  // A foreman who leaves can be removed by another.
  },
}

pub State is saved_state.Stored {
  keeps_members = true
  keeps_jobs = true
  staff_role = Role.foreman.rank()

  fn rules(before: State, after: State, edit tx: saved_state.Tx) {
    // A new table won't compile until it's listed here, which is the time to give it a rule.
    State { names: _, jobs: _, last_job_id: _ } = after

    name_rules(before, after, edit tx)
    planning_rules(before, after, edit tx)
  }
}

pub fn State.add_job(edit self, plan: Plan) -> JobId {
  @last_job_id += 1
  @jobs.insert(@last_job_id, Job { plan })
  @last_job_id
}
