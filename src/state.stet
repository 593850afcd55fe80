// What the server saves, and the rules that every change has to follow. The tables of jobs are
// private to this module, so other code reaches them only through access.stet.
part access
part changes
part rules

import calls
import server/backend { User }
import server/members
import server/private_rows { Private }
import server/saved_state
import server/store
import ../share/history { Happening }
import ../share/plans { Hours, JobId, Phone, Plan }
import ./job { Event, Job, Stage, Step }
import ./readiness { SavedJobs, has_passed }
import ./roles { Role }

pub type UserName = Text
  where not it.is_blank() and it.char_count() <= 100, "Enter a name of up to 100 characters."

data JobIndexes { feeder: store.Index<JobId> }

JobIndexes is store.Indexes<JobId, Job> {
  fn add_keys(edit self, _id: JobId, saved: Job) {
    if saved.plan.feeder is some(feeder) { @feeder.add(feeder) }
  }
}

data EventIndexes { job_id: store.Index<JobId> }

EventIndexes is store.Indexes<Int, Event> {
  fn add_keys(edit self, _number: Int, event: Event) { @job_id.add(event.job_id) }
}

// The phone numbers belong to the village, and not to any one account.
const phone_owner = "village"

// A work order as it was issued. `by_name` is what its issuer was called then.
pub data Order { homes: List<JobId>, hours: Hours, by: Text, by_name: Text, at: Moment }

pub type State {
  // By user id. Show these to others, and not email addresses.
  pub names: store.Table<Text, UserName> = store.Table(),
  jobs: store.Table<JobId, Job, store.InMemory, JobIndexes> = store.Table(),
  history: store.Table<Int, Event, store.InMemory, EventIndexes> = store.Table(),  // from 1
  phones: store.Table<JobId, Private<Phone>> = store.Table(),
  last_job_id: JobId = 0,
  // The village's one order, if it has one, is under the last number that was given out.
  orders: store.Table<Int, Order> = store.Table(),
  last_order_number: Int = 0,
}

pub State is store.Tables

pub const database = saved_state.Database<State>.new()

// Users sign in with an email address that they've shown is theirs. Their session is in a cookie.
pub const store_options: saved_state.Options = saved_state.Options {
  members: members.Options {
    token_transport: :cookie,
    names: :confirmed_emails,
    top_role: Role.foreman.rank(),  // A foreman who leaves can be removed by another.
  },
}

pub State is saved_state.Stored {
  keeps_members = true
  keeps_jobs = true
  staff_role = Role.foreman.rank()

  // Each `proved require` is proved for every mutation, including any that's added later.
  fn rules(before: State, after: State, edit tx: saved_state.Tx) {
    // A new table won't compile until it's listed here, which is the time to give it a rule.
    State { names, jobs: _, history, phones, last_job_id: _, orders: _, last_order_number: _ } =
      after
    role = roles.with_rank(tx.role)

    only_own_name = names.all_changes(before.names, (id, _, _) => id == tx.user_id)
    tx.guard_rule("only the foreman sets someone else's name", role is :foreman or only_own_name)

    kept_plans = tx.keeps_rule(
      "only the foreman adds, edits or removes a job",
      role is :foreman or keeps_plans(before, after),
    )
    proved require kept_plans

    kept_order = tx.keeps_rule(
      "each step is taken in order, by the right person",
      moves_in_order(before, after, tx.user_id, role),
    )
    proved require kept_order

    kept_not_own = tx.keeps_rule(
      "nobody passes their own work",
      passes_only_others_work(before, after, tx.user_id),
    )
    proved require kept_not_own

    kept_workers =
      tx.keeps_rule("a job never forgets who worked on it", keeps_workers(before, after))
    proved require kept_workers

    kept_helpers = tx.keeps_rule(
      "people start and stop only their own help, while the job is claimed",
      changes_only_own_help(before, after, tx.user_id, role),
    )
    proved require kept_helpers

    kept_rest = tx.keeps_rule(
      "helping changes nothing else about that job, or any other",
      helps_alone(before, after),
    )
    proved require kept_rest

    kept_in_place =
      tx.keeps_rule("built work stays where it was built", keeps_built_work(before, after))
    proved require kept_in_place

    kept_others = tx.keeps_rule(
      "reopening a job changes neither its plan nor any other job",
      reopens_alone(before, after),
    )
    proved require kept_others

    kept_begun =
      tx.keeps_rule("a job is removed only while it's open", removes_only_open_jobs(before, after))
    proved require kept_begun

    kept_numbers =
      tx.keeps_rule("a job's number is never used again", uses_new_numbers(before, after))
    proved require kept_numbers

    kept_record =
      tx.keeps_rule("every change to a job is recorded", records_changes(before, after, tx.user_id))
    proved require kept_record

    kept_truth = tx.keeps_rule(
      "each line of the history says what happened",
      records_truly(before, after, role, tx.now),
    )
    proved require kept_truth

    kept_history = tx.keeps_rule(
      "the history is never changed",
      history.all_old_rows(before.history, _ => false),
    )
    proved require kept_history

    kept_phones = tx.keeps_rule(
      "only the foreman changes a phone number",
      role is :foreman or phones.all_changes(before.phones, (_, _, _) => false),
    )
    proved require kept_phones

    kept_phones_apart = tx.keeps_rule(
      "a phone number is changed only by itself, unless its job is removed",
      changes_phones_alone(before, after),
    )
    proved require kept_phones_apart

    kept_with_house =
      tx.keeps_rule("no phone number is left behind by its house", strands_no_phone(before, after))
    proved require kept_with_house

    kept_orders = tx.keeps_rule(
      "only the foreman issues or ends an order",
      role is :foreman or keeps_order(before, after),
    )
    proved require kept_orders

    kept_apart = tx.keeps_rule(
      "issuing or ending an order changes no job, and adds no line to the history",
      keeps_order(before, after) or keeps_jobs_and_history(before, after),
    )
    proved require kept_apart

    kept_as_issued = tx.keeps_rule(
      "an order stays as it was issued, until it's ended or replaced",
      replaces_orders_whole(before, after),
    )
    proved require kept_as_issued

    // These two would be slow to test on each change, so they're only proved.
    if not tx.skips_proof {
      spec (was, now) = (before.saved_jobs(), after.saved_jobs())
      proof readiness.readiness_follows_passes(was, now)

      // Reopening a job takes readiness from exactly the homes that it feeds.
      proved require every id: JobId {
        if has_passed(was, id) and not has_passed(now, id) { readiness.darkens_just(was, now, id) }
      }

      // Only a pass or a reopening changes which homes are ready, so no edit to the list can.
      proved require if every id: JobId { has_passed(now, id) == has_passed(was, id) } {
        readiness.has_same_homes_ready(was, now)
      }
    }
  }

  fn invariants(before: State, after: State, edit checks: saved_state.Checks) {
    kept_feeders = checks.keeps_rule(
      "a job's feeder is a pole or a span on the list",
      has_sound_feeders(before, after),
    )
    proved require kept_feeders

    kept_supplied =
      checks.keeps_rule("every job leads back to the supply", has_no_loops(before, after))
    proved require kept_supplied
  }
}

fn State.saved_job(self, id: JobId) -> Job {
  @jobs.get(id) else fail calls.not_found("That job isn't on the list. It may have been removed.")
}

fn State.feeds_any(self, id: JobId) -> Bool { @jobs.count_by(it => it.feeder, id) > 0 }

// Whether the feeders lead from `start` back to the supply. A walk that takes more steps than there
// are jobs is going round a loop.
fn State.reaches_supply(self, start: JobId?, avoiding: JobId? = none) -> Bool {
  spec saved = @saved_jobs()
  spec size = @jobs.size()
  claim result == leads_to_supply(saved, start, avoiding, size)

  var next = start
  for taken in 0..@jobs.size() {
    invariant leads_to_supply(saved, start, avoiding, size)
      == leads_to_supply(saved, next, avoiding, size - taken)

    id = next else return true
    if id == avoiding { return false }
    next = (@jobs.get(id) else return false).plan.feeder
  }

  next is none
}

// Whether the feeders reach the supply by way of at most `steps` saved jobs.
spec fn leads_to_supply(saved: SavedJobs, start: JobId?, avoiding: JobId?, steps: Int) -> Bool {
  decreases max(steps, 0)

  id = start else return true
  found = saved.get(id) else return false
  steps > 0 and id != avoiding and leads_to_supply(saved, found.plan.feeder, avoiding, steps - 1)
}

// Saving a job doesn't change a way to the supply that avoids it.
proof fn keeps_way(
  before: SavedJobs,
  after: SavedJobs,
  start: JobId?,
  changed: JobId,
  steps: Int,
  more_steps: Int,
) {
  require every id: JobId { id == changed or after.get(id) == before.get(id) }
  require steps <= more_steps and leads_to_supply(before, start, changed, steps)
  claim leads_to_supply(after, start, none, more_steps)
  decreases max(steps, 0)

  if start is some(id) {
    keeps_way(before, after, before.get(id)?.plan.feeder, changed, steps - 1, more_steps - 1)
  }
}
