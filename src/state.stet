// What the server saves, and the rules that every change has to follow. The tables of jobs are
// private to this module, so other code reaches them only through access.stet.
part access
part changes
part loops
part rules

import calls
import server/backend { User }
import server/members
import server/private_rows { Private }
import server/saved_state
import server/store
import ../share/history { Happening }
import ../share/plans { Hours, JobId, Phone, Plan }
import ./job { Event, Job, Stage, Step }
import ./readiness { SavedJobs, has_passed }
import ./roles { Role }

pub type UserName = Text
  where not it.is_blank() and it.char_count() <= 100, "Enter a name of up to 100 characters."

data JobIndexes { feeder: store.Index<JobId> }

JobIndexes is store.Indexes<JobId, Job> {
  fn add_keys(edit self, _id: JobId, saved: Job) {
    if saved.plan.feeder is some(feeder) { @feeder.add(feeder) }
  }
}

data EventIndexes { job_id: store.Index<JobId> }

EventIndexes is store.Indexes<Int, Event> {
  fn add_keys(edit self, _number: Int, event: Event) { @job_id.add(event.job_id) }
}

// The phone numbers belong to the village, and not to any one account.
const phone_owner = "village"

// A work order as it was issued. `by_name` is what its issuer was called then.
pub data Order { homes: List<JobId>, hours: Hours, by: Text, by_name: Text, at: Moment }

pub type State {
  // By user id. Show these to others, and not email addresses.
  pub names: store.Table<Text, UserName> = store.Table(),
  jobs: store.Table<JobId, Job, store.InMemory, JobIndexes> = store.Table(),
  history: store.Table<Int, Event, store.InMemory, EventIndexes> = store.Table(),  // from 1
  phones: store.Table<JobId, Private<Phone>> = store.Table(),
  last_job_id: JobId = 0,
  // The village's one order, if it has one, is under the last number that was given out.
  orders: store.Table<Int, Order> = store.Table(),
  last_order_number: Int = 0,
}

pub State is store.Tables

pub const database = saved_state.Database<State>.new()

// Users sign in with an email address that they've shown is theirs. Their session is in a cookie.
pub const store_options: saved_state.Options = saved_state.Options {
  members: members.Options {
    token_transport: :cookie,
    names: :confirmed_emails,
    top_role: Role.foreman.rank(),  // A foreman who leaves can be removed by another.
  },
}

pub State is saved_state.Stored {
  keeps_members = true
  keeps_jobs = true
  staff_role = Role.foreman.rank()

  // Each `keeps_rule` is checked on every change, and its `proved require` is proved for every
  // mutation, including any that's added later. rules.stet has the conditions, under these
  // headings.
  fn rules(before: State, after: State, edit tx: saved_state.Tx) {
    // A new table won't compile until it's listed here, which is the time to give it a rule.
    State { names, jobs: _, history, phones, last_job_id: _, orders: _, last_order_number: _ } =
      after
    role = roles.with_rank(tx.role)

    // ## People's names

    only_own_name = names.all_changes(before.names, (id, _, _) => id == tx.user_id)
    tx.guard_rule("only the foreman sets someone else's name", role is :foreman or only_own_name)

    // ## The list of jobs

    only_foreman_plans = tx.keeps_rule(
      "only the foreman adds, edits or removes a job",
      role is :foreman or keeps_plans(before, after),
    )
    proved require only_foreman_plans

    built_work_stays =
      tx.keeps_rule("built work stays where it was built", keeps_built_work(before, after))
    proved require built_work_stays

    only_open_jobs_go =
      tx.keeps_rule("a job is removed only while it's open", removes_only_open_jobs(before, after))
    proved require only_open_jobs_go

    job_numbers_are_new =
      tx.keeps_rule("a job's number is never used again", uses_new_numbers(before, after))
    proved require job_numbers_are_new

    // ## Steps

    steps_are_in_sequence = tx.keeps_rule(
      "each step is taken in order, by the right person",
      moves_in_sequence(before, after, tx.user_id, role),
    )
    proved require steps_are_in_sequence

    nobody_passes_own_work = tx.keeps_rule(
      "nobody passes their own work",
      passes_only_others_work(before, after, tx.user_id),
    )
    proved require nobody_passes_own_work

    workers_are_remembered =
      tx.keeps_rule("a job never forgets who worked on it", keeps_workers(before, after))
    proved require workers_are_remembered

    reopening_comes_alone = tx.keeps_rule(
      "reopening a job changes neither its plan nor any other job",
      reopens_alone(before, after),
    )
    proved require reopening_comes_alone

    // ## Helping

    only_own_help_changes = tx.keeps_rule(
      "people start and stop only their own help, while the job is claimed",
      changes_only_own_help(before, after, tx.user_id, role),
    )
    proved require only_own_help_changes

    helping_comes_alone = tx.keeps_rule(
      "helping changes nothing else about that job, or any other",
      helps_alone(before, after),
    )
    proved require helping_comes_alone

    // ## The history

    changes_are_recorded =
      tx.keeps_rule("every change to a job is recorded", records_changes(before, after, tx.user_id))
    proved require changes_are_recorded

    history_is_true = tx.keeps_rule(
      "each line of the history says what happened",
      records_truly(before, after, role, tx.now),
    )
    proved require history_is_true

    history_is_fixed = tx.keeps_rule(
      "the history is never changed",
      history.all_old_rows(before.history, _ => false),
    )
    proved require history_is_fixed

    // ## Phone numbers

    only_foreman_changes_phones = tx.keeps_rule(
      "only the foreman changes a phone number",
      role is :foreman or phones.all_changes(before.phones, (_, _, _) => false),
    )
    proved require only_foreman_changes_phones

    phone_change_comes_alone = tx.keeps_rule(
      "a phone number is changed only by itself, unless its job is removed",
      changes_phones_alone(before, after),
    )
    proved require phone_change_comes_alone

    phones_stay_with_houses =
      tx.keeps_rule("no phone number is left behind by its house", strands_no_phone(before, after))
    proved require phones_stay_with_houses

    // ## The work order

    only_foreman_changes_work_order = tx.keeps_rule(
      "only the foreman issues or ends an order",
      role is :foreman or keeps_work_order(before, after),
    )
    proved require only_foreman_changes_work_order

    work_order_leaves_jobs_alone = tx.keeps_rule(
      "issuing or ending an order changes no job, and adds no line to the history",
      keeps_work_order(before, after) or keeps_jobs_and_history(before, after),
    )
    proved require work_order_leaves_jobs_alone

    work_order_stays_as_issued = tx.keeps_rule(
      "an order stays as it was issued, until it's ended or replaced",
      replaces_work_order_whole(before, after),
    )
    proved require work_order_stays_as_issued

    // ## Readiness

    // These two would be slow to check on each change, so they're only proved.
    if not tx.skips_proof {
      spec (was, now) = (before.saved_jobs(), after.saved_jobs())
      proof readiness.readiness_follows_passes(was, now)

      // Reopening a job takes readiness from exactly the homes that it feeds.
      proved require every id: JobId {
        if has_passed(was, id) and not has_passed(now, id) { readiness.darkens_just(was, now, id) }
      }

      // Only a pass or a reopening changes which homes are ready, so no edit to the list can.
      proved require if every id: JobId { has_passed(now, id) == has_passed(was, id) } {
        readiness.has_same_homes_ready(was, now)
      }
    }
  }

  // These are about the feeders. A start also checks them, on rows that another release saved.
  fn invariants(before: State, after: State, edit checks: saved_state.Checks) {
    feeders_are_sound = checks.keeps_rule(
      "a job's feeder is a pole or a span on the list",
      has_sound_feeders(before, after),
    )
    proved require feeders_are_sound

    jobs_reach_supply =
      checks.keeps_rule("every job leads back to the supply", has_no_loops(before, after))
    proved require jobs_reach_supply
  }
}

fn State.saved_job(self, id: JobId) -> Job {
  @jobs.get(id) else fail calls.not_found("That job isn't on the list. It may have been removed.")
}

fn State.feeds_any(self, id: JobId) -> Bool { @jobs.count_by(it => it.feeder, id) > 0 }
