// Proves that no query gives away anything about a household's phone number, even whether there is
// one, to someone who may not see it. Nothing calls this code.
import calls { CallError }
import error
import server/backend { User }
import ../share/order_terms { OrderTerms }
import ../share/plans { JobId, Phone }
import ./activity { EventPage }
import ./agenda { Agenda }
import ./board { Board }
import ./details { Details }
import ./jobs { JobList, JobRow }
import ./orders { Answer, Current }
import ./paths { Outlook }
import ./planning
import ./roles
import ./state { Planner, State }

// Every query that reads the village. Add a case here and in `Reply` for each new one.
pub type Query =
  | activity(job_id: JobId?, before: Int?)
  | agenda
  | board(chosen: JobId?)
  | details(id: JobId)
  | draft(terms: OrderTerms)
  | feeders(id: JobId?)
  | jobs
  | order
  | paths

type Reply =
  | activity(EventPage)
  | agenda(Agenda)
  | board(Board)
  | details(Details)
  | draft(Answer)
  | feeders(List<JobRow>)
  | jobs(JobList)
  | order(Current)
  | paths(Outlook)

fn reply_to(user: User, db: State, asked: Query) -> Reply {
  match asked {
    :activity(job_id, before) => :activity(activity.recent(user, db, job_id, before))
    :agenda => :agenda(agenda.mine(user, db))
    :board(chosen) => :board(board.overview(user, db, chosen))
    :details(id) => :details(details.of_job(user, db, id))
    :draft(terms) => :draft(orders.draft(user, db, terms))
    :feeders(id) => :feeders(planning.feeders(user, db, id))
    :jobs => :jobs(jobs.list(user, db))
    :order => :order(orders.current(user, db))
    :paths => :paths(paths.outlook(user, db))
  }
}

type Outcome = replied(Reply) | refused(CallError) | failed(error.Error)

fn outcome_of(user: User, db: State, asked: Query) -> Outcome {
  :replied(reply_to(user, db, asked) catch failure {
    return match failure {
      CallError(refusal) => :refused(refusal)
      error.Error(cause) => :failed(cause)
    }
  })
}

// This doesn't ask access.stet, or a mistake there would change the rule along with the code.
spec fn may_see(user: User, db: State, id: JobId) -> Bool {
  match roles.with_rank(user.role) {
    :foreman | :inspector => true
    :crew => db.saved_jobs().get(id)?.stage is some(:claimed(holder) | :finished(holder))
      and holder == user.id
    :waiting => false
  }
}

// Setting, changing or clearing a number makes no difference to any reply or refusal.
pub fn hidden_number_changes_no_reply(
  edit db: State,
  user: User,
  asked: Query,
  foreman: Planner,
  id: JobId,
  phone: Phone,
) -> ProofOnly<Bool> fails nothing {
  claim result

  before = outcome_of(user, db, asked)
  db.set_phone(foreman, id, phone) catch _ { return proof_only(true) }
  after = outcome_of(user, db, asked)

  // Taking the queries a few at a time keeps the search short.
  prove if asked is :draft(_) | :order { identical(before, after) }
  prove if asked is :agenda | :board(_) { identical(before, after) }
  prove if asked is :details(_) { may_see(user, db, id) or identical(before, after) }
  proof_only(may_see(user, db, id) or identical(before, after))
}
