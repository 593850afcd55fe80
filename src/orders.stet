// The work order: the foreman drafts one for the crew's hours and issues it, and everyone follows
// it.
import calls { Seen }
import server/backend { Now, User }
import ../share/names
import ../share/order_terms { OrderTerms }
import ../share/plans { Hours, JobId }
import ./account
import ./drafting { Outcome, Terms, Work }
import ./jobs { JobRow }
import ./progress { Progress }
import ./roles
import ./state { Member, State }
import ./village { Village }

// A draft's or an order's homes and jobs, each in the drawing's order.
pub data Listing { homes: List<JobRow>, to_build: List<JobRow>, to_inspect: List<JobRow> }

fn listing_of(db: State, caller: Member, whole: Village, homes: [Size], left: [Size]) -> Listing {
  proved require whole.is_of(db.saved_jobs())

  rows = jobs.rows_at(db, caller, whole, left)
  Listing {
    homes: jobs.rows_at(db, caller, whole, homes),
    to_build: rows.filter(row => row.status != :finished),
    to_inspect: rows.filter(row => row.status is :finished),
  }
}

// What the foreman agrees to by issuing a draft. The homes are in the order of their numbers, so
// that a move which only changes the drawing doesn't change this.
pub data Offer { homes: List<JobId>, used: Hours }

fn offer_of(whole: Village, work: Work) -> Offer {
  Offer { homes: whole.ids_at(work.homes).sorted(), used: Hours.units(work.effort) }
}

pub data Proposal { offer: Offer, spare: Hours, listing: Listing }

pub type Answer =
  | drafted(Proposal)
  | clash(home: JobRow, job: JobRow)  // A promised home needs a job that was left out.
  | needs_hours(Hours)                // The promised homes alone need this many.
  | no_home_fits

// Whether these are the foreman's terms, with places in the network for the jobs' numbers.
spec fn are_asked(terms: Terms, asked: OrderTerms, whole: Village) -> Bool {
  terms.budget == asked.hours.units and every place: Size {
    id = whole.ids.get(place)
    terms.promised.has(place) == (id is some(job) and asked.promised.has(job))
      and terms.left_out.has(place) == (id is some(job) and asked.left_out.has(job))
  }
}

spec fn is_outcome(outcome: Outcome, whole: Village, asked: OrderTerms) -> Bool {
  any terms: Terms {
    are_asked(terms, asked, whole) and outcome.is_right(whole.lines, terms)
  }
}

spec fn Offer.shows(self, whole: Village, work: Work) -> Bool {
  is_permutation(@homes, work.homes.map(place => whole.ids.get(place) else 0))
    and @used.units == work.effort
}

// Whether this has the homes and the hours of a draft that none beats, among the jobs that are
// saved.
spec fn Offer.is_best(self, db: State, asked: OrderTerms) -> Bool {
  any whole: Village, work: Work {
    whole.is_of(db.saved_jobs())
      and is_outcome(:drafted(work), whole, asked)
      and @shows(whole, work)
  }
}

spec fn Answer.is_right(self, db: State, asked: OrderTerms) -> Bool {
  any whole: Village, outcome: Outcome {
    whole.is_of(db.saved_jobs()) and is_outcome(outcome, whole, asked) and match (self, outcome) {
      (:drafted(proposal), :drafted(work)) => proposal.offer.shows(whole, work)
        and proposal.spare.units == asked.hours.units - work.effort
      (:clash(home, job), :clash(home_place, job_place)) =>
        whole.ids.get(home_place) == home.id and whole.ids.get(job_place) == job.id
      (:needs_hours(needed), :over_budget(effort)) => needed.units == effort
      (:no_home_fits, :no_home_fits) => true
      else => false
    }
  }
}

// A number that's no longer on the list is ignored.
fn outcome_for(whole: Village, asked: OrderTerms) -> Outcome {
  claim is_outcome(result, whole, asked)

  drafting.draft(whole.lines, Terms {
    budget: asked.hours.units,
    promised: whole.places_of(asked.promised),
    left_out: whole.places_of(asked.left_out),
  })
}

export query draft(user: User, db: State, terms: OrderTerms) -> Answer {
  claim succeeds == (roles.with_rank(user.role) is :foreman)
  claim if succeeds { result.is_right(db, terms) }

  caller = state.member(user)
  caller.check_may_issue()
  whole = Village(db.all_jobs(caller))
  match outcome_for(whole, terms) {
    :drafted(work) => :drafted(Proposal {
      offer: offer_of(whole, work),
      spare: Hours.units(terms.hours.units - work.effort),
      listing: listing_of(db, caller, whole, work.homes, work.jobs),
    })
    :clash(home, job) =>
      :clash(jobs.row_at(db, caller, whole, home), jobs.row_at(db, caller, whole, job))
    :over_budget(effort) => :needs_hours(Hours.units(effort))
    :no_home_fits => :no_home_fits
  }
}

const draft_has_changed = "The draft has changed since you saw it, so nothing was issued."

// This drafts again, so an order is always the best for the village as it is when it's issued.
export mutation issue(user: User, now: Now, edit db: State, terms: OrderTerms, seen: Seen<Offer>) {
  claim if succeeds {
    seen.value.is_best(old db, terms)
      and db.saved_order() is some(order)
      and (order.homes, order.hours, order.by, order.at)
        == (seen.value.homes, terms.hours, user.id, now)
  }

  caller = state.member(user)
  issuer = caller.as_issuer()
  whole = Village(db.all_jobs(caller))
  :drafted(work) = outcome_for(whole, terms) else fail calls.invalid(draft_has_changed)
  offer = offer_of(whole, work)
  seen.check_unchanged(offer, message: draft_has_changed)
  db.issue_order(issuer, now, offer.homes, terms.hours)
}

// `seen` is the order's number.
export mutation end(user: User, edit db: State, seen: Seen<Int>) {
  claim succeeds
    == (roles.with_rank(user.role) is :foreman
      and old db.saved_order() is not none
      and old db.order_number() == seen.value)
  claim if succeeds { db.saved_order() is none }

  caller = state.member(user)
  issuer = caller.as_issuer()
  (number, _) = db.order(caller) else fail calls.invalid("That order has already been ended.")
  seen.check_unchanged(number, message: "That order has been replaced, so nothing was ended.")
  db.end_order(issuer)
}

// `issuer` is what they were called at the time, and `new_name` is what they're called now, if
// that's different.
pub data Issued {
  number: Int,
  issuer: Text,
  new_name: Text?,
  at: Moment,
  progress: Progress,
  listing: Listing,
}

pub data Current { order: Issued?, may_issue: Bool }

export query current(user: User, db: State) -> Current {
  claim succeeds == (roles.with_rank(user.role) != :waiting)
  claim if succeeds { progress.is_current(result.order?.progress, db) }

  caller = state.member(user)
  (number, order) = db.order(caller)
    else return Current { order: none, may_issue: caller.may_issue() }
  whole = Village(db.all_jobs(caller))
  so_far = progress.of_order(db, caller, whole) else never
  issued = Issued {
    number,
    issuer: order.by_name,
    new_name: names.if_changed(order.by_name, account.name_of(db, order.by)),
    at: order.at,
    listing: listing_of(
      db,
      caller,
      whole,
      whole.places_of(so_far.homes),
      whole.places_of(so_far.jobs),
    ),
    progress: so_far,
  }

  Current { order: issued, may_issue: caller.may_issue() }
}
