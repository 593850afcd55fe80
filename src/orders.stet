// The work order: the foreman drafts one for the crew's hours.
import server/backend { User }
import ../share/order_terms { OrderTerms }
import ../share/plans { Hours, JobId }
import ./drafting { Outcome, Terms, Work }
import ./jobs { JobRow }
import ./roles
import ./state { Member, State }
import ./village { Village }

// A draft's or an order's homes and jobs, each in the drawing's order.
pub data Listing { homes: List<JobRow>, to_build: List<JobRow>, to_inspect: List<JobRow> }

fn listing_of(db: State, caller: Member, whole: Village, work: Work) -> Listing {
  proved require whole.is_of(db.saved_jobs())

  rows = jobs.rows_at(db, caller, whole, work.jobs)
  Listing {
    homes: jobs.rows_at(db, caller, whole, work.homes),
    to_build: rows.filter(row => row.status != :finished),
    to_inspect: rows.filter(row => row.status is :finished),
  }
}

// What the foreman agrees to by issuing a draft. The homes are in the order of their numbers, so
// that a move which only changes the drawing doesn't change this.
pub data Offer { homes: List<JobId>, used: Hours }

fn offer_of(whole: Village, work: Work) -> Offer {
  Offer { homes: whole.ids_at(work.homes).sorted(), used: Hours.units(work.effort) }
}

pub data Proposal { offer: Offer, spare: Hours, listing: Listing }

pub type Answer =
  | drafted(Proposal)
  | clash(home: JobRow, job: JobRow)  // A promised home needs a job that was left out.
  | needs_hours(Hours)                // The promised homes alone need this many.
  | no_home_fits

// A number that's no longer on the list is ignored.
fn outcome_for(whole: Village, asked: OrderTerms) -> Outcome {
  drafting.draft(whole.lines, Terms {
    budget: asked.hours.units,
    promised: whole.places_of(asked.promised),
    left_out: whole.places_of(asked.left_out),
  })
}

export query draft(user: User, db: State, terms: OrderTerms) -> Answer {
  claim succeeds == (roles.with_rank(user.role) is :foreman)

  caller = state.member(user)
  _ = caller.as_issuer()
  whole = Village(db.all_jobs(caller))
  match outcome_for(whole, terms) {
    :drafted(work) => :drafted(Proposal {
      offer: offer_of(whole, work),
      spare: Hours.units(terms.hours.units - work.effort),
      listing: listing_of(db, caller, whole, work),
    })
    :clash(home, job) =>
      :clash(jobs.row_at(db, caller, whole, home), jobs.row_at(db, caller, whole, job))
    :over_budget(effort) => :needs_hours(Hours.units(effort))
    :no_home_fits => :no_home_fits
  }
}
