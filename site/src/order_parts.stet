// The pieces that show a work order or its draft, wherever it's seen.
import ../../src/jobs { JobRow }
import ../../src/orders { Listing }
import ../../src/progress { Progress }
import ./job_parts { StatusBadge, in_hours }

fn work_left(so_far: Progress) -> Text {
  jobs = so_far.jobs.size.with_noun("job", "jobs")
  "{jobs} and {in_hours(so_far.hours_left)} left, of the {in_hours(so_far.hours_given)} given"
}

// How far the order has come.
pub view OrderProgress(so_far: Progress) {
  <div class="stack order-progress">
    <div class="row">
      <strong>"{so_far.ready} of {so_far.homes.size} ready"</strong>
      if so_far.is_done { <span class="badge lit">"Done"</span> }
      if so_far.hours_left > so_far.hours_given {
        <span class="badge warning">"Over its hours"</span>
      }
    </div>
    <div class="lit-bar" aria-hidden="true">
      if so_far.ready > 0 {
        <span style.width="{so_far.ready * 100 / so_far.homes.size}%"></span>
      }
    </div>
    <p>{work_left(so_far)}</p>
  </div>
}

pub view OrderLists(listing: Listing) {
  <div class="columns order-lists">
    <NumberedJobs heading="Homes" rows={listing.homes} class="homes"/>
    <NumberedJobs heading="To build" rows={listing.to_build} shows_hours={true} class="to-build"/>
    <NumberedJobs heading="To inspect" rows={listing.to_inspect} class="to-inspect"/>
  </div>
}

view NumberedJobs(heading: Str, rows: List<JobRow>, shows_hours: Bool = false, ...div) {
  <div ...>
    <h3>"{heading} ({rows.size})"</h3>
    if rows.is_empty() { <p class="muted">"None."</p> }
    <ul class="list">
      for row in rows {
        <li>
          <span class="muted job-number">"No. {row.id}"</span>
          <div><a class="job-link" href="/jobs/{row.id}">{row.name}</a></div>
          if row.status != :open { <StatusBadge status={row.status}/> }
          if shows_hours { <span class="number">{in_hours(row.hours)}</span> }
        </li>
      }
    </ul>
  </div>
}
