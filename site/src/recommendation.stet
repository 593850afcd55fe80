// The path that's marked on the drawing, and the best few to choose from.
import ../../share/plans { JobId }
import ../../src/board { Marked }
import ../../src/jobs { JobRow }
import ../../src/paths { PathRow }
import ./job_line { JobLine }
import ./job_parts { in_homes, in_hours }

pub fn gain(path: PathRow) -> Text {
  if path.rate is none {
    "{in_homes(path.homes)}, once inspected"
  } else {
    "{in_homes(path.homes)} for {in_hours(path.hours)}"
  }
}

// `rows` has every job.
pub view Recommendation(marked: Marked, rows: List<JobRow>) {
  // Anyone's work can change the path, so a job keeps its line while a reason is being written
  // there.
  var asking_about: JobId? = none
  live kept = rows.filter(row => row.id == @asking_about and not marked.jobs.has(row))

  <div class="card stack recommendation">
    <hgroup>
      <p class="eyebrow">
        if marked.path.rank == 1 { "Light these next" } else { "Ranked no. {marked.path.rank}" }
      </p>
      <h2>{gain(marked.path)}</h2>
      <p class="gained">{marked.homes.map(home => home.name).join(", ")}</p>
    </hgroup>
    <ol class="list">
      for row in marked.jobs + @kept {
        <JobLine row={row} on.ask={@asking_about = if value { row.id } else { none }}/>
      }
    </ol>
  </div>
}

pub view BestPaths(best: List<PathRow>, marked: PathRow?, on.pick: PathRow) {
  <div class="best-paths">
    <div class="row"><h2>"Best paths"</h2><small class="muted end">"homes an hour"</small></div>
    for path in best {
      <button
        class="plain"
        aria-label="Mark {path.title}"
        aria-pressed={path.end == marked?.end}
        on.click={on.pick(path)}
      >
        <span class="rank">"{path.rank}"</span>
        <span><strong>{path.title}</strong><small class="muted">{gain(path)}</small></span>
        <span class="number">
          if path.rate is some(rate) { "{rate}" } else { "Inspect" }
        </span>
      </button>
    }
    <a href="/paths">"See every path"</a>
  </div>
}
