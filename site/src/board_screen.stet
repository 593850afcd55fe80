// The first screen: how far the village has come, what to do next, and the drawing of its lines.
import ../../share/plans { JobId }
import ../../src/board { Totals }
import ../../src/progress { Progress }
import ./job_parts { in_homes, in_hours }
import ./layout { Shell }
import ./network_map { NetworkMap }
import ./order_parts { OrderProgress }
import ./recommendation { BestPaths, Recommendation }

view BoardScreen(edit path: JobId? = none, edit order: Bool = false) at "/" in Shell {
  live overview = await Server.board.overview(@path)
  live marked_order = if @order { @overview.order } else { none }

  <title>"Next Homes to Light"</title>
  <h1 class="sr-only">"Board"</h1>
  if @overview.rows.is_empty() {
    <NoJobs may_plan={@overview.may_plan}/>
  } else {
    <Figures totals={@overview.totals}/>
    if @overview.totals.ready == @overview.totals.homes and @overview.totals.homes > 0 {
      <p class="alert success">"Every home on the list is ready."</p>
    }
    <div class="board">
      if @overview.order is not none or @overview.marked is not none {
        <aside class="stack">
          if @overview.order is some(so_far) {
            <OrderCard so_far={so_far} is_marked={edit @order}/>
          }
          if @overview.marked is some(marked) {
            <Recommendation marked={marked} rows={@overview.rows}/>
            <BestPaths
              best={@overview.best}
              marked={if @marked_order is none { marked.path } else { none }}
              on.pick={(@path, @order) = (value.end, false)}
            />
          }
        </aside>
      }
      <NetworkMap rows={@overview.rows} marked={@overview.marked} order={@marked_order}/>
    </div>
  }
}

view OrderCard(so_far: Progress, edit is_marked: Bool) {
  <div class="card stack order-card">
    <div class="row">
      <h2><a href="/order">"Work order"</a></h2>
      <button class="small end" aria-pressed={@is_marked} on.click={@is_marked = not @is_marked}>
        "Mark in the drawing"
      </button>
    </div>
    <OrderProgress so_far={so_far}/>
  </div>
}

view NoJobs(may_plan: Bool) {
  <div class="empty">
    <h2>"No jobs yet"</h2>
    if may_plan {
      <p>"List the poles, spans and houses, starting at the supply. They'll be drawn here."</p>
      <a class="button primary" href="/jobs/new">"Add the first job"</a>
    } else {
      <p>"The village's lines will be drawn here once the foreman has listed them."</p>
    }
  </div>
}

view Figures(totals: Totals) {
  <dl class="stats">
    <div><dt>"Ready"</dt><dd>"{totals.ready}"</dd><dd>"of {in_homes(totals.homes)}"</dd></div>
    <div>
      <dt>"Cut off"</dt><dd>"{totals.cut_off}"</dd><dd>"wired, no line"</dd>
    </div>
    <div><dt>"To inspect"</dt><dd>"{totals.to_inspect}"</dd><dd>"finished"</dd></div>
    <div>
      <dt>"Work left"</dt>
      <dd>{in_hours(totals.hours_left)}</dd>
      <dd>"in {totals.to_build.with_noun("job", "jobs")}"</dd>
    </div>
  </dl>
}
