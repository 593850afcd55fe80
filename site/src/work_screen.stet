// One person's own list for the day, beside what everyone has been doing.
import ../../src/activity
import ../../src/agenda { Inspection, Suggestion, Wiring }
import ../../src/jobs { JobRow }
import ./event_list { EventList }
import ./job_line { JobLine }
import ./job_parts { in_homes }
import ./layout { Shell }

view WorkScreen(edit before: Int? = none) at "/work" in Shell {
  live mine = await Server.agenda.mine()
  live recent = await Server.activity.recent(none, @before)

  <title>"My work"</title>
  <h1>"My work"</h1>
  <div class="columns">
    <div class="wide stack agenda">
      match @mine {
        :wiring(wiring) => <WiringLists wiring={wiring}/>
        :inspecting(queue, helping) => {
          <InspectionQueue queue={queue}/>
          <HelpingList rows={helping}/>
        }
      }
    </div>
    <section>
      <h2>"Around the village"</h2>
      if @recent.events.is_empty() { <p class="muted">"Nothing has happened yet."</p> }
      <EventList page={@recent} before={edit @before}/>
    </section>
  </div>
}

view WiringLists(wiring: Wiring) {
  <section class="card in-hand">
    <h2>"In your hands"</h2>
    if wiring.in_hand.is_empty() { <p class="muted">"You don't hold any jobs."</p> }
    <ul class="list">
      for row in wiring.in_hand { <JobLine row={row}/> }
    </ul>
  </section>
  <HelpingList rows={wiring.helping}/>
  <section class="card suggested">
    <h2>"Worth claiming next"</h2>
    if wiring.suggested.is_empty() { <p class="muted">"There's nothing to claim."</p> }
    <ul class="list">
      for it in wiring.suggested key it.row.id {
        <JobLine row={it.row} remark={worth(it)} is_in_order={it.is_in_order}/>
      }
    </ul>
  </section>
  if not wiring.finished.is_empty() {
    <section class="card with-inspector">
      <h2>"Waiting for the inspector"</h2>
      <ul class="list">
        for row in wiring.finished { <JobLine row={row}/> }
      </ul>
    </section>
  }
}

view HelpingList(rows: List<JobRow>) {
  if not rows.is_empty() {
    <section class="card helping">
      <h2>"Helping with"</h2>
      <ul class="list">
        for row in rows { <JobLine row={row}/> }
      </ul>
    </section>
  }
}

fn worth(suggestion: Suggestion) -> Text {
  match suggestion.rank {
    some(1) => "On the best path"
    some(rank) => "On the path ranked no. {rank}"
    none => "Leads to no home yet"
  }
}

view InspectionQueue(queue: List<Inspection>) {
  <section class="card queue">
    <h2>"To inspect"</h2>
    if queue.is_empty() { <p class="muted">"Nothing is waiting for inspection."</p> }
    <ul class="list">
      for it in queue key it.row.id {
        remark = if it.lights > 0 { "Passing it makes {in_homes(it.lights)} ready" } else { "" }
        <JobLine row={it.row} remark={remark} is_in_order={it.is_in_order}/>
      }
    </ul>
  </section>
}
