// Every unfinished path in order of worth, and where taking the best one each time would lead.
import extra/data_table { DataTable }
import widgets/tabs
import ../../src/paths { Outlook, PathRow }
import ./job_parts { in_hours }
import ./layout { Shell }
import ./recommendation { gain }

table Tab | label: Str {
  ranking | "Ranking"
  ahead   | "Looking ahead"
}

const no_paths = "No home is waiting for a path."

view PathsScreen(edit tab: Tab = :ranking) at "/paths" in Shell {
  live outlook = await Server.paths.outlook()

  <title>"Paths"</title>
  <header>
    <hgroup>
      <h1>"Paths"</h1><p>"Which unfinished stretch lights the most homes for the effort?"</p>
    </hgroup>
  </header>
  <tabs.Tabs id="paths" aria-label="Paths" items={Tab.all} selected={@tab} on.select={@tab = value}>
    view label(item) { "{item.label}" }
  </tabs.Tabs>
  <tabs.Panel id="paths" class="stack">
    match @tab {
      :ranking => <Ranking ranked={@outlook.ranked}/>
      :ahead => <LookingAhead outlook={@outlook}/>
    }
  </tabs.Panel>
}

view Ranking(ranked: List<PathRow>) {
  live columns = [
    data_table.column("title", "Path", cell_class: "wrap"),
    data_table.column("jobs", "Jobs to pass", cell_class: "wide-only"),
    data_table.column("homes", "Homes gained"),
    data_table.column("hours", "Work left"),
    data_table.column("rate", "Homes an hour"),
  ]
  live table = data_table.table(ranked, path => "{path.end}", @columns)

  <p class="muted">
    "Each path runs back to the supply, so several may share a job and the homes that it lights."
  </p>
  <DataTable table={@table} label="Paths" empty={no_paths}>
    view cell(path, field) {
      match field {
        "title" => <span class="job-link">
          <span class="rank">"{path.rank}"</span>
          <a class="row-link" href="/?path={path.end}">{path.title}</a>
        </span>
        "hours" => "{in_hours(path.hours)}"
        "rate" if path.rate is none => <span class="badge finished">"Only needs inspecting"</span>
        else => "{@table.cell_text(path, field)}"
      }
    }
  </DataTable>
}

view LookingAhead(outlook: Outlook) {
  <p class="muted">
    "This takes the best path, then the best once that has passed, and so on. Nothing is counted twice."
  </p>
  if outlook.turns.is_empty() { <p class="empty">{no_paths}</p> }
  <ol class="list turns">
    for turn in outlook.turns key turn.path.end {
      <li>
        <span class="rank">"{turn.path.rank}"</span>
        <div>
          <a class="job-link" href="/jobs/{turn.path.end}">{turn.path.title}</a>
          <small>{gain(turn.path)}</small>
        </div>
        <div class="so-far">
          <div class="lit-bar" aria-hidden="true">
            <span style.width="{percent(turn.total_ready - turn.path.homes, outlook.homes)}%"></span>
            <span style.width="{percent(turn.path.homes, outlook.homes)}%"></span>
          </div>
          <p>"{turn.total_ready} of {outlook.homes} ready after {in_hours(turn.total_hours)}"</p>
        </div>
      </li>
    }
  </ol>
}

fn percent(part: Int, whole: Int) -> F64 { F64(part) * 100.0 / F64(whole) }
