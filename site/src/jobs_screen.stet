// Every job, in a table to search, sort and filter.
import icons { Icon }
import extra/data_table { DataTable, FilterOption, Query }
import ../../share/plans { Kind }
import ../../share/status { Status }
import ../../src/jobs { JobRow }
import ./job_parts { KindIcon, StatusBadge, in_hours }
import ./layout { Shell }

fn columns() -> List<data_table.Column> {
  kinds = Kind.all.map(kind => FilterOption { value: kind.name, label: kind.label })
  statuses = Status.all.map(it => FilterOption { value: it.name, label: it.label })
  [
    data_table.column("name", "Job", cell_class: "wrap"),
    data_table.column("id", "No."),
    data_table.column("kind", "Kind", options: kinds, cell_class: "wide-only"),
    data_table.column("feeder_name", "Fed from", cell_class: "wrap"),
    data_table.column("hours", "Estimate"),
    data_table.column("homes_fed", "Homes fed", cell_class: "wide-only"),
    data_table.column("status", "Status", options: statuses, cell_class: "card-top"),
    data_table.column("worker", "Worker"),
  ]
}

view JobsScreen(
  edit search: Text = "",
  edit filter: Text = "",
  edit sort: Text = "",
  edit page: Int = 1,
  edit page_size: Int = 50,
) at "/jobs" in Shell {
  live listed = await Server.jobs.list()
  live query = Query {
    search: @search,
    filter: @filter,
    sort: @sort,
    page: @page,
    page_size: @page_size,
  }

  live table = data_table.table(
    @listed.rows,
    row => "{row.id}",
    columns(),
    @query,
    on.query: (@search, @filter, @sort, @page, @page_size) = value.parts(),
  )

  <title>"Jobs"</title>
  <header>
    <hgroup>
      <h1>"Jobs"</h1><p>"Every pole, span and house, line by line from the supply."</p>
    </hgroup>
    if @listed.may_plan {
      <a class="button primary" href="/jobs/new"><Icon name={icons.plus}/>"Add jobs"</a>
    }
  </header>
  <DataTable table={@table} label="Jobs" empty="The foreman hasn't listed any jobs yet.">
    view cell(row, field) {
      <JobCell row={row} field={field} text={@table.cell_text(row, field)}/>
    }
  </DataTable>
}

view JobCell(row: JobRow, field: Str, text: Str) {
  match field {
    "name" => <a class="row-link job-link" href="/jobs/{row.id}">
      <KindIcon kind={row.kind}/>{row.name}
    </a>
    "kind" => "{row.kind.label}"
    "hours" => "{in_hours(row.hours)}"
    "status" => <StatusBadge status={row.status}/>
    else => "{text}"
  }
}
