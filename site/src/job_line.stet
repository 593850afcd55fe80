// A job in a list, with this person's buttons for it.
import ../../src/jobs { JobRow }
import ./job_parts { KindIcon, StatusBadge, in_hours }
import ./step_buttons { StepButtons }

pub view JobLine(row: JobRow, remark: Str = "", is_in_order: Bool = false, on.ask: Bool) {
  <li class="job-line">
    <div>
      <a class="job-link" href="/jobs/{row.id}"><KindIcon kind={row.kind}/>{row.name}</a>
      if row.status != :open { <StatusBadge status={row.status}/> }
      if is_in_order { <span class="badge primary in-order">"Work order"</span> }
      <small>
        "{in_hours(row.hours)} · from {row.feeder_name}"
        if not row.worker.is_empty() { " · {row.worker}" }
      </small>
      if not remark.is_empty() { <small class="remark">{remark}</small> }
      if not row.fault.is_empty() { <q class="fault">{row.fault}</q> }
    </div>
    <StepButtons row={row} on.ask={on.ask(value)}/>
  </li>
}
