// Lines of the history.
import avatar { Avatar }
import widgets/relative_time { RelativeTime }
import ../../src/activity { EventRow }

pub view EventList(events: List<EventRow>) {
  <ul class="list events">
    for happened in events {
      <li>
        <Avatar name={happened.person}/>
        <div>
          <p>
            "{happened.person} "
            if happened.new_name is some(name) { "(now {name}) " }
            "{happened.what.verb} "
            <a href="/jobs/{happened.job_id}">{happened.job_name}</a>
          </p>
          if not happened.fault.is_empty() { <q class="fault">{happened.fault}</q> }
          <small><RelativeTime at={happened.at} is_past={true}/></small>
        </div>
      </li>
    }
  </ul>
}
