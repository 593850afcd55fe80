// A page of the history.
import avatar { Avatar }
import widgets/relative_time { RelativeTime }
import ../../share/names { then_and_now }
import ../../src/activity { EventPage }

// `before` is the number of the line that the page follows, or none for the newest.
pub view EventList(page: EventPage, edit before: Int?) {
  <ul class="list events">
    for happened in page.events {
      <li>
        <Avatar name={happened.person}/>
        <div>
          <p>
            "{then_and_now(happened.person, happened.new_name)} {happened.what.verb} "
            <a href="/jobs/{happened.job_id}">{happened.job_name}</a>
          </p>
          if not happened.fault.is_empty() { <q class="fault">{happened.fault}</q> }
          <small><RelativeTime at={happened.at} is_past={true}/></small>
        </div>
      </li>
    }
  </ul>
  <div class="row">
    if @before is not none {
      <button class="ghost" on.click={@before = none}>"Newest"</button>
    }
    if page.older is some(older) {
      <button class="ghost end" on.click={@before = older}>"Older"</button>
    }
  </div>
}
