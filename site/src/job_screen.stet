// One job: what to do about it, what it waits for, and who waits for it.
import editing { Draft }
import icons { Icon }
import locale
import widgets/toasts
import ../../share/plans { JobId, Phone }
import ../../src/activity
import ../../src/details
import ../../src/jobs { JobRow }
import ../../src/phones
import ./event_list { EventList }
import ./job_parts { KindIcon, StatusBadge, in_homes, in_hours }
import ./layout { Field, Shell }
import ./step_buttons { StepButtons }

view JobScreen(id: JobId, edit before: Int? = none) at "/jobs/{id}" in Shell {
  live job = await Server.details.of_job(id)
  live history = await Server.activity.recent(id, @before)
  live row = @job.row

  <title>{@row.name}</title>
  <header>
    <hgroup>
      <h1>"{@row.name} " <StatusBadge status={@row.status}/></h1>
      <p>
        "{@row.kind.label} · job {id} · about {in_hours(@row.hours)}"
        if not @row.worker.is_empty() { " · {@row.worker}" }
      </p>
      if not @job.helpers.is_empty() {
        <p class="helpers">"Helped by {locale.list(@job.helpers)}"</p>
      }
    </hgroup>
    <StepButtons row={@row} homes_fed={@job.homes}/>
    if @job.may_plan {
      <a class="button" href="/jobs/{id}/edit">"Edit"</a>
      if @row.kind != :home {
        <a class="button" href="/jobs/new?from={id}">"Add a job from here"</a>
      }
    }
  </header>
  <Notices row={@row} route={@job.route}/>
  if @job.may_plan and @row.kind is :home {
    <PhoneForm id={id} phone={@job.phone else ""}/>
  } else if @job.phone is some(phone) {
    <CallLink phone={phone}/>
  }
  <div class="columns">
    <section class="route">
      <h2>"From the supply"</h2>
      <ShortList rows={@job.route}/>
    </section>
    if @row.kind != :home {
      <section class="fed-homes">
        <h2>"Feeds {in_homes(@job.homes.size)}"</h2>
        <ShortList rows={@job.homes}/>
      </section>
    }
    <section><h2>"History"</h2><EventList page={@history} before={edit @before}/></section>
  </div>
}

view Notices(row: JobRow, route: List<JobRow>) {
  live gaps = route.filter(job => not job.status.has_passed).map(job => job.name)

  if not row.fault.is_empty() {
    <p class="alert warning">
      if row.status is :finished { "Check that this was put right: " } else { "To put right: " }
      {row.fault}
    </p>
  }
  if row.status is :cut_off {
    <p class="alert warning">
      "This home is wired, but cut off. It's waiting for {locale.list(@gaps)}."
    </p>
  }
  if not row.note.is_blank() { <p class="alert note">{row.note}</p> }
}

view CallLink(phone: Phone) {
  <p>
    if Href.tel(phone) is some(link) {
      <a class="button" href={link}><Icon name={icons.phone}/>"Call {phone}"</a>
    } else {
      "Household's phone: {phone}"
    }
  </p>
}

view PhoneForm(id: JobId, phone: Phone) {
  var draft = Draft.of(phone)

  <form
    class="row phone-form"
    edits={edit @draft}
    key={id}
    data-never-store=""
    on.submit={
      await Server.phones.set(id, form)
      toasts.show("The number is saved.", kind: :success)
    }
  >
    <Field label="Household's phone" type="tel" value={edit @draft} autocomplete="off"/>
    <button>"Save number"</button>
  </form>
}

view ShortList(rows: List<JobRow>) {
  <ol class="list">
    for row in rows {
      <li>
        <div>
          <a class="job-link" href="/jobs/{row.id}"><KindIcon kind={row.kind}/>{row.name}</a>
        </div>
        <StatusBadge status={row.status}/>
      </li>
    }
  </ol>
}
