// Where the foreman lists jobs, one after another, as they walk along a line.
import editing { Draft }
import widgets/toasts
import ../../share/plans { JobId, Plan }
import ../../src/planning
import ./layout { Shell }
import ./plan_fields { PlanFields }

view AddScreen(from: JobId? = none) at "/jobs/new" in Shell {
  live feeders = await Server.planning.feeders(none)
  var last_added: (JobId, Plan)? = none
  var draft = Draft<Plan>.blank().preset((edit next) => suggest(edit next, from, @last_added))

  fn add(plan: Plan) {
    id = await Server.planning.add(plan)
    toasts.show("Added {plan.name} as job {id}.", kind: :success)
    @last_added = (id, plan)
  }

  <title>"Add jobs"</title>
  <header>
    <hgroup>
      <h1>"Add jobs"</h1>
      <p>
        "Work outward from the supply. Each pole or span that you add is offered as the next job's feeder."
      </p>
    </hgroup>
  </header>
  <form
    class="card"
    edits={edit @draft}
    key={1}
    on.submit={
      await add(form)
      form.reset()
      Window.focus("job-name")
    }
  >
    <PlanFields plan={edit @draft} feeders={@feeders}/>
    <footer>
      <a class="button" href="/">"See the board"</a>
      <button class="primary">"Add job"</button>
    </footer>
  </form>
}

// A span usually ends at a pole, a pole has houses, and one house is much like its neighbor.
fn suggest(edit next: Draft<Plan>, from: JobId?, last_added: (JobId, Plan)?) {
  (id, last) = last_added else {
    next.kind.set(:pole)
    next.feeder.set(from)
    return
  }

  next.kind.set(if last.kind is :span { :pole } else { :home })
  next.feeder.set(if last.kind is :home { last.feeder } else { id })
  if last.kind is :home { next.hours.set(last.hours) }
}
