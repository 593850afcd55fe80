// Where the foreman lists jobs, one after another, as they walk along a line.
import browser
import editing { Draft }
import widgets/toasts
import ../../share/plans { JobId, Plan }
import ../../src/planning
import ./layout { Shell }
import ./plan_fields { PlanField, PlanFields }

view AddScreen(from: JobId? = none) at "/jobs/new" in Shell {
  live feeders = await Server.planning.feeders(none)
  var draft = Draft<Plan>.blank().preset((edit first) => {
    first.kind.set(:pole)
    first.feeder.set(from)
  })

  var entered = Set<PlanField>()  // During the latest save.

  // An action that was given `form` itself would lock the fields until it ended.
  fn submit(plan: Plan) { add(plan) }

  action add(plan: Plan) {
    skip if running

    @entered.clear()
    start_on_name()
    id = await Server.planning.add(plan)
    toasts.show("Added {plan.name} as job {id}.", kind: :success)

    next = suggested_after(id, plan)
    if not @entered.has(:kind) { @draft.kind = next.kind }
    if not @entered.has(:name) { @draft.name = next.name }
    if not @entered.has(:feeder) { @draft.feeder = next.feeder }
    if not @entered.has(:hours) { @draft.hours = next.hours }
    if not @entered.has(:note) { @draft.note = next.note }
  }

  <title>"Add jobs"</title>
  <header>
    <hgroup>
      <h1>"Add jobs"</h1>
      <p>
        "Work outward from the supply. Each pole or span that you add is offered as the next job's feeder."
      </p>
    </hgroup>
  </header>
  <form class="card" edits={edit @draft} key={1} on.submit={submit(form)}>
    <PlanFields
      plan={edit @draft}
      feeders={@feeders}
      on.enter={if add.running { @entered.add(value) }}
    />
    <footer>
      <a class="button" href="/">"See the board"</a>
      <button class="primary" aria-busy={add.running}>"Add job"</button>
    </footer>
  </form>
}

// The last name stays until it's saved, so it's selected for the next to be typed over it.
fn start_on_name() {
  Window.focus("job-name")
  document.get_element_by_id("job-name")?.as<HTMLInputElement>()?.select()
}

// A span usually ends at a pole, a pole has houses, and one house is much like its neighbor.
fn suggested_after(id: JobId, last: Plan) -> Draft<Plan> {
  var next = Draft<Plan>.blank()
  next.kind.set(if last.kind is :span { :pole } else { :home })
  next.feeder.set(if last.kind is :home { last.feeder } else { id })
  if last.kind is :home { next.hours.set(last.hours) }
  next
}
