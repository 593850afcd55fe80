// Where the foreman corrects a job, or removes it.
import calls
import editing { Draft }
import router
import widgets/dialog
import ../../share/plans { JobId }
import ../../src/details
import ../../src/jobs { JobRow }
import ../../src/planning
import ./layout { Shell }
import ./plan_fields { PlanFields }

view EditScreen(id: JobId) at "/jobs/{id}/edit" in Shell {
  live job = await Server.details.of_job(id)
  live feeders = await Server.planning.feeders(id)
  var draft = Draft.of(@job.plan)

  // Locking a field doesn't take back what was chosen in it, and the server would refuse that.
  task restore_locked_fields {
    run while @job.is_built

    @draft.kind.set(@job.plan.kind)
    @draft.feeder.set(@job.plan.feeder)
  }

  <title>"Edit {@job.row.name}"</title>
  <h1>"Edit {@job.row.name}"</h1>
  <form
    class="card"
    edits={edit @draft}
    key={id}
    on.submit={
      await Server.planning.update(id, form)
      router.push("/jobs/{id}")
    }
  >
    if @job.is_built {
      <p class="alert">
        "This job has been built. Its kind and its feeder can only change once it's sent back or reopened."
      </p>
    }
    <PlanFields plan={edit @draft} feeders={@feeders} is_built={@job.is_built}/>
    <footer>
      if @job.may_remove { <RemoveButton row={@job.row}/> }
      <button type="button" on.click={router.push("/jobs/{id}")}>"Cancel"</button>
      <button class="primary">"Save"</button>
    </footer>
  </form>
}

view RemoveButton(row: JobRow) {
  live decision = calls.deciding_on(row.version)

  <button
    type="button"
    class="ghost remove"
    on.click={
      if await dialog.confirm("Remove {row.name}?", accept: "Remove", is_destructive: true) {
        await Server.planning.remove(@decision.seen)
        router.push("/jobs")
      }
    }
  >
    "Remove this job"
  </button>
}
