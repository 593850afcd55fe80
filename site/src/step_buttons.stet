// The buttons for the steps that this person may take on a job.
import calls { CallError, Seen }
import widgets/dialog
import widgets/toasts
import ../../share/plans { JobVersion, Reason }
import ../../src/jobs { JobRow }
import ../../src/work
import ./job_parts { in_homes }

// Reopening has its own button, since it has to say which homes it affects. `on.ask` hears when
// the form for a reason opens and closes.
//
// A decision doesn't know of the steps that other views' buttons take. So on a screen that has
// those, each view's `on.step` says when a step is accepted, and the job `is_acted_on` from then
// until it changes again.
pub view StepButtons(row: JobRow, is_acted_on: Bool = false, on.ask: Bool, on.step) {
  live decision = calls.deciding_on(row.version)
  var is_sending_back = false

  fn decide(send: fn(Seen<JobVersion>) fails CallError) {
    // allow(unchecked-edit): nothing has changed since their own step, and the server still checks.
    await send(if is_acted_on { Seen.of(row.version) } else { @decision.seen })
    await on.step()
  }

  fn ask(is_open: Bool) {
    @is_sending_back = is_open
    on.ask(is_open)
  }

  <div class="row steps">
    if row.steps.has(:claim_job) {
      <button
        aria-label="Claim {row.name}"
        on.click={await decide(seen => await Server.work.claim_job(seen))}
      >
        "Claim"
      </button>
    }
    if row.steps.has(:finish) {
      <button
        class="primary"
        aria-label="Finish {row.name}"
        on.click={await decide(seen => await Server.work.finish(seen))}
      >
        "Finish"
      </button>
    }
    if row.steps.has(:hand_back) {
      <button
        aria-label="Hand back {row.name}"
        on.click={await decide(seen => await Server.work.hand_back(seen))}
      >
        "Hand back"
      </button>
    }
    if row.steps.has(:stop_helping) {
      <button
        aria-label="Stop helping on {row.name}"
        on.click={await decide(seen => await Server.work.stop_helping(seen))}
      >
        "Stop helping"
      </button>
    }
    if row.steps.has(:resume) {
      <button
        aria-label="Not finished: {row.name}"
        on.click={await decide(seen => await Server.work.resume(seen))}
      >
        "Not finished"
      </button>
    }
    if row.steps.has(:pass) {
      <button
        class="primary"
        aria-label="Pass {row.name}"
        on.click={
          await decide(seen => await Server.work.pass(seen))
          toasts.show("{row.name} has passed.", kind: :success)
        }
      >
        "Pass"
      </button>
    } else if row.steps.has(:send_back) {
      <small class="muted">"You worked on this, so another inspector has to pass it."</small>
    }
    if row.steps.has(:send_back) {
      <button aria-label="Send back {row.name}" on.click={ask(true)}>"Send back"</button>
    }
    if @is_sending_back {
      <ReasonDialog
        verb="Send back"
        name={row.name}
        on.close={ask(false)}
        on.give={await decide(seen => await Server.work.send_back(seen, value))}
      >
        "It goes back to {row.worker}, with what you write here."
      </ReasonDialog>
    }
  </div>
}

// This is only on the job's own screen, which shows who is helping already.
pub view HelpButton(row: JobRow, on.step) {
  live decision = calls.deciding_on(row.version)

  <button
    aria-label="Help on {row.name}"
    on.click={
      await Server.work.help(@decision.seen)
      await on.step()
    }
  >
    "Help"
  </button>
}

// `homes` are those that the job feeds.
pub view ReopenButton(row: JobRow, homes: List<JobRow>, on.step) {
  live decision = calls.deciding_on(row.version)
  live ready = homes.filter(home => home.status is :ready).map(home => home.name)
  var is_asking = false

  <button aria-label="Reopen {row.name}" on.click={@is_asking = true}>"Reopen"</button>
  if @is_asking {
    <ReasonDialog
      verb="Reopen"
      name={row.name}
      on.close={@is_asking = false}
      on.give={
        await Server.work.reopen(@decision.seen, value)
        await on.step()
      }
    >
      if @ready.is_empty() {
        "No home that's ready depends on this job."
      } else {
        "{in_homes(@ready.size)} will stop being ready until it passes again: {@ready.join(", ")}."
      }
    </ReasonDialog>
  }
}

view ReasonDialog(verb: Str, name: Str, children: view(), on.give: Reason, on.close) {
  fn give(reason: Reason) {
    await on.give(reason)
    await on.close()
  }

  <dialog.Dialog aria-label="{verb} {name}?" on.close={on.close()}>
    <form on.submit={await give(form)}>
      <h2>"{verb} {name}?"</h2>
      <p>children()</p>
      <div>
        <label>"What's wrong?" <textarea name="reason" required autofocus></textarea></label>
      </div>
      <footer>
        <button type="button" on.click={on.close()}>"Cancel"</button>
        <button class="danger">{verb}</button>
      </footer>
    </form>
  </dialog.Dialog>
}
