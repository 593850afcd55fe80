// A job's buttons, and which presses are stopped because the job has changed. Every step that the
// page takes goes through `take_step` here.
import calls { Seen }
import widgets/dialog
import widgets/toasts
import ../../share/plans { JobVersion, Reason }
import ../../src/job { Step }
import ../../src/jobs { JobRow }
import ../../src/work
import ./job_parts { in_homes }

// These are in the order that they're drawn.
const plain_steps: List<Step> = [:claim_job, :finish, :hand_back, :stop_helping, :resume, :pass]

// The buttons for the steps that this person may take. Only the job's own screen gives `homes_fed`,
// and only it gets Help and Reopen, since it shows who is helping and which homes would go dark.
// `on.ask` hears when the form for sending the job back opens and closes.
pub view StepButtons(row: JobRow, homes_fed: List<JobRow>? = none, on.ask: Bool) {
  live decision = job_decision(row.version)

  fn take_step(step: Step, seen: Seen<JobVersion>, reason: Reason? = none) {
    await send(step, seen, reason)
    if homes_fed is not none { @decision.settle() }
    if step is :pass { toasts.show("{row.name} has passed.", kind: :success) }
  }

  <div class="row steps">
    for step in plain_steps if row.steps.has(step) {
      <StepButton step={step} row={row} on.click={await take_step(step, @decision.seen)}/>
    }
    if row.steps.has(:send_back) and not row.steps.has(:pass) {
      <small class="muted">"You worked on this, so another inspector has to pass it."</small>
    }
    <ReasonButton
      step={:send_back}
      row={row}
      on.ask={on.ask(value)}
      on.give={await take_step(:send_back, @decision.seen, value)}
    >
      "It goes back to {row.worker}, with what you write here."
    </ReasonButton>
  </div>

  homes = homes_fed else return

  if row.steps.has(:help) {
    <Afresh version={row.version}>
      view button(seen) {
        <StepButton step={:help} row={row} on.click={await take_step(:help, seen)}/>
      }
    </Afresh>
  }
  if row.steps.has(:reopen) {
    <Afresh version={row.version}>
      view button(seen) {
        <ReasonButton step={:reopen} row={row} on.give={await take_step(:reopen, seen, value)}>
          {reopening_warning(homes)}
        </ReasonButton>
      }
    </Afresh>
  }
}

// After someone else changes the job, the next press is stopped, unless:
// - That change brought the button, and it's new. `deciding_on` sees to this. It takes a button for
//   new only the first time, so Help and Reopen, which are new every time, are drawn `Afresh`.
// - A step of this person's has been accepted since. `deciding_on` doesn't hear of one that an
//   `Afresh` button took, so the job's own screen also calls `settle` after each.
helper job_decision(version: JobVersion) {
  live decision = calls.deciding_on(version)
  var settled: JobVersion? = none  // The job as this person's last step here left it.
  var is_settling = false

  // allow(unchecked-edit): nothing has changed since their own step, and the server still checks.
  pub live seen = if version == @settled { Seen.of(version) } else { @decision.seen }

  pub fn settle() { @is_settling = true }

  // A handler keeps the version that it began with, but a task is given the latest.
  task note_version {
    run while @is_settling

    (@settled, @is_settling) = (version, false)
  }
}

// Draws a button that's stopped only by the changes that come while it's showing.
view Afresh(version: JobVersion, button: view(Seen<JobVersion>)) {
  live decision = calls.deciding_on(version)

  button(@decision.seen)
}

fn send(step: Step, seen: Seen<JobVersion>, reason: Reason?) {
  match (step, reason) {
    (:claim_job, _) => await Server.work.claim_job(seen)
    (:hand_back, _) => await Server.work.hand_back(seen)
    (:finish, _) => await Server.work.finish(seen)
    (:resume, _) => await Server.work.resume(seen)
    (:pass, _) => await Server.work.pass(seen)
    (:help, _) => await Server.work.help(seen)
    (:stop_helping, _) => await Server.work.stop_helping(seen)
    (:send_back, some(why)) => await Server.work.send_back(seen, why)
    (:reopen, some(why)) => await Server.work.reopen(seen, why)
    (:send_back | :reopen, none) => panic("a ReasonButton takes these steps")
  }
}

table verb(step: Step) -> Str {
  :claim_job    => "Claim"
  :hand_back    => "Hand back"
  :finish       => "Finish"
  :resume       => "Not finished"
  :pass         => "Pass"
  :send_back    => "Send back"
  :reopen       => "Reopen"
  :help         => "Help"
  :stop_helping => "Stop helping"
}

// A list has the same button for several jobs, so a screen reader is told the job's name too.
fn label(step: Step, name: Str) -> Text {
  match step {
    :help | :stop_helping => "{verb(step)} on {name}"
    :resume => "{verb(step)}: {name}"
    else => "{verb(step)} {name}"
  }
}

fn reopening_warning(homes_fed: [JobRow]) -> Text {
  ready = homes_fed.filter(home => home.status is :ready).map(home => home.name)
  if ready.is_empty() { return "No home that's ready depends on this job." }
  "{in_homes(ready.size)} will stop being ready until it passes again: {ready.join(", ")}."
}

view StepButton(step: Step, row: JobRow, ...button) {
  <button class.primary={step is :finish | :pass} aria-label={label(step, row.name)} ...>
    {verb(step)}
  </button>
}

// A step that first asks what's wrong. The form outlasts the button, so that what's being written
// isn't lost. `children` says what the step will do.
view ReasonButton(step: Step, row: JobRow, children: view(), on.ask: Bool, on.give: Reason) {
  var is_asking = false

  fn ask(is_open: Bool) {
    @is_asking = is_open
    on.ask(is_open)
  }

  fn give(reason: Reason) {
    await on.give(reason)
    ask(false)
  }

  if row.steps.has(step) {
    <StepButton step={step} row={row} on.click={ask(true)}/>
  }
  if @is_asking {
    question = "{label(step, row.name)}?"
    <dialog.Dialog aria-label={question} on.close={ask(false)}>
      <form on.submit={await give(form)}>
        <h2>{question}</h2>
        <p>children()</p>
        <div>
          <label>"What's wrong?" <textarea name="reason" required autofocus></textarea></label>
        </div>
        <footer>
          <button type="button" on.click={ask(false)}>"Cancel"</button>
          <button class="danger">{verb(step)}</button>
        </footer>
      </form>
    </dialog.Dialog>
  }
}
