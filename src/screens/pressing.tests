// Which changes stop a press, on a screen that was open while they were made.
import test_tabs { BrowserTab }
import server/scenarios { TestClient, becomes_true, wait }
import ../../share/plans { Plan }
import ../activity
import ../fixtures {
  Team, act, give_reason, is_stopped, new_team, row_for, team_at_work, team_awaiting_orders,
}
import ../job { Step }
import ../main { play }
import ../people { invited }

with scenarios, test_tabs

test "Help and then Stop helping each work at once, on a screen that was open for the claim" {
  play(() => {
    team = team_awaiting_orders()
    tab = team.salma.open_tab("/jobs/5")
    act(team.rafiq, :claim_job, 5)
    wait(5s)
    tab.click("Help on School span")
    expect team.helpers_on(5) == ["salma"]
    wait(5s)
    tab.click("Stop helping on School span")
    expect team.helpers_on(5) == [] and not is_stopped(tab)
  })
}

test "Claim works at once after one's own Reopen, on a screen that was open for the work" {
  play(() => {
    team = team_awaiting_orders()
    tab = team.foreman.open_tab("/jobs/2")
    team.complete(2)
    wait(5s)
    tab.click("Reopen Amena")
    give_reason(tab, "Storm damage.")
    wait(5s)
    tab.click("Claim Amena")
    expect row_for(team.foreman, 2).worker == "Foreman" and not is_stopped(tab)
  })
}

test "an edit stops Help once, and doesn't stop Stop helping as well" {
  play(() => {
    team = team_awaiting_orders()
    act(team.rafiq, :claim_job, 5)
    tab = team.salma.open_tab("/jobs/5")
    team.replan(5, plan => Plan { ..plan, note: "Mind the pond." })
    wait(5s)
    tab.click("Help on School span")
    expect team.helpers_on(5) == [] and is_stopped(tab)
    wait(5s)
    tab.click("Help on School span")
    expect team.helpers_on(5) == ["salma"]
    wait(5s)
    tab.click("Stop helping on School span")
    expect team.helpers_on(5) == [] and not is_stopped(tab)
  })
}

test "finishing a job again still stops Pass once" {
  play(() => {
    team = team_awaiting_orders()
    tab = team.nasrin.open_tab("/jobs/4")
    for step in [Step.resume, :finish] {
      act(team.rafiq, step, 4)
      wait(each(0s, 5s))
    }

    tab.click("Pass Habib")
    expect team.ready_homes() == [] and is_stopped(tab)
    wait(5s)
    tab.click("Pass Habib")
    expect team.ready_homes() == ["Habib"]
  })
}

test "Pass is stopped once if the job was redone while the screen was open" {
  play(() => {
    team = team_at_work()
    tab = team.nasrin.open_tab("/jobs/13")
    tab.hide()
    act(team.rafiq, :resume, 13)
    act(team.rafiq, :finish, 13)
    tab.show()
    tab.click("Pass Habib")
    expect is_stopped(tab) and row_for(team.nasrin, 13).status is :finished
    tab.click("Pass Habib")
    expect team.ready_homes() == ["Amena", "Habib"]
  })
}

test "someone whose claim is overtaken is told, and sees who has the job" {
  play(() => {
    team = team_at_work()
    slow = team.rafiq.open_tab("/jobs/3")
    slow.set_network(:late_request(2s))
    slow.click("Claim Babul")
    act(team.salma, :claim_job, 3)
    expect becomes_true(15s, () => slow.is_visible("That job has already been claimed."))
    expect becomes_true(15s, () => slow.is_visible("House wiring · job 3 · about 2.5 h · salma"))
  })
}

test "in a list, a change stops no press once another job is acted on ten minutes later" {
  play(() => {
    team = team_at_work()
    tab = team.rafiq.open_tab("/?path=9")
    tab.click("Claim School span")
    team.replan(9, plan => Plan { ..plan, note: "Mind the pond." })
    is_old = each(false, true)
    wait(if is_old { 11m } else { 1m })
    tab.click("Finish School span")
    wait(5s)
    tab.click("Claim Faruk")
    expect (row_for(team.rafiq, 9).worker == "rafiq") == is_old and is_stopped(tab) == not is_old
  })
}

// ## Any run of changes and presses

type Link = ok | late_request | late_reply | lost_reply
type Viewer = foreman | crew | inspector

// A number picks one of the steps that could be taken just then.
type Turn = others_step(u8) | others_edit | press(u8, Link)

table button_for(step: Step) -> Str {
  :claim_job    => "Claim Amena"
  :hand_back    => "Hand back Amena"
  :finish       => "Finish Amena"
  :resume       => "Not finished: Amena"
  :pass         => "Pass Amena"
  :send_back    => "Send back Amena"
  :reopen       => "Reopen Amena"
  :help         => "Help on Amena"
  :stop_helping => "Stop helping on Amena"
}

// `met` has the buttons that the viewer would know, and `overtaken` those of them that someone
// else's change has come after, since the viewer's last step.
type Watch {
  team: Team,
  viewer: TestClient,
  tab: BrowserTab,
  met: Set<Step> = Set(),
  overtaken: Set<Step> = Set(),
}

fn Watch.lines(self) -> Int {
  @viewer.send(Server.activity.recent(1, none)).events[0].number
}

fn Watch.look(edit self) {
  wait(5s)
  shown = row_for(@viewer, 1).steps
  for step in shown { @met.add(step) }

  // These two are new each time that they appear.
  for step in [Step.help, :reopen].filter(it => not shown.has(it)) {
    _ = @met.swap_remove(step)
    _ = @overtaken.swap_remove(step)
  }
}

fn Watch.let_others_step(edit self, choice: Int) {
  others = [@team.rafiq, @team.nasrin, @team.salma]
  open = others.flat_map(other => row_for(other, 1).steps.map(step => (copy other, step)))
  (other, step) = open[choice % open.size]
  act(other, step, 1)
  if step is not (:help | :stop_helping) { @overtaken = @met }
}

fn Watch.press(edit self, choice: Int, link: Link) {
  (offered, lines) = (row_for(@viewer, 1).steps, @lines())
  if offered.is_empty() { return }
  step = offered[choice % offered.size]
  has_reason = step is :send_back | :reopen
  @tab.set_network(match link {
    :ok => :ok
    :late_request => :late_request(2s)
    :late_reply => :late_reply(2s)
    :lost_reply => :lost_reply(1)
  })

  @tab.click(button_for(step))
  if has_reason { give_reason(@tab, "Storm damage.") }
  if @overtaken.has(step) {
    expect @lines() == lines and is_stopped(@tab)
    wait(5s)
    if has_reason { give_reason(@tab, "Storm damage.") } else { @tab.click(button_for(step)) }
  }

  wait(5s)
  expect @lines() == lines + 1 and not is_stopped(@tab)
  @overtaken.clear()
}

test "a press is stopped just if someone else has changed the job since the last step there" (
  role: Viewer,
  turns: [Turn; 12],
) {
  set_time_limit(2m)
  play(() => {
    team = new_team()
    team.add(:home, "Amena", 2.0, none)
    (viewer, _) = invited("karim", match role {
      :foreman => :foreman
      :crew => :crew
      :inspector => :inspector
    })

    var watch = Watch { team, viewer, tab: viewer.open_tab("/jobs/1") }
    for turn in turns {
      watch.look()
      match turn {
        :others_step(choice) => watch.let_others_step(choice)
        :others_edit => {
          team.replan(1, plan => Plan { ..plan, note: plan.note + "!" })
          watch.overtaken = watch.met
        }
        :press(choice, link) => watch.press(choice, link)
      }
    }
  })
}
