// Which changes stop a press, on a screen that was open while they were made.
import test_tabs { BrowserTab, css }
import server/scenarios { wait }
import ../share/plans { Plan }
import ./details
import ./fixtures { Team, act, row_for, team_awaiting_orders }
import ./main { play }
import ./job { Step }

with scenarios, test_tabs

fn Team.helpers_on(self, id: Int) -> List<Text> { @nasrin.send(Server.details.of_job(id)).helpers }

fn is_stopped(tab: BrowserTab) -> Bool { tab.has_text(css("body"), "has changed since") }

fn give_reason(tab: BrowserTab) {
  tab.type("What's wrong?", "Storm damage.")
  tab.click(css("dialog .danger"))
}

test "Help and then Stop helping each work at once, on a screen that was open for the claim" {
  play(() => {
    team = team_awaiting_orders()
    tab = team.salma.open_tab("/jobs/5")
    act(team.rafiq, :claim_job, 5)
    wait(5s)
    tab.click("Help on School span")
    expect team.helpers_on(5) == ["salma"]
    wait(5s)
    tab.click("Stop helping on School span")
    expect team.helpers_on(5) == [] and not is_stopped(tab)
  })
}

test "Claim works at once after one's own Reopen, on a screen that was open for the work" {
  play(() => {
    team = team_awaiting_orders()
    tab = team.foreman.open_tab("/jobs/2")
    team.complete(2)
    wait(5s)
    tab.click("Reopen Amena")
    give_reason(tab)
    wait(5s)
    tab.click("Claim Amena")
    expect row_for(team.foreman, 2).worker == "Foreman" and not is_stopped(tab)
  })
}

test "an edit stops Help once, and doesn't stop Stop helping as well" {
  play(() => {
    team = team_awaiting_orders()
    act(team.rafiq, :claim_job, 5)
    tab = team.salma.open_tab("/jobs/5")
    team.replan(5, plan => Plan { ..plan, note: "Mind the pond." })
    wait(5s)
    tab.click("Help on School span")
    expect team.helpers_on(5) == [] and is_stopped(tab)
    wait(5s)
    tab.click("Help on School span")
    expect team.helpers_on(5) == ["salma"]
    wait(5s)
    tab.click("Stop helping on School span")
    expect team.helpers_on(5) == [] and not is_stopped(tab)
  })
}

test "finishing a job again still stops Pass once" {
  play(() => {
    team = team_awaiting_orders()
    tab = team.nasrin.open_tab("/jobs/4")
    for step in [Step.resume, :finish] {
      act(team.rafiq, step, 4)
      wait(each(0s, 5s))
    }

    tab.click("Pass Habib")
    expect team.ready_homes() == [] and is_stopped(tab)
    wait(5s)
    tab.click("Pass Habib")
    expect team.ready_homes() == ["Habib"]
  })
}
