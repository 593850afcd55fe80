// What has to hold on whichever screen it comes up.
import test_tabs { css }
import server/scenarios
import ../fixtures { Team, act, new_team, rename, row_for, send_reason, team_at_work }
import ../main { play }

with scenarios, test_tabs

// Each of these reorders a list that has the Ghat span, or takes away the path that it's on.
fn work_elsewhere(team: Team) {
  each(
    team.build(4),
    act(team.foreman, :reopen, 1),
    act(team.foreman, :reopen, 12),
    team.issue(1.5),
    {
      act(team.salma, :finish, 11)
      act(team.nasrin, :pass, 11)
    },
  )
}

test "on every screen, a reason that's being written outlasts the work on other jobs" {
  set_time_limit(2m)
  play(() => {
    team = team_at_work()
    tab = team.nasrin.open_tab(each("/?path=11", "/work", "/jobs/10"))
    tab.click("Send back Ghat span")
    tab.type("What's wrong?", "It sags.")
    work_elsewhere(team)
    test_tabs.wait(15s)
    expect tab.value("What's wrong?") == "It sags." and tab.is_focused("What's wrong?")
    send_reason(tab)
    expect row_for(team.nasrin, 10).fault == "It sags." and tab.count(css("dialog")) == 0
  })
}

test "on every screen, the longest names fit a phone" {
  set_time_limit(2m)
  play(() => {
    team = new_team()
    team.add(:pole, "M".repeat(60), 2.0, none)
    team.add(:home, "W".repeat(60), 2.0, 1)
    for member in [team.foreman, team.rafiq] { rename(member, "R".repeat(100)) }
    team.complete(2)
    team.build(1)
    team.add(:home, "N".repeat(60), 2.0, 1)
    act(team.rafiq, :claim_job, 3)
    act(team.foreman, :help, 3)
    tab = team.foreman.open_tab("/")
    tab.resize(390, 800)
    screens =
      "/ /work /paths /paths?tab=ahead /jobs /jobs/1 /jobs/2 /jobs/3 /jobs/1/edit /jobs/new /people"
    var too_wide = List<Text>()
    for address in screens.words() {
      tab.visit(address)
      if tab.overflows_horizontally(css("html")) { too_wide.push(address) }
    }

    expect too_wide == []
  })
}
