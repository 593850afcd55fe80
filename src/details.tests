import test_tabs { css }
import server/scenarios { becomes_true }
import ./fixtures {
  Team, act, give_reason, is_stopped, new_team, rename, row_for, send_reason, team_at_work,
}
import ./main { play }
import ./people

with scenarios, test_tabs

test "a cut-off home says what it's waiting for" {
  play(() => {
    tab = team_at_work().rafiq.open_tab("/")
    tab.click("Gita: Cut off")
    expect tab.is_visible(
      "This home is wired, but cut off. It's waiting for Ghat span and Ghat pole."
    )
    expect tab.texts(css(".route a")) == ["Bazar pole", "Ghat span", "Ghat pole", "Gita"]
    expect tab.texts(css(".route .badge")) == ["Connected", "To inspect", "Claimed", "Cut off"]
    expect not tab.is_visible("Reopen Gita")
    tab.visit("/jobs/99")
    expect tab.is_visible("That job isn't on the list. It may have been removed.")
  })
}

test "a job is claimed, finished, sent back, mended and passed, and its history says so" {
  play(() => {
    team = team_at_work()
    crew = team.salma.open_tab("/jobs/4")
    expect crew.texts(css(".fed-homes a")) == ["Chandni", "Dulal", "Eshita", "Faruk"]
    for button in ["Claim", "Hand back", "Claim", "Finish", "Not finished:", "Finish"] {
      crew.click("{button} School span")
    }

    inspector = team.nasrin.open_tab("/jobs/4")
    inspector.click("Send back School span")
    give_reason(inspector, " ")
    expect inspector.is_visible("Say what's wrong, in up to 500 characters.")
    give_reason(inspector, "It sags over the road.")
    expect becomes_true(15s, () => crew.is_visible("To put right: It sags over the road."))

    act(team.salma, :finish, 4)
    inspector.reload()
    expect inspector.is_visible("Check that this was put right: It sags over the road.")
    inspector.click("Pass School span")
    expect inspector.texts(css(".fed-homes .badge")) == ["Ready", "Ready", "Ready", "Open"]
    expect inspector.texts(css(".events p")).map(line => line.replace(" School span", "")) == [
      "nasrin passed",
      "salma finished",
      "nasrin sent back",
      "salma finished",
      "salma went back to work on",
      "salma finished",
      "salma claimed",
      "salma handed back",
      "salma claimed",
      "Foreman added",
    ]
  })
}

test "reopening first names the homes that will stop being ready" {
  play(() => {
    team = team_at_work()
    team.complete(4)
    tab = team.foreman.open_tab("/jobs/5")
    tab.click("Reopen School pole")
    expect tab.is_visible(
      "3 homes will stop being ready until it passes again: Chandni, Dulal, Eshita."
    )
    give_reason(tab, "The storm has tilted it.")
    expect tab.texts(css(".fed-homes .badge")) == ["Cut off", "Cut off", "Cut off", "Open"]
    expect team.ready_homes() == ["Amena"] and tab.count(css("dialog")) == 0

    // Homes that are already cut off have nothing to lose.
    tab.visit("/jobs/1")
    tab.click("Reopen Bazar pole")
    expect tab.is_visible("1 home will stop being ready until it passes again: Amena.")
  })
}

test "someone whose claim is overtaken is told, and sees who has the job" {
  play(() => {
    team = team_at_work()
    slow = team.rafiq.open_tab("/jobs/3")
    slow.set_network(:late_request(2s))
    slow.click("Claim Babul")
    act(team.salma, :claim_job, 3)
    expect becomes_true(15s, () => slow.is_visible("That job has already been claimed."))
    expect becomes_true(15s, () => slow.is_visible("House wiring · job 3 · about 2.5 h · salma"))
  })
}

test "Pass is stopped once if the job was redone while the screen was open" {
  play(() => {
    team = team_at_work()
    tab = team.nasrin.open_tab("/jobs/13")
    tab.hide()
    act(team.rafiq, :resume, 13)
    act(team.rafiq, :finish, 13)
    tab.show()
    tab.click("Pass Habib")
    expect is_stopped(tab) and row_for(team.nasrin, 13).status is :finished
    tab.click("Pass Habib")
    expect team.ready_homes() == ["Amena", "Habib"]
  })
}

test "an inspector is told why they can't pass their own work" {
  play(() => {
    team = team_at_work()
    team.foreman.send(Server.people.set_role(team.rafiq_id, :inspector))
    tab = team.rafiq.open_tab("/jobs/13")
    expect tab.is_visible("You worked on this, so another inspector has to pass it.")
    expect not tab.is_visible("Pass Habib")
  })
}

// Each of these reorders a list that has the Ghat span, or takes away the path that it's on.
fn work_elsewhere(team: Team) {
  each(
    team.build(4),
    act(team.foreman, :reopen, 1),
    act(team.foreman, :reopen, 12),
    team.issue(1.5),
    {
      act(team.salma, :finish, 11)
      act(team.nasrin, :pass, 11)
    },
  )
}

test "on every screen, a reason that's being written outlasts the work on other jobs" {
  set_time_limit(2m)
  play(() => {
    team = team_at_work()
    tab = team.nasrin.open_tab(each("/?path=11", "/work", "/jobs/10"))
    tab.click("Send back Ghat span")
    tab.type("What's wrong?", "It sags.")
    work_elsewhere(team)
    test_tabs.wait(15s)
    expect tab.value("What's wrong?") == "It sags." and tab.is_focused("What's wrong?")
    send_reason(tab)
    expect row_for(team.nasrin, 10).fault == "It sags." and tab.count(css("dialog")) == 0
  })
}

test "on every screen, the longest names fit a phone" {
  set_time_limit(2m)
  play(() => {
    team = new_team()
    team.add(:pole, "M".repeat(60), 2.0, none)
    team.add(:home, "W".repeat(60), 2.0, 1)
    for member in [team.foreman, team.rafiq] { rename(member, "R".repeat(100)) }
    team.complete(2)
    team.build(1)
    team.add(:home, "N".repeat(60), 2.0, 1)
    act(team.rafiq, :claim_job, 3)
    act(team.foreman, :help, 3)
    tab = team.foreman.open_tab("/")
    tab.resize(390, 800)
    screens =
      "/ /work /paths /paths?tab=ahead /jobs /jobs/1 /jobs/2 /jobs/3 /jobs/1/edit /jobs/new /people"
    var too_wide = List<Text>()
    for address in screens.words() {
      tab.visit(address)
      if tab.overflows_horizontally(css("html")) { too_wide.push(address) }
    }

    expect too_wide == []
  })
}
