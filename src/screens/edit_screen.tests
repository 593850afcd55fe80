// Editing a job, and removing it.
import test_tabs { css }
import server/scenarios
import ../fixtures { act, new_team, row_for, team_at_work }
import ../main { play }
import ../planning { foreman_with_line }

with scenarios, test_tabs

test "the foreman puts a new pole into the middle of a line" {
  play(() => {
    tab = foreman_with_line().open_tab("/jobs/2")
    tab.click("Add a job from here")
    tab.type("Name", "Lane pole")
    tab.type("Estimated hours", "3")
    tab.click("Add job")
    tab.visit("/jobs/3")
    tab.click("Edit")
    tab.type("Fed from", "Lane pole (no. 4)")
    tab.click("Save")
    expect tab.texts(css(".route a")) == ["Bazar pole", "Bazar span", "Lane pole", "Amena"]
    tab.visit("/jobs/2/edit")
    expect tab.texts(css("option")) == ["The supply", "Bazar pole (no. 1)"]
    expect not tab.is_visible("Remove this job")
  })
}

test "the foreman removes a job, after being asked" {
  play(() => {
    tab = foreman_with_line().open_tab("/jobs/3/edit")
    tab.click("Remove this job")
    tab.click("Remove")
    expect tab.texts(css("tbody a")) == ["Bazar pole", "Bazar span"]
  })
}

test "a passed job's name can be corrected, and it stays ready" {
  play(() => {
    team = team_at_work()
    tab = team.foreman.open_tab("/jobs/2/edit")
    expect tab.is_disabled("Fed from")
    tab.type("Name", "Amena Begum")
    tab.click("Save")
    expect team.ready_homes() == ["Amena Begum"]
    expect not team.rafiq.open_tab("/jobs/2").is_visible("Edit")
  })
}

test "an edit can still be saved if the job is finished while the foreman is moving it" {
  play(() => {
    team = team_at_work()
    tab = team.foreman.open_tab("/jobs/11/edit")
    tab.type("Fed from", "Bazar pole (no. 1)")
    tab.type("Note for the crew", "Mind the pond.")
    act(team.salma, :finish, 11)
    test_tabs.wait(15s)
    tab.click("Save")
    row = row_for(team.foreman, 11)
    expect (row.note, row.feeder_name) == ("Mind the pond.", "Ghat span")
  })
}

test "whatever has been typed, and however far the work has got, Save saves what the form shows" {
  play(() => {
    team = new_team()
    team.add(:pole, "Bazar pole", 3.0, none)
    team.add(:home, "Amena", 2.0, none)
    tab = team.foreman.open_tab("/jobs/2/edit")
    (new_kind, new_feeder) = (each(false, true), each(false, true))
    if new_kind { tab.click("Pole") }
    if new_feeder { tab.type("Fed from", "Bazar pole (no. 1)") }
    tab.type("Name", "Amena Begum")
    each(act(team.rafiq, :claim_job, 2), team.build(2), team.complete(2))
    test_tabs.wait(15s)

    is_open_to_change = row_for(team.foreman, 2).status is :claimed
    (is_pole, is_moved) = (new_kind and is_open_to_change, new_feeder and is_open_to_change)
    expect tab.is_checked("Pole") == is_pole and (tab.value("Fed from") == "1") == is_moved
    tab.click("Save")
    row = row_for(team.foreman, 2)
    expect (row.name, row.kind is :pole, row.feeder == 1) == ("Amena Begum", is_pole, is_moved)
  })
}
