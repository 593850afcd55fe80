import test_tabs { css }
import server/scenarios
import ./fixtures { act, new_team, rename, team_awaiting_orders }
import ./job { Step }
import ./main { play }

with scenarios, test_tabs

test "nobody can put their own steps down to someone else by changing their name" {
  play(() => {
    team = new_team()
    team.add(:home, "Amena", 2.0, none)
    act(team.rafiq, :claim_job, 1)
    rename(team.rafiq, "salma")
    tab = team.foreman.open_tab(each("/jobs/1", "/work"))
    expect tab.texts(css(".events p")) == ["rafiq (now salma) claimed Amena", "Foreman added Amena"]

    act(team.rafiq, :hand_back, 1)
    rename(team.rafiq, "rafiq")
    tab.reload()
    expect tab.texts(css(".events p"))
      == ["salma (now rafiq) handed back Amena", "rafiq claimed Amena", "Foreman added Amena"]
  })
}

test "a line from before names were saved shows its maker's name now" {
  event = Event { job_id: 1, job_name: "Amena", what: :claimed, by: "m1", at: Moment.epoch() }
  row = row_for(1, event, "rafiq")
  expect row.person == "rafiq" and row.new_name is none
}

test "a job's long history comes a page at a time, and skips nothing" {
  play(() => {
    team = new_team()
    for name in ["Amena", "Babul"] { team.add(:home, name, 2.0, none) }
    for step in [Step.claim_job, :hand_back].repeat(7) {
      act(team.rafiq, step, 2)
      act(team.salma, step, 1)
    }

    tab = team.foreman.open_tab("/jobs/2")
    round: List<Text> = ["rafiq handed back Babul", "rafiq claimed Babul"]
    expect tab.texts(css(".events p")) == round.repeat(5)
    tab.click("Older")
    expect tab.texts(css(".events p")) == round.repeat(2) + ["Foreman added Babul"]
    expect not tab.is_visible("Older")
    tab.click("Newest")
    expect tab.count(css(".events p")) == 10
  })
}

test "the village's history goes back a page at a time, and skips nothing" {
  play(() => {
    team = new_team()
    for number in 1..=12 { team.add(:pole, "P{number}", 1.0, none) }
    tab = team.rafiq.open_tab("/work")
    expect tab.texts(css(".events a")).join(" ") == "P12 P11 P10 P9 P8 P7 P6 P5 P4 P3"
    tab.click("Older")
    expect tab.texts(css(".events a")) == ["P2", "P1"] and not tab.is_visible("Older")
  })
}

test "a job's removal stays in the history, and its link says that the job has gone" {
  play(() => {
    team = team_awaiting_orders()
    team.remove(12)
    tab = team.foreman.open_tab("/work")
    expect tab.texts(css(".events p"))[0] == "Foreman removed Clinic"
    tab.click(css(".events li:first-child a"))
    expect tab.is_visible("That job isn't on the list. It may have been removed.")
  })
}
