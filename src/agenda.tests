import test_tabs { css }
import server/scenarios
import ./fixtures { new_team, team_at_work }
import ./main { play }

with scenarios, test_tabs

test "the crew are offered open jobs in the ranking's order, and see only their own in hand" {
  play(() => {
    team = team_at_work()
    team.add(:pole, "Spare pole", 1.0, 1)
    tab = team.salma.open_tab("/work")
    expect tab.texts(css(".in-hand a")) == ["Ghat pole"]
    expect tab.texts(css(".suggested a")) == ["School span", "Faruk", "Babul", "Spare pole"]
    expect tab.texts(css(".remark")) == [
      "On the path ranked no. 2",
      "On the path ranked no. 4",
      "On the path ranked no. 5",
      "Leads to no home yet",
    ]

    tab.click("Claim School span")
    tab.click("Finish Ghat pole")
    expect tab.texts(css(".in-hand a")) == ["School span"]
    expect tab.texts(css(".with-inspector a")) == ["Ghat pole"]
  })
}

test "the inspector is shown first what would make the most homes ready" {
  play(() => {
    team = team_at_work()
    for id in [4, 9] { team.build(id) }
    tab = team.nasrin.open_tab("/work")
    expect tab.texts(css(".queue a")) == ["School span", "Habib", "Ghat span", "Faruk"]
    expect tab.texts(css(".remark"))
      == ["Passing it makes 3 homes ready", "Passing it makes 1 home ready"]
    tab.click("Pass School span")
    expect tab.texts(css(".queue a")) == ["Habib", "Faruk", "Ghat span"]
  })
}

test "the village's history goes back a page at a time, and skips nothing" {
  play(() => {
    team = new_team()
    for number in 1..=12 { team.add(:pole, "P{number}", 1.0, none) }
    tab = team.rafiq.open_tab("/work")
    expect tab.texts(css(".events a")).join(" ") == "P12 P11 P10 P9 P8 P7 P6 P5 P4 P3"
    tab.click("Older")
    expect tab.texts(css(".events a")) == ["P2", "P1"] and not tab.is_visible("Older")
  })
}

test "empty lists say so" {
  play(() => {
    team = new_team()
    expect team.rafiq.open_tab("/work").is_visible("There's nothing to claim.")
    expect team.nasrin.open_tab("/work").is_visible("Nothing is waiting for inspection.")
  })
}
