// My work.
import test_tabs { BrowserTab, css }
import server/scenarios { kill, start }
import ../agenda
import ../fixtures { new_team, team_at_work, team_awaiting_orders }
import ../main { play }

with scenarios, test_tabs

test "the crew are offered open jobs in the ranking's order, and see only their own in hand" {
  play(() => {
    team = team_at_work()
    team.add(:pole, "Spare pole", 1.0, 1)
    tab = team.salma.open_tab("/work")
    expect tab.texts(css(".in-hand a")) == ["Ghat pole"]
    expect tab.texts(css(".suggested a")) == ["School span", "Faruk", "Babul", "Spare pole"]
    expect tab.texts(css(".remark")) == [
      "On the path ranked no. 2",
      "On the path ranked no. 4",
      "On the path ranked no. 5",
      "Leads to no home yet",
    ]

    tab.click("Claim School span")
    tab.click("Finish Ghat pole")
    expect tab.texts(css(".in-hand a")) == ["School span"]
    expect tab.texts(css(".with-inspector a")) == ["Ghat pole"]
  })
}

test "the inspector is shown first what would make the most homes ready" {
  play(() => {
    team = team_at_work()
    for id in [4, 9] { team.build(id) }
    tab = team.nasrin.open_tab("/work")
    expect tab.texts(css(".queue a")) == ["School span", "Habib", "Ghat span", "Faruk"]
    expect tab.texts(css(".remark"))
      == ["Passing it makes 3 homes ready", "Passing it makes 1 home ready"]
    tab.click("Pass School span")
    expect tab.texts(css(".queue a")) == ["Habib", "Faruk", "Ghat span"]
  })
}

fn labelled(tab: BrowserTab) -> Text { tab.texts(css("li:has(.in-order) .job-link")).join(", ") }

test "the work order's jobs come first for the crew and the inspector, and are labelled" {
  play(() => {
    team = team_awaiting_orders()
    team.issue(8.0)
    kill()
    start([])
    tab = team.salma.open_tab("/work")
    expect tab.texts(css(".suggested a"))
      == ["School span", "Chandni", "Dulal", "Eshita", "Faruk", "Amena", "Babul", "Ghat span"]
    expect labelled(tab) == "School span, Chandni, Dulal, Eshita, Faruk"

    for name in ["Amena", "School span"] {
      tab.click("Claim {name}")
      tab.click("Finish {name}")
    }

    queue = team.nasrin.open_tab("/work")
    expect queue.texts(css(".queue a")) == ["Habib", "School span", "Amena"]
    expect labelled(queue) == "Habib, School span"
    queue.click("Pass Amena")
    expect team.ready_homes() == ["Amena"]
  })
}

test "a long order fills all eight places in the drawing's order, and ending it puts back the list" {
  play(() => {
    team = team_awaiting_orders()
    before = team.salma.send(Server.agenda.mine())
    team.issue(99.0)
    expect team.salma.send(Server.agenda.mine()) is :wiring(wiring)
      and wiring.suggested.map(it => it.row.id) == [2, 3, 5, 6, 7, 8, 9, 10]
    team.foreman.send(team.ending())
    expect team.salma.send(Server.agenda.mine()) == before
  })
}

test "empty lists say so" {
  play(() => {
    team = new_team()
    expect team.rafiq.open_tab("/work").is_visible("There's nothing to claim.")
    expect team.nasrin.open_tab("/work").is_visible("Nothing is waiting for inspection.")
  })
}
