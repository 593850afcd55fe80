// The board, with its drawing and its recommendation.
import test_tabs { css }
import server/scenarios { becomes_true }
import ../../share/plans { Plan }
import ../fixtures {
  act, first_houses, new_team, row_for, send_reason, team_at_work, team_awaiting_orders,
  team_with_sixty_houses,
}
import ../main { play }

with scenarios, test_tabs

test "the figures and the drawing show the village, and follow other people's work" {
  play(() => {
    team = team_at_work()
    tab = team.salma.open_tab("/")
    expect tab.texts(css(".stats dt + dd")) == ["1", "4", "2", "11 h"]
    expect tab.is_visible("of 8 homes") and tab.is_visible("in 4 jobs")
    expect tab.count(css(".sheet .job")) == 13 and tab.count(css(".sheet .cut-mark")) == 4
    expect tab.texts(css(".job.is-ready")) == ["Amena"]
    expect tab.texts(css(".job.is-cut_off")) == ["Chandni", "Dulal", "Eshita", "Gita"]

    // The supply reaches the Bazar pole, and the five jobs that it feeds.
    expect tab.count(css(".tap.fed")) == 6

    team.complete(4)
    act(team.foreman, :reopen, 7)
    expect becomes_true(15s, () => tab.texts(css(".job.is-redo")) == ["Dulal"])
    expect tab.texts(css(".job.is-ready")) == ["Amena", "Chandni", "Eshita"]
    expect tab.texts(css(".stats dt + dd")) == ["3", "1", "2", "9 h"]
  })
}

test "each line in the drawing starts where its feeder ends" {
  play(() => {
    tab = team_at_work().salma.open_tab("/")
    wires = ["connected", "open", "passed", "finished", "claimed"].map(
      status => tab.attribute(css(".job.is-{status} .wire"), "d") else ""
    )

    // These are the Bazar pole, the School span and pole, and on a second lane the Ghat span and
    // pole.
    expect wires
      == ["M48 70 H178", "M178 70 H374", "M374 70 H400", "M178 292 H308", "M308 292 H334"]
  })
}

test "the drawing shortens long names, but not in a link's label" {
  play(() => {
    team = team_awaiting_orders()
    team.replan(2, plan => Plan { ..plan, name: "Abdurrahman Chowdhury" })
    team.replan(5, plan => Plan { ..plan, name: "Primary school road span" })
    tab = team.salma.open_tab("/")
    (house, span) = (`.job[href="/jobs/2"]`, `.job[href="/jobs/5"]`)
    expect tab.texts(css("{house} text")) == ["Abdurrah…", "Chowdhury"]
    lines = tab.bounding_boxes(css("{house} text"))
    expect lines[0].y < lines[1].y
    expect tab.texts(css("{span} text")) == ["Primary school ro…"]
    expect tab.attribute(css(house), "aria-label") == "Abdurrahman Chowdhury: Open"
  })
}

test "the board ranks the paths, and marks the jobs and homes of the one that's picked" {
  play(() => {
    team = team_at_work()
    tab = team.salma.open_tab("/")
    expect tab.texts(css(".best-paths strong"))
      == ["Habib", "School span", "Ghat span → Ghat pole", "School span → Faruk", "Babul"]
    expect tab.texts(css(".best-paths .number")) == ["Inspect", "0.75", "0.67", "0.57", "0.40"]
    expect tab.texts(css(".recommendation h2")) == ["1 home, once inspected"]
    expect tab.texts(css(".eyebrow"))[0].lower_ascii() == "light these next"
    expect tab.texts(css(".marked .job")) == ["Habib"]

    tab.click("Mark School span → Faruk")
    expect tab.texts(css(".recommendation h2")) == ["4 homes for 7 h"]
    expect tab.texts(css(".eyebrow"))[0].lower_ascii() == "ranked no. 4"
    expect tab.texts(css(".gained")) == ["Chandni, Dulal, Eshita, Faruk"]
    expect tab.texts(css(".recommendation a")) == ["School span", "Faruk"]
    expect tab.texts(css(".marked .job")) == ["School span", "Chandni", "Dulal", "Eshita", "Faruk"]

    // Once that path is done, the board goes back to the best one.
    for id in [4, 9] { team.complete(id) }
    expect becomes_true(15s, () => tab.texts(css(".marked .job")) == ["Habib"])
  })
}

test "Best paths lists only the first five" {
  play(() => {
    tab = team_with_sixty_houses().salma.open_tab("/")
    expect tab.texts(css(".best-paths strong")) == first_houses(5)
  })
}

test "an inspector can go on writing a reason when another path becomes the best" {
  play(() => {
    team = team_at_work()
    tab = team.nasrin.open_tab("/")
    tab.click("Send back Habib")
    tab.type("What's wrong?", "It has no earth.")
    team.build(4)
    expect becomes_true(15s, () => tab.texts(css(".gained")) == ["Chandni, Dulal, Eshita"])
    send_reason(tab)
    expect row_for(team.nasrin, 13).fault == "It has no earth."
    expect tab.texts(css(".recommendation a")) == ["School span"]
  })
}

test "a village that's all lit has nothing to recommend" {
  play(() => {
    team = new_team()
    team.add(:home, "Amena", 2.0, none)
    team.complete(1)
    tab = team.rafiq.open_tab("/")
    expect tab.is_visible("Every home on the list is ready.") and tab.count(css("aside")) == 0
  })
}

test "the board shows the order above the recommendation, and marks it in place of the path" {
  play(() => {
    team = team_awaiting_orders()
    team.issue(8.0)
    act(team.nasrin, :pass, 4)
    tab = team.salma.open_tab("/")
    expect tab.texts(css("aside h2")) == ["Work order", "1 home for 3 h", "Best paths"]
    expect tab.is_visible("1 of 5 ready")
      and tab.is_visible("5 jobs and 8 h left, of the 8 h given")
    expect tab.texts(css(".marked .job")) == ["Amena"]

    tab.click("Mark in the drawing")
    expect tab.texts(css(".marked .job"))
      == ["Habib", "School span", "Chandni", "Dulal", "Eshita", "Faruk"]
    expect tab.texts(css("[aria-pressed=true]")) == ["Mark in the drawing"]
    expect tab.texts(css(".legend .marked")) == ["Work order"]
    tab.click("Mark Babul")
    expect tab.texts(css(".marked .job")) == ["Babul"]

    tab.click("Mark in the drawing")
    team.foreman.send(team.ending())
    expect becomes_true(15s, () => tab.texts(css(".marked .job")) == ["Babul"])
    expect tab.count(css(".order-card")) == 0
  })
}

test "an order that's done stays on a board that has nothing to recommend" {
  play(() => {
    team = new_team()
    team.add(:home, "Amena", 2.0, none)
    team.issue(2.0)
    team.complete(1)
    tab = team.rafiq.open_tab("/")
    expect tab.texts(css("aside h2")) == ["Work order"]
    expect tab.is_visible("1 of 1 ready") and tab.is_visible("Done")
  })
}

test "an empty board asks only the foreman for the first job" {
  play(() => {
    team = new_team()
    expect team.foreman.open_tab("/").is_visible("Add the first job")
    tab = team.rafiq.open_tab("/")
    expect tab.is_visible("No jobs yet") and not tab.is_visible("Add the first job")
  })
}

test "a real browser draws each house, zooms in, and opens one that's clicked" {
  set_time_limit(2m)
  play(() => {
    tab = team_at_work().salma.open_tab("/")
    houses = tab.bounding_boxes(css(".job .walls"))
    expect houses.size == 8 and houses.all(house => house.width > 15.0)
    expect houses[1].y == houses[0].y and not houses[1].overlaps(houses[0])
    tab.click("Zoom to the path")
    expect becomes_true(
      5s,
      () => tab.bounding_boxes(css(".job .walls"))[0].width > houses[0].width * 1.5,
    )
    tab.click(css(".job.is-ready .door"))
    expect tab.address() == "/jobs/2"
  })
}
