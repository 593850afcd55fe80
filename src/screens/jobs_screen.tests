// The table of jobs.
import test_tabs { css }
import server/scenarios
import ../fixtures { team_at_work, team_awaiting_orders }
import ../main { play }

with scenarios, test_tabs

test "the table has each job's feeder, estimate, homes, status and worker" {
  play(() => {
    tab = team_at_work().salma.open_tab("/jobs")
    cells = tab.texts(css("tbody td"))
    var rows = List<Text>()
    for row in cells.chunks(8) { rows.push(row.join("|")) }
    expect rows == [
      "Bazar pole|1|Pole|Supply|3 h|8|Connected|rafiq",
      "Amena|2|House wiring|Bazar pole|2 h|1|Ready|rafiq",
      "Babul|3|House wiring|Bazar pole|2.5 h|1|Open|",
      "School span|4|Cable span|Bazar pole|4 h|4|Open|",
      "School pole|5|Pole|School span|3 h|4|Passed|rafiq",
      "Chandni|6|House wiring|School pole|2 h|1|Cut off|rafiq",
      "Dulal|7|House wiring|School pole|2 h|1|Cut off|rafiq",
      "Eshita|8|House wiring|School pole|2 h|1|Cut off|rafiq",
      "Faruk|9|House wiring|School pole|3 h|1|Open|",
      "Ghat span|10|Cable span|Bazar pole|5 h|1|To inspect|rafiq",
      "Ghat pole|11|Pole|Ghat span|1.5 h|1|Claimed|salma",
      "Gita|12|House wiring|Ghat pole|2 h|1|Cut off|rafiq",
      "Habib|13|House wiring|Bazar pole|2 h|1|To inspect|rafiq",
    ]
    expect not tab.is_visible("Add jobs")
    tab.visit("/jobs/new")
    expect tab.is_visible("Only the foreman can change the list of jobs.")
  })
}

test "a search finds the jobs that have the name, and those that they feed directly" {
  play(() => {
    tab = team_awaiting_orders().salma.open_tab("/jobs")
    tab.type(css("input[type=search]"), "Ghat")
    test_tabs.wait(1s)
    expect tab.texts(css("tbody a")) == ["Ghat span", "Gita", "Clinic"]
  })
}
