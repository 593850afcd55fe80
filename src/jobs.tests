import test_tabs { css }
import server/scenarios
import ./account { signed_in }
import ./fixtures { team_at_work }
import ./main { play }

with scenarios, test_tabs

test "the table has each job's feeder, estimate, homes, status and worker" {
  play(() => {
    tab = team_at_work().salma.open_tab("/jobs")
    cells = tab.texts(css("tbody td"))
    var rows = List<Text>()
    for row in cells.chunks(8) { rows.push(row.join("|")) }
    expect rows == [
      "Bazar pole|1|Pole|Supply|3 h|8|Connected|rafiq",
      "Amena|2|House wiring|Bazar pole|2 h|1|Ready|rafiq",
      "Babul|3|House wiring|Bazar pole|2.5 h|1|Open|",
      "School span|4|Cable span|Bazar pole|4 h|4|Open|",
      "School pole|5|Pole|School span|3 h|4|Passed|rafiq",
      "Chandni|6|House wiring|School pole|2 h|1|Cut off|rafiq",
      "Dulal|7|House wiring|School pole|2 h|1|Cut off|rafiq",
      "Eshita|8|House wiring|School pole|2 h|1|Cut off|rafiq",
      "Faruk|9|House wiring|School pole|3 h|1|Open|",
      "Ghat span|10|Cable span|Bazar pole|5 h|1|To inspect|rafiq",
      "Ghat pole|11|Pole|Ghat span|1.5 h|1|Claimed|salma",
      "Gita|12|House wiring|Ghat pole|2 h|1|Cut off|rafiq",
      "Habib|13|House wiring|Bazar pole|2 h|1|To inspect|rafiq",
    ]
    expect not tab.is_visible("Add jobs")
    tab.visit("/jobs/new")
    expect tab.is_visible("Only the foreman can change the list of jobs.")
  })
}

test "the foreman lists a line without choosing each feeder" {
  play(() => {
    foreman = signed_in("foreman")
    tab = foreman.open_tab("/jobs")
    expect tab.is_visible("The foreman hasn't listed any jobs yet.")
    tab.click("Add jobs")
    tab.click("Cable span")
    for (name, hours) in [
      ("Road span", "4"), ("Road pole", "3"), ("আমেনা বেগম", "1.5"), ("Babul", ""),
    ] {
      tab.type("Name", name)
      if hours != "" { tab.type("Estimated hours", hours) }
      tab.click("Add job")
    }

    listed = foreman.send(Server.jobs.list()).rows
    expect listed.map(row => "{row.name}, {row.kind.name}, {row.hours}, from {row.feeder_name}")
      == [
        "Road span, span, 4.0, from Supply",
        "Road pole, pole, 3.0, from Road span",
        "আমেনা বেগম, home, 1.5, from Road pole",
        "Babul, home, 1.5, from Road pole",
      ]
  })
}

test "a wrong estimate is explained, and the job is then added once, whatever the network does" {
  play(() => {
    foreman = signed_in("foreman")
    tab = foreman.open_tab("/jobs/new")
    tab.type("Name", "Road pole")
    tab.type("Estimated hours", "0")
    tab.click("Add job")
    expect tab.is_visible("Enter from 0.1 to 999 hours.") and tab.value("Name") == "Road pole"
    tab.type("Estimated hours", "3")
    tab.set_network(each(:lost_request(1), :lost_reply(1)))
    tab.click("Add job")
    test_tabs.wait(45s)
    expect foreman.send(Server.jobs.list()).rows.size == 1 and tab.value("Name") == ""
  })
}
