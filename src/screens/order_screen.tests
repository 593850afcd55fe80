// The work order, as its screen shows it.
import test_tabs { css }
import server/scenarios { becomes_true, wait }
import ../../share/plans { Plan }
import ../fixtures { act, rename, team_awaiting_orders }
import ../main { play }
import ../orders
import ../people { invited }

with scenarios, test_tabs

test "everyone who has been let in sees the order, and only the foreman can end it" {
  play(() => {
    team = team_awaiting_orders()
    expect team.salma.open_tab("/order").is_visible("There's no work order at the moment.")
    team.issue(8.0)
    wait(48h)
    rename(team.foreman, "Karim")
    for member in [team.salma, team.nasrin] {
      tab = member.open_tab("/")
      tab.click("Order")
      expect tab.texts(css(".issued hgroup p"))[0]
        .starts_with("Issued by Foreman (now Karim) on Mar 1, 2027")
      expect tab.is_visible("0 of 5 ready")
        and tab.is_visible("6 jobs and 8 h left, of the 8 h given")
      expect tab.texts(css(".homes a")) == ["Habib", "Chandni", "Dulal", "Eshita", "Faruk"]
      expect tab.texts(css(".to-build .job-number"))
        == ["No. 5", "No. 6", "No. 7", "No. 8", "No. 9"]
      expect tab.texts(css(".to-build .number")) == ["4 h", "1 h", "1 h", "1 h", "1 h"]
      expect tab.texts(css(".to-inspect a")) == ["Habib"]
      expect tab.count(css("main button, main input, .order-progress .badge")) == 0
    }

    outside = invited("mal", :waiting).0.open_tab("/order")
    expect outside.is_visible("The foreman hasn't let you in yet.")
    expect not outside.received_text().contains("Habib")

    office = team.foreman.open_tab("/order")
    office.click("End the order")
    office.click("End it")
    expect office.is_visible("There's no work order at the moment.")
  })
}

test "the screen follows the order until it's done, and past its hours" {
  play(() => {
    team = team_awaiting_orders()
    team.issue(3.0)
    tab = team.salma.open_tab("/order")
    act(team.nasrin, :pass, 4)
    team.complete(2)
    expect becomes_true(15s, () => tab.is_visible("2 of 2 ready"))
    expect tab.is_visible("Done") and tab.is_visible("0 jobs and 0 h left, of the 3 h given")

    act(team.nasrin, :reopen, 1)
    team.replan(1, plan => Plan { ..plan, hours: 3.5 })
    expect becomes_true(15s, () => tab.is_visible("1 job and 3.5 h left, of the 3 h given"))
    expect tab.is_visible("0 of 2 ready")
      and tab.texts(css(".order-progress .badge")) == ["Over its hours"]
    expect tab.texts(css(".homes .badge")) == ["Cut off", "Cut off"]
  })
}

test "End is stopped if the order is replaced while the foreman is being asked" {
  play(() => {
    team = team_awaiting_orders()
    team.issue(8.0)
    tab = team.foreman.open_tab("/order")
    tab.click("End the order")
    team.issue(6.0)
    wait(each(0s, 15s))
    tab.click("End it")
    expect tab.is_visible("0 of 3 ready")
    expect team.salma.send(Server.orders.current()).order is not none
  })
}
