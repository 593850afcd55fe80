// Add jobs on a slow connection, where the foreman starts on the next job during a save.
import test_tabs { BrowserTab }
import server/scenarios { wait }
import ./fixtures { Team, row_for, team_awaiting_orders }
import ./main { play }

with scenarios, test_tabs

// Returns the foreman's tab, just after a press of Add job that takes two seconds to arrive.
fn Team.start_adding(self, kind: Str, name: Str) -> BrowserTab {
  tab = @foreman.open_tab("/jobs/new?from=1")
  tab.click(kind)
  tab.type("Name", name)
  tab.type("Estimated hours", "3")
  tab.type("Note for the crew", "By the pond")
  tab.set_network(:late_request(2s))
  tab.click("Add job")
  tab
}

// The kind, the name, the feeder's number, the hours and the note.
fn form_in(tab: BrowserTab) -> List<Text> {
  kinds: List<Text> = ["Pole", "Cable span", "House wiring"]
  fields = ["Name", "Fed from", "Estimated hours", "Note for the crew"]
  kinds.filter(kind => tab.is_checked(kind)) + fields.map(field => tab.value(field))
}

test "a house whose name is typed while its pole is being saved is fed from that pole" {
  play(() => {
    team = team_awaiting_orders()
    tab = team.start_adding("Pole", "Lane pole")
    tab.type("Name", "Jamal")
    wait(3s)
    expect tab.is_visible("Added Lane pole as job 13.")
    expect form_in(tab) == ["House wiring", "Jamal", "13", "", ""]
    tab.type("Estimated hours", "2")
    tab.click("Add job")
    team.complete(14)
    expect row_for(team.foreman, 14).status is :cut_off
    tab.visit("/jobs/14")
    expect tab.is_visible("This home is wired, but cut off. It's waiting for Lane pole.")
  })
}

test "a name that's typed while a span is being saved is offered as a pole on that span" {
  play(() => {
    tab = team_awaiting_orders().start_adding("Cable span", "Lane span")
    tab.type("Name", "Lane pole")
    wait(3s)
    expect form_in(tab) == ["Pole", "Lane pole", "13", "", ""]
  })
}

test "a kind and a feeder that are chosen during a save are kept" {
  play(() => {
    tab = team_awaiting_orders().start_adding("Cable span", "Lane span")
    tab.type("Name", "Kamal")
    tab.click("House wiring")
    tab.type("Fed from", "Ghat span (no. 10)")
    wait(3s)
    expect form_in(tab) == ["House wiring", "Kamal", "10", "", ""]
  })
}
