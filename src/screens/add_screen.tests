// Add jobs.
import test_server { NetworkMode }
import test_tabs { BrowserTab, css }
import server/scenarios { wait }
import ../../share/plans { Kind }
import ../account { signed_in }
import ../fixtures { Team, row_for, team_awaiting_orders }
import ../jobs
import ../main { play }

with scenarios, test_tabs

test "the foreman lists a line without choosing each feeder" {
  play(() => {
    foreman = signed_in("foreman")
    tab = foreman.open_tab("/jobs")
    expect tab.is_visible("The foreman hasn't listed any jobs yet.")
    tab.click("Add jobs")
    tab.click("Cable span")
    for (name, hours) in [
      ("Road span", "4"), ("Road pole", "3"), ("আমেনা বেগম", "1.5"), ("Babul", ""),
    ] {
      tab.type("Name", name)
      if hours != "" { tab.type("Estimated hours", hours) }
      tab.click("Add job")
    }

    listed = foreman.send(Server.jobs.list()).rows
    expect listed.map(row => "{row.name}, {row.kind.name}, {row.hours}, from {row.feeder_name}")
      == [
        "Road span, span, 4.0, from Supply",
        "Road pole, pole, 3.0, from Road span",
        "আমেনা বেগম, home, 1.5, from Road pole",
        "Babul, home, 1.5, from Road pole",
      ]
  })
}

test "a wrong estimate is explained, and the job is then added once, whatever the network does" {
  play(() => {
    foreman = signed_in("foreman")
    tab = foreman.open_tab("/jobs/new")
    tab.type("Name", "Road pole")
    tab.type("Estimated hours", "0")
    tab.click("Add job")
    expect tab.is_visible("Enter from 0.1 to 999 hours.") and tab.value("Name") == "Road pole"
    tab.type("Estimated hours", "3")
    tab.set_network(each(:lost_request(1), :lost_reply(1)))
    tab.click("Add job")
    wait(45s)
    expect foreman.send(Server.jobs.list()).rows.size == 1 and tab.value("Name") == ""
  })
}

test "a name or a note that's too long is explained, and stays in its field" {
  play(() => {
    team = team_awaiting_orders()
    tab = team.foreman.open_tab("/jobs/new")
    tab.type("Name", "N".repeat(61))
    tab.type("Estimated hours", "3")
    tab.type("Note for the crew", "n".repeat(501))
    tab.click("Add job")
    expect tab.texts(css(".field-error"))
      == ["Enter a name of up to 60 characters.", "Keep the note to 500 characters."]
    expect tab.value("Name") == "N".repeat(61) and tab.value("Note for the crew") == "n".repeat(501)

    tab.type("Name", "N".repeat(60))
    tab.type("Note for the crew", "n".repeat(500))
    tab.click("Add job")
    added = row_for(team.foreman, 13)
    expect added.name == "N".repeat(60) and added.note == "n".repeat(500)
  })
}

// ## On a slow connection, where the foreman starts on the next job during a save

// Returns the foreman's tab, just after a press of Add job whose save hasn't ended.
fn Team.start_adding(
  self,
  kind: Str,
  name: Str,
  network: NetworkMode = :late_request(2s),
) -> BrowserTab {
  tab = @foreman.open_tab("/jobs/new?from=1")
  tab.click(kind)
  tab.type("Name", name)
  tab.type("Estimated hours", "3")
  tab.type("Note for the crew", "By the pond")
  tab.set_network(network)
  tab.click("Add job")
  tab
}

// The kind, the name, the feeder's number, the hours and the note.
fn form_in(tab: BrowserTab) -> List<Text> {
  kinds: List<Text> = ["Pole", "Cable span", "House wiring"]
  fields = ["Name", "Fed from", "Estimated hours", "Note for the crew"]
  kinds.filter(kind => tab.is_checked(kind)) + fields.map(field => tab.value(field))
}

test "a house whose name is typed while its pole is being saved is fed from that pole" {
  play(() => {
    team = team_awaiting_orders()
    tab = team.start_adding("Pole", "Lane pole")
    tab.type("Name", "Jamal")
    wait(3s)
    expect tab.is_visible("Added Lane pole as job 13.")
    expect form_in(tab) == ["House wiring", "Jamal", "13", "", ""]
    tab.type("Estimated hours", "2")
    tab.click("Add job")
    team.complete(14)
    expect row_for(team.foreman, 14).status is :cut_off
    tab.visit("/jobs/14")
    expect tab.is_visible("This home is wired, but cut off. It's waiting for Lane pole.")
  })
}

test "a name that's typed while a span is being saved is offered as a pole on that span" {
  play(() => {
    tab = team_awaiting_orders().start_adding("Cable span", "Lane span")
    tab.type("Name", "Lane pole")
    wait(3s)
    expect form_in(tab) == ["Pole", "Lane pole", "13", "", ""]
  })
}

test "a kind and a feeder that are chosen during a save are kept" {
  play(() => {
    tab = team_awaiting_orders().start_adding("Cable span", "Lane span")
    tab.type("Name", "Kamal")
    tab.click("House wiring")
    tab.type("Fed from", "Ghat span (no. 10)")
    wait(3s)
    expect form_in(tab) == ["House wiring", "Kamal", "10", "", ""]
  })
}

test "keys that follow the press begin the next name, and the save doesn't move the focus" {
  play(() => {
    tab = team_awaiting_orders().start_adding("Pole", "Lane pole")
    for key in ["J", "o"] { tab.press(key) }
    tab.type("Estimated hours", "1")
    wait(3s)
    tab.press("2")
    expect form_in(tab) == ["House wiring", "Jo", "13", "12", ""]
  })
}

test "a second press during a save adds nothing, and forgets nothing that was typed" {
  play(() => {
    team = team_awaiting_orders()
    tab = team.start_adding("Pole", "Lane pole")
    tab.type("Name", "Jamal")
    wait(1s)
    tab.click("Add job")
    wait(5s)
    expect form_in(tab) == ["House wiring", "Jamal", "13", "", ""]
    expect team.foreman.send(Server.jobs.list()).rows.size == 13
  })
}

test "what was typed during one save isn't kept after the next" {
  play(() => {
    tab = team_awaiting_orders().start_adding("Pole", "Lane pole")
    tab.type("Name", "Jamal")
    tab.type("Estimated hours", "2")
    wait(3s)
    tab.click("Add job")
    expect form_in(tab) == ["House wiring", "", "13", "2.0", ""]
  })
}

test "a save that fails says so, and its job is still in the form after a reload" {
  play(() => {
    tab = team_awaiting_orders().start_adding("Cable span", "Lane span", network: :offline)
    wait(1m)
    expect tab.has_text(css("body"), "The server can't be reached.")
    tab.set_network(:ok)
    tab.reload()
    expect form_in(tab) == ["Cable span", "Lane span", "1", "3", "By the pond"]
  })
}

// ## Whatever is entered

type Entry = kind(Kind) | name(Choice) | feeder(Choice) | hours(Choice) | note(Choice)
type Entries = List<Entry> where it.size <= 5

// What's entered can be just what was sent, which comparing the form with the job wouldn't notice.
table Choice | name_text: Str | feeder_label: Str    | feeder: Str | hours: Str | note: Str {
  as_sent    | "Lane"         | "Bazar pole (no. 1)" | "1"         | "3"        | "By the pond"
  other      | "Jamal"        | "Ghat span (no. 10)" | "10"        | "1."       | "Tin roof"
  blank      | ""             | "The supply"         | ""          | ""         | ""
}

// Makes an entry in the tab, and the same one in `expected`.
fn enter(tab: BrowserTab, entry: Entry, edit expected: List<Text>) {
  match entry {
    :kind(kind) => expected[0] = kind.label
    :name(choice) => expected[1] = choice.name_text
    :feeder(choice) => expected[2] = choice.feeder
    :hours(choice) => expected[3] = choice.hours
    :note(choice) => expected[4] = choice.note
  }

  match entry {
    :kind(kind) => tab.click(kind.label)
    :name(choice) => tab.type("Name", choice.name_text)
    :feeder(choice) => {
      // A browser says nothing when the option that's picked is the one that was showing.
      tab.type("Fed from", "School span (no. 5)")
      tab.type("Fed from", choice.feeder_label)
    }
    :hours(choice) => tab.type("Estimated hours", choice.hours)
    :note(choice) => tab.type("Note for the crew", choice.note)
  }
}

fn offered_after(saved: Kind) -> List<Text> {
  match saved {
    :pole => ["House wiring", "", "13", "", ""]
    :span => ["Pole", "", "13", "", ""]
    :home => ["House wiring", "", "1", "3.0", ""]
  }
}

type Trouble = late_request | late_reply | lost_request | lost_reply | offline

test "the form ends up as if whatever was entered during a save had been entered after it" (
  saved: Kind,
  entries: Entries,
  trouble: Trouble,
) {
  set_time_limit(2m)
  play(() => {
    team = team_awaiting_orders()
    tab = team.start_adding(saved.label, "Lane", network: match trouble {
      :late_request => :late_request(2s)
      :late_reply => :late_reply(2s)
      :lost_request => :lost_request(1)
      :lost_reply => :lost_reply(1)
      :offline => :offline
    })

    is_saved = trouble != :offline
    var expected = if is_saved { offered_after(saved) } else { form_in(tab) }
    for entry in entries { enter(tab, entry, edit expected) }
    wait(1m)
    expect form_in(tab) == expected
    expect team.foreman.send(Server.jobs.list()).rows.size == 12 + Int(is_saved)
  })
}
