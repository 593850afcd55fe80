import test_tabs { BrowserTab, css }
import server/scenarios { becomes_true, kill, start }
import ../share/order_terms { CrewHours }
import ../share/plans { Plan }
import ./fixtures { Lag, Team, act, is_stopped, new_team, race, rename, team_awaiting_orders }
import ./activity
import ./main { play }
import ./people { invited }

with scenarios

fn names(rows: [JobRow]) -> Text { rows.map(row => row.name).join(" ") }
fn numbers(rows: [JobRow]) -> List<JobId> { rows.map(row => row.id) }

fn drafted(
  team: Team,
  hours: CrewHours,
  promised: List<JobId> = [],
  left_out: List<JobId> = [],
) -> Text {
  match team.foreman.send(Server.orders.draft(OrderTerms { hours, promised, left_out })) {
    :drafted(it) => "{names(it.listing.homes)}: {it.offer.used} used, {it.spare} spare"
    :clash(home, job) => "{home.name} needs {job.name}"
    :needs_hours(needed) => "{needed} needed"
    :no_home_fits => "no home fits"
  }
}

test "a draft has as many homes as the hours allow" {
  play(() => {
    team = team_awaiting_orders()
    expect drafted(team, 8.0) == "Habib Chandni Dulal Eshita Faruk: 8.0 used, 0.0 spare"
    expect drafted(team, 7.9) == "Habib Chandni Dulal Eshita: 7.0 used, 0.9 spare"
    expect drafted(team, 9_999.0)
      == "Amena Babul Habib Chandni Dulal Eshita Faruk Gita Clinic: 23.0 used, 9976.0 spare"

    expect team.foreman.send(Server.orders.draft(OrderTerms { hours: 8.0 })) is :drafted(it)
      and numbers(it.listing.to_build) == [5, 6, 7, 8, 9]
      and numbers(it.listing.to_inspect) == [4]
  })
}

test "the server takes hours from 0.1 to 9,999, in tenths" {
  play(() => {
    foreman = new_team().foreman
    statuses = ["0.1", "9999", "0", "0.25", "10000", "-1"].map(hours => {
      foreman.post("/_calls/orders/draft", `{"terms":{"hours":` + hours + "}}").status()
    })

    expect statuses == [200, 200, 400, 400, 400, 400]
  })
}

test "a tie goes to fewer hours, and then to the first home in the drawing" {
  play(() => {
    team = team_awaiting_orders()
    expect drafted(team, 6.0) == "Amena Babul Habib: 6.0 used, 0.0 spare"
    team.replan(2, plan => Plan { ..plan, hours: 3.5 })
    expect drafted(team, 6.5) == "Habib Chandni Dulal: 6.0 used, 0.5 spare"
  })
}

test "a tie goes by the drawing, and not by the jobs' numbers" {
  play(() => {
    team = new_team()
    team.add(:pole, "Pole", 1.0, none)
    team.add(:home, "Amena", 2.0, none)
    team.add(:home, "Babul", 1.0, 1)
    expect drafted(team, 2.0) == "Babul: 2.0 used, 0.0 spare"
  })
}

test "a home that only waits for the inspector costs nothing, and one that's ready isn't drafted" {
  play(() => {
    team = team_awaiting_orders()
    for promised in [List<JobId>(), [4]] {
      expect drafted(team, 0.1, promised: promised) == "Habib: 0.0 used, 0.1 spare"
    }

    act(team.nasrin, :pass, 4)
    for promised in [List<JobId>(), [4]] {
      expect drafted(team, 2.9, promised: promised) == "no home fits"
    }
  })
}

test "a draft keeps to the promises and the jobs left out, or says why it can't" {
  play(() => {
    team = team_awaiting_orders()
    expect drafted(team, 12.0, promised: [12]) == "Amena Habib Gita Clinic: 12.0 used, 0.0 spare"
    expect drafted(team, 8.0, promised: [12]) == "9.0 needed"
    expect drafted(team, 11.0, left_out: [5, 1]) == "Amena Babul Habib Gita: 11.0 used, 0.0 spare"
    for hours in [CrewHours(0.1), 99.0] {
      expect drafted(team, hours, promised: [12], left_out: [10]) == "Clinic needs Ghat span"
    }

    // Habib has no hours left, but hasn't passed.
    expect drafted(team, 0.1, left_out: [4]) == "no home fits"
    expect drafted(team, 9.0, promised: [12, 4], left_out: [10, 4]) == "Habib needs Habib"
  })
}

test "a promise counts once, and only for a house that's on the list" {
  play(() => {
    team = team_awaiting_orders()
    expect drafted(team, 8.0, promised: [12, 12]) == "9.0 needed"
    team.remove(12)
    expect drafted(team, 8.0, promised: [12, 10], left_out: [12, 10]) == drafted(team, 8.0)
  })
}

// The order, as one of the crew is sent it.
fn standing(team: Team) -> Text {
  it = team.salma.send(Server.orders.current()).order?.progress else return "no order"
  left = if it.is_done { "done" } else { "jobs {it.jobs.map(id => "{id}").join(" ")}" }
  "{it.ready} of {it.homes.size} ready, {left}, {it.hours_left} left of {it.hours_given}"
}

test "an order lasts through a restart, and counts only its own homes" {
  play(() => {
    team = team_awaiting_orders()
    team.issue(8.0)
    kill()
    start([])
    expect standing(team) == "0 of 5 ready, jobs 4 5 6 7 8 9, 8.0 left of 8.0"
    for id in [2, 5] { team.build(id) }
    act(team.nasrin, :pass, 2)
    expect standing(team) == "0 of 5 ready, jobs 4 5 6 7 8 9, 4.0 left of 8.0"

    // Chandni is wired, but cut off until the School span passes.
    team.complete(6)
    act(team.nasrin, :pass, 4)
    expect standing(team) == "1 of 5 ready, jobs 5 7 8 9, 3.0 left of 8.0"
  })
}

test "a job that's reopened on the way to its homes joins an order that was done" {
  play(() => {
    team = team_awaiting_orders()
    team.issue(8.0)
    act(team.nasrin, :pass, 4)
    for id in 5..=9 { team.complete(id) }
    expect standing(team) == "5 of 5 ready, done, 0.0 left of 8.0"
    act(team.nasrin, :reopen, 1)
    expect standing(team) == "0 of 5 ready, jobs 1, 3.0 left of 8.0"
    team.complete(1)
    expect standing(team) == "5 of 5 ready, done, 0.0 left of 8.0"
  })
}

test "an order follows removals, moves and edits" {
  play(() => {
    team = team_awaiting_orders()
    team.issue(8.0)
    team.remove(9)
    team.replan(8, plan => Plan { ..plan, feeder: 10 })
    expect standing(team) == "0 of 4 ready, jobs 4 5 6 7 10 8, 12.0 left of 8.0"
    expect team.salma.send(Server.orders.current()).order?.progress.homes == [4, 6, 7, 8]

    team.replan(8, plan => Plan { ..plan, kind: :pole })
    expect standing(team) == "0 of 3 ready, jobs 4 5 6 7, 6.0 left of 8.0"
    team.replan(8, plan => Plan { ..plan, kind: :home, hours: 2.5 })
    expect standing(team) == "0 of 4 ready, jobs 4 5 6 7 10 8, 13.5 left of 8.0"
  })
}

test "an order whose homes have all gone is done" {
  play(() => {
    team = new_team()
    team.add(:home, "Amena", 2.0, none)
    team.issue(3.0)
    team.remove(1)
    expect standing(team) == "0 of 0 ready, done, 0.0 left of 3.0"
  })
}

test "a draft isn't issued once its homes or its hours have changed, or it has gone" {
  play(() => {
    team = team_awaiting_orders()
    (for_8, for_7, for_habib) = (team.issuing(8.0), team.issuing(7.9), team.issuing(0.1))
    team.replan(6, plan => Plan { ..plan, hours: 0.5 })
    expect team.foreman.send(for_8) fails e and e.message.contains("draft has changed")
    team.replan(6, plan => Plan { ..plan, hours: 1.0 })
    act(team.nasrin, :send_back, 4)
    for call in [for_8, for_7, for_habib] {
      expect team.foreman.send(call) fails e and e.message.contains("draft has changed")
    }

    expect drafted(team, 8.0) == "Chandni Dulal Eshita Faruk: 8.0 used, 0.0 spare"
    expect standing(team) == "no order"
  })
}

test "a draft is still issued after changes that leave its homes and hours alone" {
  play(() => {
    team = team_awaiting_orders()
    issuing = team.issuing(99.0)
    act(team.salma, :claim_job, 5)
    team.replan(2, plan => Plan { ..plan, name: "Amina", feeder: 10 })
    team.foreman.send(issuing)
    expect standing(team) == "0 of 9 ready, jobs 3 4 5 6 7 8 9 10 2 12, 23.0 left of 99.0"
  })
}

test "a late End leaves a newer order alone, even one with the same homes" {
  play(() => {
    team = team_awaiting_orders()
    team.issue(8.0)
    late = team.ending()
    team.issue(6.0)
    expect team.foreman.send(late) fails e and e.message.contains("replaced")
    expect standing(team) == "0 of 3 ready, jobs 2 3 4, 6.0 left of 6.0"
    team.foreman.send(team.ending())
    expect team.foreman.send(late) fails e and e.message.contains("already been ended")
    expect standing(team) == "no order"
    team.issue(8.0)
    expect team.foreman.send(late) fails e and e.message.contains("replaced")
  })
}

test "only the foreman drafts, issues or ends an order, and that changes no job and no history" {
  play(() => {
    (team, waiting) = (team_awaiting_orders(), invited("mal", :waiting).0)
    (listed, history) = (Server.jobs.list(), Server.activity.recent(none, none))
    before = (team.salma.send(listed), team.salma.send(history))
    team.issue(8.0)
    for other in [team.salma, team.nasrin, waiting] {
      expect other.send(Server.orders.draft(OrderTerms { hours: 6.0 })) fails e
        and e.kind is :forbidden
      expect other.send(team.issuing(6.0)) fails e and e.kind is :forbidden
      expect other.send(team.ending()) fails e and e.kind is :forbidden
    }

    expect waiting.send(Server.orders.current()) fails e and e.kind is :forbidden
    expect team.nasrin.send(Server.orders.current()).order?.progress.homes == [4, 6, 7, 8, 9]
    team.foreman.send(team.ending())
    expect (team.salma.send(listed), team.salma.send(history)) == before
  })
}

test "one foreman's End never ends the order that another is issuing" (a: Lag, b: Lag, c: Lag) {
  set_time_limit(2m)
  play(() => {
    (team, second) = (new_team(), invited("karim", :foreman).0)
    team.add(:home, "Amena", 2.0, none)
    team.issue(2.0)
    (ending, issuing) = (team.ending(), team.issuing(3.0))
    replies = race([a, b, c], i => match i {
      0 => second.post_call(issuing)
      1 => second.post_call(ending)
      else => team.foreman.post_call(ending)
    })

    expect replies[0].status() == 200 and replies.all(reply => reply.status() < 500)
    expect replies.count(reply => reply.status() == 200) <= 2
    expect standing(team) == "0 of 1 ready, jobs 1, 2.0 left of 3.0"
  })
}

// ## The foreman's screen

fn draft_for(tab: BrowserTab, hours: Str) {
  tab.type("Crew's hours", hours)
  tab.click("Draft")
}

fn pick(tab: BrowserTab, field: Str, typed: Str) {
  tab.type(field, typed)
  tab.click(css("[role=option]"))
}

fn homes_shown(tab: BrowserTab) -> Text { tab.texts(css(".draft .homes a")).join(" ") }

test "the foreman drafts an order on its screen, and issues it" with test_tabs {
  play(() => {
    team = team_awaiting_orders()
    tab = team.foreman.open_tab("/order")
    draft_for(tab, "7.9")
    expect tab.is_visible("4 homes for 7.9 h") and tab.is_visible("7 h used, 0.9 h spare")
    expect homes_shown(tab) == "Habib Chandni Dulal Eshita"
    expect tab.texts(css(".to-build .job-number")) == ["No. 5", "No. 6", "No. 7", "No. 8"]
    expect tab.texts(css(".to-inspect .job-number")) == ["No. 4"]
    tab.click("Issue this order")
    expect tab.is_visible("0 of 4 ready") and tab.count(css(".draft")) == 0

    // A draft for other hours than the field's can't be issued.
    draft_for(tab, "6")
    tab.type("Crew's hours", "8")
    expect tab.count(css(".draft")) == 0
    tab.click("Draft")
    tab.click("Issue in place of the current order")
    expect standing(team) == "0 of 5 ready, jobs 4 5 6 7 8 9, 8.0 left of 8.0"
  })
}

test "the form refuses hours of 0, 0.25 and 10,000" with test_tabs {
  play(() => {
    tab = team_awaiting_orders().foreman.open_tab("/order")
    for hours in ["0", "0.25", "10000", "10,000"] {
      draft_for(tab, hours)
      expect tab.count(css(".field-error")) == 1 and tab.count(css(".draft")) == 0
    }

    draft_for(tab, "9,999")
    expect tab.is_visible("23 h used, 9976 h spare")
  })
}

test "the draft follows the homes and jobs that are picked, or says why there's none"
    with test_tabs {
  play(() => {
    team = team_awaiting_orders()
    tab = team.foreman.open_tab("/order")
    draft_for(tab, "12")
    pick(tab, "Promised homes", "clin")
    expect homes_shown(tab) == "Amena Habib Gita Clinic"
    draft_for(tab, "8")
    expect tab.texts(css(".draft")) == ["There's no draft. The promised homes need 9 h."]
    pick(tab, "Jobs to leave out", "10")
    expect tab.texts(css(".draft")) == [
      "There's no draft. Clinic (no. 12) is promised, but needs Ghat span (no. 10), which is left out.",
    ]

    tab.click("Remove: Ghat span (no. 10)")

    // The foreman's own pick changes the draft, and that mustn't stop Issue.
    draft_for(tab, "12")
    pick(tab, "Jobs to leave out", "Habib")
    tab.click("Issue this order")
    expect standing(team) == "0 of 3 ready, jobs 2 10 12, 12.0 left of 12.0"

    tab.click("Remove: Clinic (no. 12)")
    draft_for(tab, "2.9")
    expect tab.texts(css(".draft")) == ["There's no draft. No home fits in 2.9 h."]
  })
}

fn asks_to_pick(tab: BrowserTab, field: Str) -> Bool {
  tab.is_visible("“{field}” has a name that isn't picked. Pick it from the list, or clear it.")
}

test "there's no draft while a promised home is typed but not picked" with test_tabs {
  play(() => {
    tab = team_awaiting_orders().foreman.open_tab("/order")
    tab.type("Crew's hours", "9")
    tab.type("Promised homes", "Clinic")
    tab.click("Draft")
    expect tab.count(css(".draft")) == 0 and asks_to_pick(tab, "Promised homes")
    expect tab.value("Promised homes") == "Clinic"
    pick(tab, "Promised homes", "Clinic")
    tab.click("Draft")
    expect homes_shown(tab) == "Habib Gita Clinic" and tab.is_visible("9 h used, 0 h spare")
  })
}

test "a draft that's showing can't be issued once a job to leave out is typed but not picked"
    with test_tabs {
  play(() => {
    team = team_awaiting_orders()
    tab = team.foreman.open_tab("/order")
    draft_for(tab, "9")
    expect homes_shown(tab) == "Habib Chandni Dulal Eshita Faruk"
    tab.type("Jobs to leave out", "School span")
    tab.press("tab")
    expect not tab.is_visible("Issue this order") and asks_to_pick(tab, "Jobs to leave out")
    pick(tab, "Jobs to leave out", "School span")
    tab.click("Draft")
    tab.click("Issue this order")
    expect standing(team) == "0 of 3 ready, jobs 2 3 4, 6.0 left of 9.0"
  })
}

test "a name that's put back after Back still stops a draft" with test_tabs {
  play(() => {
    tab = team_awaiting_orders().foreman.open_tab("/order")
    tab.type("Promised homes", "Clinic")
    tab.click("My work")
    tab.back()
    draft_for(tab, "9")
    expect tab.value("Promised homes") == "Clinic"
    expect tab.count(css(".draft")) == 0 and asks_to_pick(tab, "Promised homes")
  })
}

test "no name can be typed while an order is on its way, whether or not it arrives" with test_tabs {
  play(() => {
    team = team_awaiting_orders()
    tab = team.foreman.open_tab("/order")
    draft_for(tab, "9")
    arrives = each(true, false)
    tab.set_network(if arrives { :late_request(2s) } else { :offline })
    tab.click("Issue this order")
    expect Picker.all.all(picker => tab.is_disabled(picker.label))
    test_tabs.wait(1m)
    expect Picker.all.all(picker => tab.is_enabled(picker.label))
    expect (standing(team) != "no order") == arrives
  })
}

test "the pickers offer the homes that aren't ready, and the jobs that haven't passed"
    with test_tabs {
  play(() => {
    team = team_awaiting_orders()
    act(team.nasrin, :pass, 4)
    tab = team.foreman.open_tab("/order")
    tab.type("Promised homes", "i")
    expect tab.texts(css("[role=option]"))
      == ["Chandni (no. 6)", "Eshita (no. 8)", "Gita (no. 11)", "Clinic (no. 12)"]
    tab.press("escape")
    tab.type("Jobs to leave out", "no. 1")
    expect tab.texts(css("[role=option]")) == ["Ghat span (no. 10)", "Clinic (no. 12)"]
  })
}

test "Issue is refused once if the draft has changed, and the new one is shown" with test_tabs {
  play(() => {
    team = team_awaiting_orders()
    tab = team.foreman.open_tab("/order")
    draft_for(tab, "8")
    act(team.nasrin, :send_back, 4)

    // The press comes either before the page has heard of the change, or just after.
    if each(false, true) {
      expect becomes_true(15s, () => homes_shown(tab) == "Chandni Dulal Eshita Faruk")
    }

    tab.click("Issue this order")
    expect is_stopped(tab) and standing(team) == "no order"
    expect homes_shown(tab) == "Chandni Dulal Eshita Faruk"
    tab.click("Issue this order")
    expect standing(team) == "0 of 4 ready, jobs 5 6 7 8 9, 8.0 left of 8.0"
  })
}

test "an order and a draft with the longest names fit a phone" with test_tabs {
  set_time_limit(2m)
  play(() => {
    team = new_team()
    team.add(:pole, "M".repeat(60), 999.0, none)
    team.add(:home, "W".repeat(60), 998.5, 1)
    rename(team.foreman, "R".repeat(100))
    act(team.rafiq, :claim_job, 1)
    team.issue(9_999.0)
    tab = team.foreman.open_tab("/order")
    tab.resize(320, 700)
    pick(tab, "Promised homes", "W")
    draft_for(tab, "9999")
    expect tab.count(css(".draft li")) == 3 and not tab.overflows_horizontally(css("html"))
    pick(tab, "Jobs to leave out", "M")
    expect tab.count(css(".draft .alert")) == 1 and not tab.overflows_horizontally(css("html"))
  })
}

// ## Whatever is done in the form

// Each picker has one name to pick, which changes the draft for 9 hours.
table Picker | label: Str          | job: Str      | chip: Str {
  promised   | "Promised homes"    | "Clinic"      | "Remove: Clinic (no. 12)"
  left_out   | "Jobs to leave out" | "School span" | "Remove: School span (no. 5)"
}

type Typing = whole_name | no_match | spaces | nothing

type Move =
  | write(Picker, Typing)
  | pick(Picker)
  | unpick(Picker)
  | tab_away
  | escape
  | draft
  | come_back

type Moves = List<Move> where it.size <= 8

fn make_move(tab: BrowserTab, move: Move) {
  match move {
    :write(picker, typing) => tab.type(picker.label, match typing {
      :whole_name => picker.job
      :no_match => "Mosque"
      :spaces => "  "
      :nothing => ""
    })
    :pick(picker) => if not tab.is_visible(picker.chip) { pick(tab, picker.label, picker.job) }
    :unpick(picker) => if tab.is_visible(picker.chip) { tab.click(picker.chip) }
    :tab_away => tab.press("tab")
    :escape => tab.press("escape")
    :draft => {
      tab.press("escape")  // The list may be covering the button.
      draft_for(tab, "9")
    }
    :come_back => {
      tab.click("Jobs")
      tab.back()
    }
  }
}

// Expects that a draft keeps to every name that the form shows, and that the screen names just the
// fields that it can't keep to.
fn check_against_form(tab: BrowserTab, is_asked: Bool) {
  unpicked = Picker.all.filter(picker => not tab.value(picker.label).is_blank())
  expect Picker.all.filter(picker => asks_to_pick(tab, picker.label)) == unpicked
  expected = if not is_asked or not unpicked.is_empty() {
    ""
  } else if tab.is_visible(Picker.promised.chip) {
    "Habib Gita Clinic"
  } else if tab.is_visible(Picker.left_out.chip) {
    "Amena Babul Habib"
  } else {
    "Habib Chandni Dulal Eshita Faruk"
  }

  expect homes_shown(tab) == expected and tab.is_visible("Issue this order") == (expected != "")
}

test "whatever is done in the form, a draft can be issued just while every name in it is picked" (
  moves: Moves,
) with test_tabs {
  set_time_limit(2m)
  play(() => {
    tab = team_awaiting_orders().foreman.open_tab("/order")
    var is_asked = false
    for move in [Move.draft] + moves + [Move.draft] {
      make_move(tab, move)
      if move is :draft | :come_back { is_asked = move is :draft }
      check_against_form(tab, is_asked)
    }
  })
}
