// The form where the foreman drafts an order, and issues it.
import test_tabs { BrowserTab, css }
import server/scenarios { becomes_true }
import ../fixtures {
  act, is_stopped, new_team, rename, team_awaiting_orders, team_with_sixty_houses,
}
import ../main { play }

with scenarios, test_tabs

fn draft_for(tab: BrowserTab, hours: Str) {
  tab.type("Crew's hours", hours)
  tab.click("Draft")
}

fn pick(tab: BrowserTab, field: Str, typed: Str) {
  tab.type(field, typed)
  tab.click(css("[role=option]"))
}

fn homes_shown(tab: BrowserTab) -> Text { tab.texts(css(".draft .homes a")).join(" ") }

test "the foreman drafts an order on its screen, and issues it" {
  play(() => {
    team = team_awaiting_orders()
    tab = team.foreman.open_tab("/order")
    draft_for(tab, "7.9")
    expect tab.is_visible("4 homes for 7.9 h") and tab.is_visible("7 h used, 0.9 h spare")
    expect homes_shown(tab) == "Habib Chandni Dulal Eshita"
    expect tab.texts(css(".to-build .job-number")) == ["No. 5", "No. 6", "No. 7", "No. 8"]
    expect tab.texts(css(".to-inspect .job-number")) == ["No. 4"]
    tab.click("Issue this order")
    expect tab.is_visible("0 of 4 ready") and tab.count(css(".draft")) == 0

    // A draft for other hours than the field's can't be issued.
    draft_for(tab, "6")
    tab.type("Crew's hours", "8")
    expect tab.count(css(".draft")) == 0
    tab.click("Draft")
    tab.click("Issue in place of the current order")
    expect team.order_standing() == "0 of 5 ready, jobs 4 5 6 7 8 9, 8.0 left of 8.0"
  })
}

test "the form refuses hours of 0, 0.25 and 10,000" {
  play(() => {
    tab = team_awaiting_orders().foreman.open_tab("/order")
    for hours in ["0", "0.25", "10000", "10,000"] {
      draft_for(tab, hours)
      expect tab.count(css(".field-error")) == 1 and tab.count(css(".draft")) == 0
    }

    draft_for(tab, "9,999")
    expect tab.is_visible("23 h used, 9976 h spare")
  })
}

test "the draft follows the homes and jobs that are picked, or says why there's none" {
  play(() => {
    team = team_awaiting_orders()
    tab = team.foreman.open_tab("/order")
    draft_for(tab, "12")
    pick(tab, "Promised homes", "clin")
    expect homes_shown(tab) == "Amena Habib Gita Clinic"
    draft_for(tab, "8")
    expect tab.texts(css(".draft")) == ["There's no draft. The promised homes need 9 h."]
    pick(tab, "Jobs to leave out", "10")
    expect tab.texts(css(".draft")) == [
      "There's no draft. Clinic (no. 12) is promised, but needs Ghat span (no. 10), which is left out.",
    ]

    tab.click("Remove: Ghat span (no. 10)")

    // The foreman's own pick changes the draft, and that mustn't stop Issue.
    draft_for(tab, "12")
    pick(tab, "Jobs to leave out", "Habib")
    tab.click("Issue this order")
    expect team.order_standing() == "0 of 3 ready, jobs 2 10 12, 12.0 left of 12.0"

    tab.click("Remove: Clinic (no. 12)")
    draft_for(tab, "2.9")
    expect tab.texts(css(".draft")) == ["There's no draft. No home fits in 2.9 h."]
  })
}

fn asks_to_pick(tab: BrowserTab, field: Str) -> Bool {
  tab.is_visible("“{field}” has a name that isn't picked. Pick it from the list, or clear it.")
}

test "there's no draft while a promised home is typed but not picked" {
  play(() => {
    tab = team_awaiting_orders().foreman.open_tab("/order")
    tab.type("Crew's hours", "9")
    tab.type("Promised homes", "Clinic")
    tab.click("Draft")
    expect tab.count(css(".draft")) == 0 and asks_to_pick(tab, "Promised homes")
    expect tab.value("Promised homes") == "Clinic"
    pick(tab, "Promised homes", "Clinic")
    tab.click("Draft")
    expect homes_shown(tab) == "Habib Gita Clinic" and tab.is_visible("9 h used, 0 h spare")
  })
}

test "a draft that's showing can't be issued once a job to leave out is typed but not picked" {
  play(() => {
    team = team_awaiting_orders()
    tab = team.foreman.open_tab("/order")
    draft_for(tab, "9")
    expect homes_shown(tab) == "Habib Chandni Dulal Eshita Faruk"
    tab.type("Jobs to leave out", "School span")
    tab.press("tab")
    expect not tab.is_visible("Issue this order") and asks_to_pick(tab, "Jobs to leave out")
    pick(tab, "Jobs to leave out", "School span")
    tab.click("Draft")
    tab.click("Issue this order")
    expect team.order_standing() == "0 of 3 ready, jobs 2 3 4, 6.0 left of 9.0"
  })
}

test "a name that's put back after Back still stops a draft" {
  play(() => {
    tab = team_awaiting_orders().foreman.open_tab("/order")
    tab.type("Promised homes", "Clinic")
    tab.click("My work")
    tab.back()
    draft_for(tab, "9")
    expect tab.value("Promised homes") == "Clinic"
    expect tab.count(css(".draft")) == 0 and asks_to_pick(tab, "Promised homes")
  })
}

test "no name can be typed while an order is on its way, whether or not it arrives" {
  play(() => {
    team = team_awaiting_orders()
    tab = team.foreman.open_tab("/order")
    draft_for(tab, "9")
    arrives = each(true, false)
    tab.set_network(if arrives { :late_request(2s) } else { :offline })
    tab.click("Issue this order")
    expect Picker.all.all(picker => tab.is_disabled(picker.label))
    test_tabs.wait(1m)
    expect Picker.all.all(picker => tab.is_enabled(picker.label))
    expect (team.order_standing() != "no order") == arrives
  })
}

test "the pickers offer the homes that aren't ready, and the jobs that haven't passed" {
  play(() => {
    team = team_awaiting_orders()
    act(team.nasrin, :pass, 4)
    tab = team.foreman.open_tab("/order")
    tab.type("Promised homes", "i")
    expect tab.texts(css("[role=option]"))
      == ["Chandni (no. 6)", "Eshita (no. 8)", "Gita (no. 11)", "Clinic (no. 12)"]
    tab.press("escape")
    tab.type("Jobs to leave out", "no. 1")
    expect tab.texts(css("[role=option]")) == ["Ghat span (no. 10)", "Clinic (no. 12)"]
  })
}

test "a picker offers the first 50 that match" {
  play(() => {
    tab = team_with_sixty_houses().foreman.open_tab("/order")
    tab.type("Promised homes", "House")
    expect tab.texts(css("[role=option]")) == List.filled_by(50, i => "House {i + 1} (no. {i + 1})")
    tab.type("Promised homes", "House 60")
    expect tab.texts(css("[role=option]")) == ["House 60 (no. 60)"]
  })
}

test "a promised home that's removed leaves the form and the draft" {
  play(() => {
    team = team_awaiting_orders()
    tab = team.foreman.open_tab("/order")
    pick(tab, "Promised homes", "Clinic")
    draft_for(tab, "9")
    expect homes_shown(tab) == "Habib Gita Clinic" and tab.is_visible(Picker.promised.chip)
    team.remove(12)
    expect becomes_true(15s, () => homes_shown(tab) == "Habib Chandni Dulal Eshita Faruk")
    expect tab.is_visible("8 h used, 1 h spare") and not tab.is_visible(Picker.promised.chip)
  })
}

test "Issue is refused once if the draft has changed, and the new one is shown" {
  play(() => {
    team = team_awaiting_orders()
    tab = team.foreman.open_tab("/order")
    draft_for(tab, "8")
    act(team.nasrin, :send_back, 4)

    // The press comes either before the page has heard of the change, or just after.
    if each(false, true) {
      expect becomes_true(15s, () => homes_shown(tab) == "Chandni Dulal Eshita Faruk")
    }

    tab.click("Issue this order")
    expect is_stopped(tab) and team.order_standing() == "no order"
    expect homes_shown(tab) == "Chandni Dulal Eshita Faruk"
    tab.click("Issue this order")
    expect team.order_standing() == "0 of 4 ready, jobs 5 6 7 8 9, 8.0 left of 8.0"
  })
}

test "an order and a draft with the longest names fit a phone" {
  set_time_limit(2m)
  play(() => {
    team = new_team()
    team.add(:pole, "M".repeat(60), 999.0, none)
    team.add(:home, "W".repeat(60), 998.5, 1)
    rename(team.foreman, "R".repeat(100))
    act(team.rafiq, :claim_job, 1)
    team.issue(9_999.0)
    tab = team.foreman.open_tab("/order")
    tab.resize(320, 700)
    pick(tab, "Promised homes", "W")
    draft_for(tab, "9999")
    expect tab.count(css(".draft li")) == 3 and not tab.overflows_horizontally(css("html"))
    pick(tab, "Jobs to leave out", "M")
    expect tab.count(css(".draft .alert")) == 1 and not tab.overflows_horizontally(css("html"))
  })
}

// ## Whatever is done in the form

// Each picker has one name to pick, which changes the draft for 9 hours.
table Picker | label: Str          | job: Str      | chip: Str {
  promised   | "Promised homes"    | "Clinic"      | "Remove: Clinic (no. 12)"
  left_out   | "Jobs to leave out" | "School span" | "Remove: School span (no. 5)"
}

type Typing = whole_name | no_match | spaces | nothing

type Move =
  | write(Picker, Typing)
  | pick(Picker)
  | unpick(Picker)
  | tab_away
  | escape
  | draft
  | come_back

type Moves = List<Move> where it.size <= 8

fn make_move(tab: BrowserTab, move: Move) {
  match move {
    :write(picker, typing) => tab.type(picker.label, match typing {
      :whole_name => picker.job
      :no_match => "Mosque"
      :spaces => "  "
      :nothing => ""
    })
    :pick(picker) => if not tab.is_visible(picker.chip) { pick(tab, picker.label, picker.job) }
    :unpick(picker) => if tab.is_visible(picker.chip) { tab.click(picker.chip) }
    :tab_away => tab.press("tab")
    :escape => tab.press("escape")
    :draft => {
      tab.press("escape")  // The list may be covering the button.
      draft_for(tab, "9")
    }
    :come_back => {
      tab.click("Jobs")
      tab.back()
    }
  }
}

// Expects that a draft keeps to every name that the form shows, and that the screen names just the
// fields that it can't keep to.
fn check_against_form(tab: BrowserTab, is_asked: Bool) {
  unpicked = Picker.all.filter(picker => not tab.value(picker.label).is_blank())
  expect Picker.all.filter(picker => asks_to_pick(tab, picker.label)) == unpicked
  expected = if not is_asked or not unpicked.is_empty() {
    ""
  } else if tab.is_visible(Picker.promised.chip) {
    "Habib Gita Clinic"
  } else if tab.is_visible(Picker.left_out.chip) {
    "Amena Babul Habib"
  } else {
    "Habib Chandni Dulal Eshita Faruk"
  }

  expect homes_shown(tab) == expected and tab.is_visible("Issue this order") == (expected != "")
}

test "whatever is done in the form, a draft can be issued just while every name in it is picked" (
  moves: Moves,
) {
  set_time_limit(2m)
  play(() => {
    tab = team_awaiting_orders().foreman.open_tab("/order")
    var is_asked = false
    for move in [Move.draft] + moves + [Move.draft] {
      make_move(tab, move)
      if move is :draft | :come_back { is_asked = move is :draft }
      check_against_form(tab, is_asked)
    }
  })
}
