// The example in README.md, step for step. Change the two together.
import test_tabs { BrowserTab, css, open_tab }
import server/scenarios
import ../account { join_by_form, sign_in_by_form }
import ../main { play }

with scenarios, test_tabs

fn switch_to(tab: BrowserTab, name: Str) {
  sign_out(tab)
  sign_in_by_form(tab, name, "a-password")
}

fn sign_out(tab: BrowserTab) {
  tab.click("Your account")
  tab.click("Sign out")
}

// The board's four figures, and then what it recommends.
fn board_in(tab: BrowserTab) -> List<Text> {
  tab.click("Board")
  tab.texts(css(".stats dt + dd, .recommendation h2, .gained"))
}

fn take_steps(tab: BrowserTab, buttons: [Str]) {
  tab.click("My work")
  for button in buttons { tab.click(button) }
}

test "the README's example takes Amena's home to Ready" {
  set_time_limit(2m)
  play(() => {
    tab = open_tab("/")
    sign_in_by_form(tab, "foreman", "a-password")
    tab.click("Add the first job")
    for (kind, name, feeder, hours) in [
      ("Pole", "Bazar pole", "The supply", "3"),
      ("House wiring", "Amena", "Bazar pole (no. 1)", "2"),
      ("Cable span", "School span", "Bazar pole (no. 1)", "4"),
      ("House wiring", "Chandni", "School span (no. 3)", "1"),
    ] {
      tab.click(kind)
      tab.type("Name", name)
      tab.type("Fed from", feeder)
      tab.type("Estimated hours", hours)
      tab.click("Add job")
    }

    expect board_in(tab) == ["0", "0", "0", "10 h", "1 home for 5 h", "Amena"]
    expect tab.texts(css(".recommendation a")) == ["Bazar pole", "Amena"]
    expect tab.texts(css(".best-paths small"))[1..] == ["1 home for 5 h", "1 home for 8 h"]

    sign_out(tab)
    for name in ["Rafiq", "Nasrin"] {
      join_by_form(tab, name)
      expect tab.is_visible("The foreman hasn't let you in yet.")
      tab.click("Sign out")
    }

    sign_in_by_form(tab, "foreman", "a-password")
    tab.click("People")
    tab.click("Let Rafiq@example.com in")
    tab.click("Change Nasrin@example.com")
    tab.click("Make inspector")

    switch_to(tab, "rafiq")
    take_steps(tab, ["Claim Amena", "Finish Amena", "Claim Bazar pole", "Finish Bazar pole"])
    expect board_in(tab) == ["0", "0", "2", "5 h", "1 home, once inspected", "Amena"]

    switch_to(tab, "nasrin")
    take_steps(tab, ["Pass Amena"])
    expect board_in(tab)[..3] == ["0", "1", "1"] and tab.is_visible("Amena: Cut off")
    take_steps(tab, ["Pass Bazar pole"])
    expect board_in(tab) == ["1", "0", "0", "5 h", "1 home for 5 h", "Chandni"]
    expect tab.is_visible("Amena: Ready") and tab.is_visible("of 2 homes")
  })
}
