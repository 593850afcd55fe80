// One job's screen.
import test_tabs { css }
import server/scenarios { becomes_true }
import ../fixtures { act, give_reason, team_at_work }
import ../main { play }
import ../people

with scenarios, test_tabs

test "a cut-off home says what it's waiting for" {
  play(() => {
    tab = team_at_work().rafiq.open_tab("/")
    tab.click("Gita: Cut off")
    expect tab.is_visible(
      "This home is wired, but cut off. It's waiting for Ghat span and Ghat pole."
    )
    expect tab.texts(css(".route a")) == ["Bazar pole", "Ghat span", "Ghat pole", "Gita"]
    expect tab.texts(css(".route .badge")) == ["Connected", "To inspect", "Claimed", "Cut off"]
    expect not tab.is_visible("Reopen Gita")
    tab.visit("/jobs/99")
    expect tab.is_visible("That job isn't on the list. It may have been removed.")
  })
}

test "a job is claimed, finished, sent back, mended and passed, and its history says so" {
  play(() => {
    team = team_at_work()
    crew = team.salma.open_tab("/jobs/4")
    expect crew.texts(css(".fed-homes a")) == ["Chandni", "Dulal", "Eshita", "Faruk"]
    for button in ["Claim", "Hand back", "Claim", "Finish", "Not finished:", "Finish"] {
      crew.click("{button} School span")
    }

    inspector = team.nasrin.open_tab("/jobs/4")
    inspector.click("Send back School span")
    give_reason(inspector, " ")
    expect inspector.is_visible("Say what's wrong, in up to 500 characters.")
    give_reason(inspector, "It sags over the road.")
    expect becomes_true(15s, () => crew.is_visible("To put right: It sags over the road."))

    act(team.salma, :finish, 4)
    inspector.reload()
    expect inspector.is_visible("Check that this was put right: It sags over the road.")
    inspector.click("Pass School span")
    expect inspector.texts(css(".fed-homes .badge")) == ["Ready", "Ready", "Ready", "Open"]
    expect inspector.texts(css(".events p")).map(line => line.replace(" School span", "")) == [
      "nasrin passed",
      "salma finished",
      "nasrin sent back",
      "salma finished",
      "salma went back to work on",
      "salma finished",
      "salma claimed",
      "salma handed back",
      "salma claimed",
      "Foreman added",
    ]
  })
}

test "reopening first names the homes that will stop being ready" {
  play(() => {
    team = team_at_work()
    team.complete(4)
    tab = team.foreman.open_tab("/jobs/5")
    tab.click("Reopen School pole")
    expect tab.is_visible(
      "3 homes will stop being ready until it passes again: Chandni, Dulal, Eshita."
    )
    give_reason(tab, "The storm has tilted it.")
    expect tab.texts(css(".fed-homes .badge")) == ["Cut off", "Cut off", "Cut off", "Open"]
    expect team.ready_homes() == ["Amena"] and tab.count(css("dialog")) == 0

    // Homes that are already cut off have nothing to lose.
    tab.visit("/jobs/1")
    tab.click("Reopen Bazar pole")
    expect tab.is_visible("1 home will stop being ready until it passes again: Amena.")
  })
}

test "an inspector is told why they can't pass their own work" {
  play(() => {
    team = team_at_work()
    team.foreman.send(Server.people.set_role(team.rafiq_id, :inspector))
    tab = team.rafiq.open_tab("/jobs/13")
    expect tab.is_visible("You worked on this, so another inspector has to pass it.")
    expect not tab.is_visible("Pass Habib")
  })
}
