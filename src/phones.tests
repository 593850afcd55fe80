import calls { ExportCall, Seen }
import test_tabs
import server/scenarios { TestClient, anonymous }
import server/two_worlds
import ../share/plans { Kind, Plan }
import ./account { signed_in }
import ./details
import ./fixtures {
  Lag, act, new_team, only_winner, race, row_for, team_at_work, team_awaiting_orders,
  try_to_change_village,
}
import ./main { play }
import ./people
import ./planning

with scenarios

fn setting(id: JobId, phone: Phone) -> ExportCall<Phone> {
  Server.phones.set(id, Edit<Phone>.of("", phone))
}

test "a crew member sees a household's number only while they hold its job" with test_tabs {
  play(() => {
    team = team_at_work()
    office = team.foreman.open_tab("/jobs/3")
    office.type("Household's phone", "01712-345678")
    office.click("Save number")

    tab = team.salma.open_tab("/jobs/3")
    expect not tab.received_text().contains("01712")
    tab.click("Claim Babul")
    expect tab.attribute("Call 01712-345678", "href") == "tel:01712345678"
    act(team.salma, :finish, 3)
    expect team.nasrin.send(Server.details.of_job(3)).phone == "01712-345678"
    act(team.nasrin, :pass, 3)
    expect team.salma.send(Server.details.of_job(3)).phone is none
  })
}

test "the Call link has a number as it's dialed" with test_tabs {
  play(() => {
    team = team_at_work()
    _ = team.foreman.send(setting(3, "+880 1712-345678"))
    tab = team.nasrin.open_tab("/jobs/3")
    expect tab.attribute("Call +880 1712-345678", "href") == "tel:+8801712345678"
  })
}

test "a number that can't be dialed is shown with no link" with test_tabs {
  play(() => {
    team = team_at_work()
    _ = team.foreman.send(setting(3, "880+1712"))
    tab = team.nasrin.open_tab("/jobs/3")
    expect tab.is_visible("Household's phone: 880+1712") and not tab.is_visible("Call 880+1712")
  })
}

test "a number in Bangla digits is refused, with an example" with test_tabs {
  play(() => {
    foreman = team_awaiting_orders().foreman
    tab = foreman.open_tab("/jobs/3")
    tab.type("Household's phone", "০১৭১২")
    tab.click("Save number")
    expect tab.is_visible("Enter a number such as 01712-345678.")
    expect babul(foreman) == "home, 3.0, no number"
  })
}

test "only the foreman sets a number, and only for a house" {
  play(() => {
    team = team_at_work()
    expect team.nasrin.send(setting(3, "017")) fails e and e.kind is :forbidden
    expect team.foreman.send(setting(1, "017")) fails e and e.message.contains("Only a house")
    _ = team.foreman.send(setting(3, "017"))
    team.foreman.send(Server.planning.remove(Seen.of(row_for(team.foreman, 3).version)))
  })
}

test "a house can't be made a pole or a span until its number is cleared" with test_tabs {
  play(() => {
    foreman = team_awaiting_orders().foreman
    _ = foreman.send(setting(3, "01712-345678"))
    kind: Kind = each(:pole, :span)
    tab = foreman.open_tab("/jobs/3/edit")
    tab.click(kind.label)
    tab.type("Estimated hours", "5")
    tab.click("Save")
    expect babul(foreman) == "home, 3.0, 01712-345678"
    expect tab.is_visible(
      "This house has a phone number. Clear the number first, on its own screen, to make it a pole or a span."
    )

    tab.click("House wiring")
    tab.click("Save")
    expect babul(foreman) == "home, 5.0, 01712-345678"

    tab.type("Household's phone", each("", " "))
    tab.click("Save number")
    tab.click("Edit")
    tab.click(kind.label)
    tab.click("Save")
    expect babul(foreman) == "{kind.name}, 5.0, no number"
  })
}

test "a house is never made a pole just as another foreman gives it a number" (lags: [Lag; 2]) {
  play(() => {
    (foreman, (karim, _)) = (signed_in("foreman"), people.invited("karim", :foreman))
    house = Plan { kind: :home, name: "Amena", hours: 2.0, feeder: none }
    _ = foreman.send(Server.planning.add(house))
    replies = race(lags, i => {
      if i == 0 { return karim.post_call(setting(1, "017")) }
      foreman.post_call(Server.planning.update(1, Edit.of(house, Plan { ..house, kind: :pole })))
    })

    shown = foreman.send(Server.details.of_job(1))
    expect "{shown.plan.kind.name} {shown.phone else "none"}"
      == ["home 017", "pole none"][only_winner(replies)]
  })
}

fn babul(foreman: TestClient) -> Text {
  shown = foreman.send(Server.details.of_job(3))
  "{shown.plan.kind.name}, {shown.plan.hours}, {shown.phone else "no number"}"
}

test "nothing tells the rest of the crew a household's number, even if they help on its job" {
  set_time_limit(5m)
  is_helping = each(false, true)
  two_worlds.run(play, worlds => {
    team = new_team()
    team.add(:home, "Amena", 2.0, none)
    act(team.rafiq, :claim_job, 1)
    if is_helping { act(team.salma, :help, 1) }
    _ = worlds.secretly_either(
      owner: team.foreman,
      outsiders: [team.salma, anonymous()],
      () => team.foreman.post_call(setting(1, "01712-345678")),
      () => team.foreman.post_call(setting(1, "01898-765432")),
    )
    shown = team.salma.send(Server.details.of_job(1))
    try_to_change_village([team.salma, anonymous()], shown.row.version)
  })
}

type Ending = handed_back | taken_back | passed | reopened | put_out

// The number is set while Rafiq holds the job, but he doesn't look until he has lost it.
test "nothing tells someone who once held a job the household's number" {
  set_time_limit(5m)
  ending: Ending = each(:handed_back, :taken_back, :passed, :reopened, :put_out)

  // If the job is left open he can claim it again, and as its holder he's then meant to be told.
  tells: List<Str> = if ending is :handed_back | :reopened {
    ["POST /_calls/work/claim_job"]
  } else {
    []
  }

  two_worlds.run(play, except: tells, worlds => {
    team = new_team()
    team.add(:home, "Amena", 2.0, none)
    act(team.rafiq, :claim_job, 1)
    _ = worlds.secretly_either(
      owner: team.foreman,
      outsiders: [team.rafiq],
      () => team.foreman.post_call(setting(1, "01712-345678")),
      () => team.foreman.post_call(setting(1, "01898-765432")),
    )
    match ending {
      :handed_back => act(team.rafiq, :hand_back, 1)
      :taken_back => act(team.foreman, :hand_back, 1)
      :put_out => team.foreman.send(Server.people.set_role(team.rafiq_id, :waiting))
      :passed | :reopened => {
        act(team.rafiq, :finish, 1)
        act(team.nasrin, :pass, 1)
      }
    }

    if ending is :reopened { act(team.nasrin, :reopen, 1) }
    if ending is :taken_back { act(team.salma, :claim_job, 1) }
    try_to_change_village([team.rafiq], row_for(team.foreman, 1).version)
  })
}
