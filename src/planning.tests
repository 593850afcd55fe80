import test_tabs { css }
import server/scenarios { TestClient, anonymous }
import ./account { joined, signed_in }
import ./fixtures { Lag, act, new_team, only_winner, race, row_for, step_call, team_at_work }
import ./main { play }
import ./people { invited }

with scenarios

const pole = Plan { kind: :pole, name: "Bazar pole", hours: 3.0, feeder: none }

test "only the foreman adds jobs, which are numbered from 1" {
  play(() => {
    adding = Server.planning.add(pole)
    expect anonymous().send(adding) fails e and e.kind is :signed_out
    for other in [joined("mal"), invited("rafiq", :crew).0, invited("nasrin", :inspector).0] {
      expect other.send(adding) fails e and e.kind is :forbidden
    }

    foreman = signed_in("foreman")
    expect foreman.send(adding) == 1 and foreman.send(adding) == 2
  })
}

const span = Plan { kind: :span, name: "Bazar span", hours: 2.0, feeder: 1 }
const house = Plan { kind: :home, name: "Amena", hours: 1.5, feeder: 2 }

// Lists a pole, a span and a house in a line, as jobs 1 to 3.
fn foreman_with_line() -> TestClient {
  foreman = signed_in("foreman")
  for plan in [pole, span, house] { _ = foreman.send(Server.planning.add(plan)) }
  foreman
}

test "a job can't be fed from a house, or from a job that isn't there" {
  play(() => {
    foreman = foreman_with_line()
    expect foreman.send(Server.planning.add(Plan { ..house, feeder: 3 })) fails e
      and e.message.contains("A house can't feed")
    expect foreman.send(Server.planning.add(Plan { ..house, feeder: each(0, 4, -1) })) fails e
      and e.message.contains("isn't on the list")
    expect foreman.send(Server.planning.update(2, Edit.of(span, Plan {
      ..span,
      kind: :home,
    }))) fails e and e.message.contains("can't be a house")
  })
}

test "a job can't be fed from itself, or from anything beyond it" {
  play(() => {
    looping = Server.planning.update(1, Edit.of(pole, Plan { ..pole, feeder: each(1, 2) }))
    expect foreman_with_line().send(looping) fails e and e.message.contains("would make a loop")
  })
}

test "two foremen who each feed one pole from the other can't make a loop between them" (
  lags: [Lag; 2],
) {
  play(() => {
    foremen = [signed_in("foreman"), invited("karim", :foreman).0]
    for foreman in foremen { _ = foreman.send(Server.planning.add(pole)) }
    replies = race(lags, i => {
      fed_from_other = Plan { ..pole, feeder: 2 - i }
      foremen[i].post_call(Server.planning.update(i + 1, Edit.of(pole, fed_from_other)))
    })

    winner = only_winner(replies)
    expect replies[1 - winner].contains("would make a loop")
    expect row_for(foremen[0], winner + 1).feeder == 2 - winner
    expect row_for(foremen[0], 2 - winner).feeder is none
  })
}

test "a pole isn't removed just as someone claims it, or feeds a job from it" (
  lags: [Lag; 2],
  is_claimed: Bool,
) {
  play(() => {
    (foreman, (karim, _)) = (signed_in("foreman"), invited("karim", :foreman))
    _ = foreman.send(Server.planning.add(pole))
    claiming = step_call(:claim_job, JobVersion { id: 1, revision: 1 })
    replies = race(lags, i => {
      if i == 0 { return foreman.post_call(removal(1)) }
      if is_claimed {
        karim.post_call(claiming)
      } else {
        karim.post_call(Server.planning.add(span))
      }
    })

    left = foreman.send(Server.jobs.list()).rows.map(row => row.status.name).join(" ")
    expect left == ["", if is_claimed { "claimed" } else { "open open" }][only_winner(replies)]
  })
}

test "an edit or a removal from a screen that's out of date is refused" {
  play(() => {
    foreman = foreman_with_line()
    _ = foreman.send(Server.planning.update(3, Edit.of(house, Plan { ..house, hours: 4.0 })))
    expect foreman.send(Server.planning.update(3, Edit.of(house, Plan {
      ..house,
      hours: 5.0,
    }))) fails e and e.code == "changed_elsewhere"

    expect foreman.send(removal(3)) fails e and e.code == "changed_elsewhere"
  })
}

// Each job of the line was added by the event that has its number.
fn removal(id: JobId) -> calls.ExportCall<()> {
  Server.planning.remove(Seen.of(JobVersion { id, revision: id }))
}

test "a job is removed only once it feeds nothing, and its number isn't used again" {
  play(() => {
    foreman = foreman_with_line()
    expect foreman.send(removal(2)) fails e and e.message.contains("Move or remove them first")
    foreman.send(removal(3))
    foreman.send(removal(2))
    expect foreman.send(removal(2)) fails e and e.kind is :not_found
    expect foreman.send(Server.planning.add(span)) == 4
  })
}

test "only the foreman edits or removes a job" {
  play(() => {
    (_, (other, _)) = (foreman_with_line(), invited("ali", each(:waiting, :crew, :inspector)))
    expect other.send(removal(3)) fails e and e.kind is :forbidden
    expect other.send(Server.planning.update(3, Edit.of(house, span))) fails e
      and e.kind is :forbidden
  })
}

// ## Through the page

test "the foreman puts a new pole into the middle of a line" with test_tabs {
  play(() => {
    tab = foreman_with_line().open_tab("/jobs/2")
    tab.click("Add a job from here")
    tab.type("Name", "Lane pole")
    tab.type("Estimated hours", "3")
    tab.click("Add job")
    tab.visit("/jobs/3")
    tab.click("Edit")
    tab.type("Fed from", "Lane pole (no. 4)")
    tab.click("Save")
    expect tab.texts(css(".route a")) == ["Bazar pole", "Bazar span", "Lane pole", "Amena"]
    tab.visit("/jobs/2/edit")
    expect tab.texts(css("option")) == ["The supply", "Bazar pole (no. 1)"]
    expect not tab.is_visible("Remove this job")
  })
}

test "the foreman removes a job, after being asked" with test_tabs {
  play(() => {
    tab = foreman_with_line().open_tab("/jobs/3/edit")
    tab.click("Remove this job")
    tab.click("Remove")
    expect tab.texts(css("tbody a")) == ["Bazar pole", "Bazar span"]
  })
}

test "a passed job's name can be corrected, and it stays ready" with test_tabs {
  play(() => {
    team = team_at_work()
    tab = team.foreman.open_tab("/jobs/2/edit")
    expect tab.is_disabled("Fed from")
    tab.type("Name", "Amena Begum")
    tab.click("Save")
    expect team.ready_homes() == ["Amena Begum"]
    expect not team.rafiq.open_tab("/jobs/2").is_visible("Edit")
  })
}

test "an edit can still be saved if the job is finished while the foreman is moving it"
    with test_tabs {
  play(() => {
    team = team_at_work()
    tab = team.foreman.open_tab("/jobs/11/edit")
    tab.type("Fed from", "Bazar pole (no. 1)")
    tab.type("Note for the crew", "Mind the pond.")
    act(team.salma, :finish, 11)
    test_tabs.wait(15s)
    tab.click("Save")
    row = row_for(team.foreman, 11)
    expect (row.note, row.feeder_name) == ("Mind the pond.", "Ghat span")
  })
}

test "whatever has been typed, and however far the work has got, Save saves what the form shows"
    with test_tabs {
  play(() => {
    team = new_team()
    team.add(:pole, "Bazar pole", 3.0, none)
    team.add(:home, "Amena", 2.0, none)
    tab = team.foreman.open_tab("/jobs/2/edit")
    (new_kind, new_feeder) = (each(false, true), each(false, true))
    if new_kind { tab.click("Pole") }
    if new_feeder { tab.type("Fed from", "Bazar pole (no. 1)") }
    tab.type("Name", "Amena Begum")
    each(act(team.rafiq, :claim_job, 2), team.build(2), team.complete(2))
    test_tabs.wait(15s)

    is_open_to_change = row_for(team.foreman, 2).status is :claimed
    (is_pole, is_moved) = (new_kind and is_open_to_change, new_feeder and is_open_to_change)
    expect tab.is_checked("Pole") == is_pole and (tab.value("Fed from") == "1") == is_moved
    tab.click("Save")
    row = row_for(team.foreman, 2)
    expect (row.name, row.kind is :pole, row.feeder == 1) == ("Amena Begum", is_pole, is_moved)
  })
}
