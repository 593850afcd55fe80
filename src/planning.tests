import server/scenarios { TestClient, anonymous }
import ./account { joined, signed_in }
import ./fixtures { Lag, only_winner, race, row_for, step_call, team_at_work }
import ./main { play }
import ./people { invited }

with scenarios

const pole = Plan { kind: :pole, name: "Bazar pole", hours: 3.0, feeder: none }

test "only the foreman adds jobs, which are numbered from 1" {
  play(() => {
    adding = Server.planning.add(pole)
    expect anonymous().send(adding) fails e and e.kind is :signed_out
    for other in [joined("mal"), invited("rafiq", :crew).0, invited("nasrin", :inspector).0] {
      expect other.send(adding) fails e and e.kind is :forbidden
    }

    foreman = signed_in("foreman")
    expect foreman.send(adding) == 1 and foreman.send(adding) == 2
  })
}

const span = Plan { kind: :span, name: "Bazar span", hours: 2.0, feeder: 1 }
const house = Plan { kind: :home, name: "Amena", hours: 1.5, feeder: 2 }

// Lists a pole, a span and a house in a line, as jobs 1 to 3.
pub fn foreman_with_line() -> TestClient {
  foreman = signed_in("foreman")
  for plan in [pole, span, house] { _ = foreman.send(Server.planning.add(plan)) }
  foreman
}

test "a job can't be fed from a house, or from a job that isn't there" {
  play(() => {
    foreman = foreman_with_line()
    expect foreman.send(Server.planning.add(Plan { ..house, feeder: 3 })) fails e
      and e.message.contains("A house can't feed")
    expect foreman.send(Server.planning.add(Plan { ..house, feeder: each(0, 4, -1) })) fails e
      and e.message.contains("isn't on the list")
    expect foreman.send(Server.planning.update(2, Edit.of(span, Plan {
      ..span,
      kind: :home,
    }))) fails e and e.message.contains("can't be a house")
  })
}

test "a job can't be fed from itself, or from anything beyond it" {
  play(() => {
    looping = Server.planning.update(1, Edit.of(pole, Plan { ..pole, feeder: each(1, 2) }))
    expect foreman_with_line().send(looping) fails e and e.message.contains("would make a loop")
  })
}

test "two foremen who each feed one pole from the other can't make a loop between them" (
  lags: [Lag; 2],
) {
  play(() => {
    foremen = [signed_in("foreman"), invited("karim", :foreman).0]
    for foreman in foremen { _ = foreman.send(Server.planning.add(pole)) }
    replies = race(lags, i => {
      fed_from_other = Plan { ..pole, feeder: 2 - i }
      foremen[i].post_call(Server.planning.update(i + 1, Edit.of(pole, fed_from_other)))
    })

    winner = only_winner(replies)
    expect replies[1 - winner].contains("would make a loop")
    expect row_for(foremen[0], winner + 1).feeder == 2 - winner
    expect row_for(foremen[0], 2 - winner).feeder is none
  })
}

test "a pole isn't removed just as someone claims it, or feeds a job from it" (
  lags: [Lag; 2],
  is_claimed: Bool,
) {
  play(() => {
    (foreman, (karim, _)) = (signed_in("foreman"), invited("karim", :foreman))
    _ = foreman.send(Server.planning.add(pole))
    claiming = step_call(:claim_job, JobVersion { id: 1, revision: 1 })
    replies = race(lags, i => {
      if i == 0 { return foreman.post_call(removal(1)) }
      if is_claimed {
        karim.post_call(claiming)
      } else {
        karim.post_call(Server.planning.add(span))
      }
    })

    left = foreman.send(Server.jobs.list()).rows.map(row => row.status.name).join(" ")
    expect left == ["", if is_claimed { "claimed" } else { "open open" }][only_winner(replies)]
  })
}

test "an edit or a removal from a screen that's out of date is refused" {
  play(() => {
    foreman = foreman_with_line()
    _ = foreman.send(Server.planning.update(3, Edit.of(house, Plan { ..house, hours: 4.0 })))
    expect foreman.send(Server.planning.update(3, Edit.of(house, Plan {
      ..house,
      hours: 5.0,
    }))) fails e and e.code == "changed_elsewhere"

    expect foreman.send(removal(3)) fails e and e.code == "changed_elsewhere"
  })
}

// Each job of the line was added by the event that has its number.
fn removal(id: JobId) -> calls.ExportCall<()> {
  Server.planning.remove(Seen.of(JobVersion { id, revision: id }))
}

test "a job is removed only once it feeds nothing, and its number isn't used again" {
  play(() => {
    foreman = foreman_with_line()
    expect foreman.send(removal(2)) fails e and e.message.contains("Move or remove them first")
    foreman.send(removal(3))
    foreman.send(removal(2))
    expect foreman.send(removal(2)) fails e and e.kind is :not_found
    expect foreman.send(Server.planning.add(span)) == 4
  })
}

test "only the foreman edits or removes a job" {
  play(() => {
    (_, (other, _)) = (foreman_with_line(), invited("ali", each(:waiting, :crew, :inspector)))
    expect other.send(removal(3)) fails e and e.kind is :forbidden
    expect other.send(Server.planning.update(3, Edit.of(house, span))) fails e
      and e.kind is :forbidden
  })
}

test "the foreman can't make a home ready by moving it, or by removing a job in hand" {
  play(() => {
    team = team_at_work()
    gita = Plan { kind: :home, name: "Gita", hours: 2.0, feeder: 11 }
    moving = Server.planning.update(12, Edit.of(gita, Plan { ..gita, feeder: 1 }))
    expect team.foreman.send(moving) fails e and e.message.contains("has been built")
    for id in [11, 12, 13] {
      removing = Server.planning.remove(Seen.of(row_for(team.foreman, id).version))
      expect team.foreman.send(removing) fails e and e.message.contains("has begun")
    }
  })
}
