// How an order's progress follows the village.
import server/scenarios { kill, start }
import ../share/plans { Plan }
import ./fixtures { act, new_team, team_awaiting_orders }
import ./main { play }
import ./orders

with scenarios

test "an order lasts through a restart, and counts only its own homes" {
  play(() => {
    team = team_awaiting_orders()
    team.issue(8.0)
    kill()
    start([])
    expect team.order_standing() == "0 of 5 ready, jobs 4 5 6 7 8 9, 8.0 left of 8.0"
    for id in [2, 5] { team.build(id) }
    act(team.nasrin, :pass, 2)
    expect team.order_standing() == "0 of 5 ready, jobs 4 5 6 7 8 9, 4.0 left of 8.0"

    // Chandni is wired, but cut off until the School span passes.
    team.complete(6)
    act(team.nasrin, :pass, 4)
    expect team.order_standing() == "1 of 5 ready, jobs 5 7 8 9, 3.0 left of 8.0"
  })
}

test "a job that's reopened on the way to its homes joins an order that was done" {
  play(() => {
    team = team_awaiting_orders()
    team.issue(8.0)
    act(team.nasrin, :pass, 4)
    for id in 5..=9 { team.complete(id) }
    expect team.order_standing() == "5 of 5 ready, done, 0.0 left of 8.0"
    act(team.nasrin, :reopen, 1)
    expect team.order_standing() == "0 of 5 ready, jobs 1, 3.0 left of 8.0"
    team.complete(1)
    expect team.order_standing() == "5 of 5 ready, done, 0.0 left of 8.0"
  })
}

test "an order follows removals, moves and edits" {
  play(() => {
    team = team_awaiting_orders()
    team.issue(8.0)
    team.remove(9)
    team.replan(8, plan => Plan { ..plan, feeder: 10 })
    expect team.order_standing() == "0 of 4 ready, jobs 4 5 6 7 10 8, 12.0 left of 8.0"
    expect team.salma.send(Server.orders.current()).order?.progress.homes == [4, 6, 7, 8]

    team.replan(8, plan => Plan { ..plan, kind: :pole })
    expect team.order_standing() == "0 of 3 ready, jobs 4 5 6 7, 6.0 left of 8.0"
    team.replan(8, plan => Plan { ..plan, kind: :home, hours: 2.5 })
    expect team.order_standing() == "0 of 4 ready, jobs 4 5 6 7 10 8, 13.5 left of 8.0"
  })
}

test "an order whose homes have all gone is done" {
  play(() => {
    team = new_team()
    team.add(:home, "Amena", 2.0, none)
    team.issue(3.0)
    team.remove(1)
    expect team.order_standing() == "0 of 0 ready, done, 0.0 left of 3.0"
  })
}
