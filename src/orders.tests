// The server's drafts, and issuing and ending an order.
import server/scenarios
import ../share/order_terms { CrewHours }
import ../share/plans { Plan }
import ./fixtures { Lag, Team, act, new_team, race, team_awaiting_orders }
import ./activity
import ./main { play }
import ./people { invited }

with scenarios

// ## Drafts

fn names_of(rows: [JobRow]) -> Text { rows.map(row => row.name).join(" ") }
fn numbers(rows: [JobRow]) -> List<JobId> { rows.map(row => row.id) }

fn drafted(
  team: Team,
  hours: CrewHours,
  promised: List<JobId> = [],
  left_out: List<JobId> = [],
) -> Text {
  match team.foreman.send(Server.orders.draft(OrderTerms { hours, promised, left_out })) {
    :drafted(it) => "{names_of(it.listing.homes)}: {it.offer.used} used, {it.spare} spare"
    :clash(home, job) => "{home.name} needs {job.name}"
    :needs_hours(needed) => "{needed} needed"
    :no_home_fits => "no home fits"
  }
}

test "a draft has as many homes as the hours allow" {
  play(() => {
    team = team_awaiting_orders()
    expect drafted(team, 8.0) == "Habib Chandni Dulal Eshita Faruk: 8.0 used, 0.0 spare"
    expect drafted(team, 7.9) == "Habib Chandni Dulal Eshita: 7.0 used, 0.9 spare"
    expect drafted(team, 9_999.0)
      == "Amena Babul Habib Chandni Dulal Eshita Faruk Gita Clinic: 23.0 used, 9976.0 spare"

    expect team.foreman.send(Server.orders.draft(OrderTerms { hours: 8.0 })) is :drafted(it)
      and numbers(it.listing.to_build) == [5, 6, 7, 8, 9]
      and numbers(it.listing.to_inspect) == [4]
  })
}

test "the server takes hours from 0.1 to 9,999, in tenths" {
  play(() => {
    foreman = new_team().foreman
    statuses = ["0.1", "9999", "0", "0.25", "10000", "-1"].map(hours => {
      foreman.post("/_calls/orders/draft", `{"terms":{"hours":` + hours + "}}").status()
    })

    expect statuses == [200, 200, 400, 400, 400, 400]
  })
}

test "a tie goes to fewer hours, and then to the first home in the drawing" {
  play(() => {
    team = team_awaiting_orders()
    expect drafted(team, 6.0) == "Amena Babul Habib: 6.0 used, 0.0 spare"
    team.replan(2, plan => Plan { ..plan, hours: 3.5 })
    expect drafted(team, 6.5) == "Habib Chandni Dulal: 6.0 used, 0.5 spare"
  })
}

test "a tie goes by the drawing, and not by the jobs' numbers" {
  play(() => {
    team = new_team()
    team.add(:pole, "Pole", 1.0, none)
    team.add(:home, "Amena", 2.0, none)
    team.add(:home, "Babul", 1.0, 1)
    expect drafted(team, 2.0) == "Babul: 2.0 used, 0.0 spare"
  })
}

test "a home that only waits for the inspector costs nothing, and one that's ready isn't drafted" {
  play(() => {
    team = team_awaiting_orders()
    for promised in [List<JobId>(), [4]] {
      expect drafted(team, 0.1, promised: promised) == "Habib: 0.0 used, 0.1 spare"
    }

    act(team.nasrin, :pass, 4)
    for promised in [List<JobId>(), [4]] {
      expect drafted(team, 2.9, promised: promised) == "no home fits"
    }
  })
}

test "a draft keeps to the promises and the jobs left out, or says why it can't" {
  play(() => {
    team = team_awaiting_orders()
    expect drafted(team, 12.0, promised: [12]) == "Amena Habib Gita Clinic: 12.0 used, 0.0 spare"
    expect drafted(team, 8.0, promised: [12]) == "9.0 needed"
    expect drafted(team, 11.0, left_out: [5, 1]) == "Amena Babul Habib Gita: 11.0 used, 0.0 spare"
    for hours in [CrewHours(0.1), 99.0] {
      expect drafted(team, hours, promised: [12], left_out: [10]) == "Clinic needs Ghat span"
    }

    // Habib has no hours left, but hasn't passed.
    expect drafted(team, 0.1, left_out: [4]) == "no home fits"
    expect drafted(team, 9.0, promised: [12, 4], left_out: [10, 4]) == "Habib needs Habib"
  })
}

test "a promise counts once, and only for a house that's on the list" {
  play(() => {
    team = team_awaiting_orders()
    expect drafted(team, 8.0, promised: [12, 12]) == "9.0 needed"
    team.remove(12)
    expect drafted(team, 8.0, promised: [12, 10], left_out: [12, 10]) == drafted(team, 8.0)
  })
}

// ## Issuing and ending

test "a draft isn't issued once its homes or its hours have changed, or it has gone" {
  play(() => {
    team = team_awaiting_orders()
    (for_8, for_7, for_habib) = (team.issuing(8.0), team.issuing(7.9), team.issuing(0.1))
    team.replan(6, plan => Plan { ..plan, hours: 0.5 })
    expect team.foreman.send(for_8) fails e and e.message.contains("draft has changed")
    team.replan(6, plan => Plan { ..plan, hours: 1.0 })
    act(team.nasrin, :send_back, 4)
    for call in [for_8, for_7, for_habib] {
      expect team.foreman.send(call) fails e and e.message.contains("draft has changed")
    }

    expect drafted(team, 8.0) == "Chandni Dulal Eshita Faruk: 8.0 used, 0.0 spare"
    expect team.order_standing() == "no order"
  })
}

test "a draft is still issued after changes that leave its homes and hours alone" {
  play(() => {
    team = team_awaiting_orders()
    issuing = team.issuing(99.0)
    act(team.salma, :claim_job, 5)
    team.replan(2, plan => Plan { ..plan, name: "Amina", feeder: 10 })
    team.foreman.send(issuing)
    expect team.order_standing() == "0 of 9 ready, jobs 3 4 5 6 7 8 9 10 2 12, 23.0 left of 99.0"
  })
}

test "a late End leaves a newer order alone, even one with the same homes" {
  play(() => {
    team = team_awaiting_orders()
    team.issue(8.0)
    late = team.ending()
    team.issue(6.0)
    expect team.foreman.send(late) fails e and e.message.contains("replaced")
    expect team.order_standing() == "0 of 3 ready, jobs 2 3 4, 6.0 left of 6.0"
    team.foreman.send(team.ending())
    expect team.foreman.send(late) fails e and e.message.contains("already been ended")
    expect team.order_standing() == "no order"
    team.issue(8.0)
    expect team.foreman.send(late) fails e and e.message.contains("replaced")
  })
}

test "only the foreman drafts, issues or ends an order, and that changes no job and no history" {
  play(() => {
    (team, waiting) = (team_awaiting_orders(), invited("mal", :waiting).0)
    (listed, history) = (Server.jobs.list(), Server.activity.recent(none, none))
    before = (team.salma.send(listed), team.salma.send(history))
    team.issue(8.0)
    for other in [team.salma, team.nasrin, waiting] {
      expect other.send(Server.orders.draft(OrderTerms { hours: 6.0 })) fails e
        and e.kind is :forbidden
      expect other.send(team.issuing(6.0)) fails e and e.kind is :forbidden
      expect other.send(team.ending()) fails e and e.kind is :forbidden
    }

    expect waiting.send(Server.orders.current()) fails e and e.kind is :forbidden
    expect team.nasrin.send(Server.orders.current()).order?.progress.homes == [4, 6, 7, 8, 9]
    team.foreman.send(team.ending())
    expect (team.salma.send(listed), team.salma.send(history)) == before
  })
}

test "one foreman's End never ends the order that another is issuing" (a: Lag, b: Lag, c: Lag) {
  set_time_limit(2m)
  play(() => {
    (team, second) = (new_team(), invited("karim", :foreman).0)
    team.add(:home, "Amena", 2.0, none)
    team.issue(2.0)
    (ending, issuing) = (team.ending(), team.issuing(3.0))
    replies = race([a, b, c], i => match i {
      0 => second.post_call(issuing)
      1 => second.post_call(ending)
      else => team.foreman.post_call(ending)
    })

    expect replies[0].status() == 200 and replies.all(reply => reply.status() < 500)
    expect replies.count(reply => reply.status() == 200) <= 2
    expect team.order_standing() == "0 of 1 ready, jobs 1, 2.0 left of 3.0"
  })
}
