// These call the server directly, as anyone could.
import server/scenarios { anonymous, kill, start }
import ./account { joined }
import ./activity
import ./details
import ./fixtures { Lag, act, new_team, only_winner, race, row_for, step_call, team_at_work }
import ./main { play }
import ./people

with scenarios

test "a home is ready only once it and its whole line have passed" {
  play(() => {
    team = team_at_work()
    expect team.ready_homes() == ["Amena"]
    team.build(4)
    expect team.ready_homes() == ["Amena"]
    act(team.nasrin, :pass, 4)
    expect team.ready_homes() == ["Amena", "Chandni", "Dulal", "Eshita"]
  })
}

test "reopening a job darkens just the homes that it feeds, until it passes again" {
  play(() => {
    team = team_at_work()
    team.complete(4)
    cases: List<(Int, Text)> = [
      (1, ""),
      (4, "Amena"),
      (7, "Amena Chandni Eshita"),
      (12, "Amena Chandni Dulal Eshita"),
    ]
    for (id, still_ready) in cases {
      act(team.nasrin, :reopen, id)
      expect team.ready_homes().join(" ") == still_ready
      team.complete(id)
      expect team.ready_homes().size == 4
    }
  })
}

test "someone who becomes an inspector can't pass a job that they ever held" {
  play(() => {
    team = team_at_work()
    act(team.rafiq, :claim_job, 3)
    act(team.rafiq, :hand_back, 3)
    act(team.salma, :claim_job, 3)
    for id in [3, 11] { act(team.salma, :finish, id) }
    team.foreman.send(Server.people.set_role(team.rafiq_id, :inspector))
    for id in [3, 10] {
      expect act(team.rafiq, :pass, id) fails e and e.message.contains("You worked on this job")
      act(team.nasrin, :pass, id)
    }

    act(team.rafiq, :pass, 11)
  })
}

test "each person is offered just their own steps, and the server refuses the rest" {
  play(() => {
    team = team_at_work()

    // These are for a job that's open, one that Salma holds, one that Rafiq finished, and one that
    // passed.
    offers = [
      (team.foreman, ["claim_job", "hand_back help", "", "reopen"]),
      (team.rafiq, ["claim_job", "help", "resume", ""]),
      (team.salma, ["claim_job", "hand_back finish", "", ""]),
      (team.nasrin, ["", "", "pass send_back", "reopen"]),
    ]
    for (member, offered) in offers {
      for i, id in [3, 11, 10, 1] {
        row = row_for(member, id)
        expect row.steps.map(step => step.name).join(" ") == offered[i]
        for step in Step.all.filter(it => not row.steps.has(it)) {
          expect member.send(step_call(step, row.version)) fails e and e.kind is :forbidden
        }
      }
    }
  })
}

test "a stranger can take no step, and nor can someone who has been put out of the crew" {
  play(() => {
    (team, stranger) = (team_at_work(), joined("mal"))
    act(team.rafiq, :claim_job, 3)
    team.foreman.send(Server.people.set_role(team.rafiq_id, :waiting))
    for step in Step.all {
      call = step_call(step, row_for(team.foreman, 3).version)
      expect anonymous().send(call) fails e and e.kind is :signed_out
      expect stranger.send(call) fails e and e.message.contains("hasn't let you in")
      expect team.rafiq.send(call) fails e and e.message.contains("hasn't let you in")
    }

    act(team.foreman, :hand_back, 3)
    act(team.salma, :claim_job, 3)
  })
}

test "of three people who claim a job at once, one gets it" (lags: [Lag; 3]) {
  play(() => {
    team = new_team()
    team.add(:pole, "Bazar pole", 3.0, none)
    call = step_call(:claim_job, row_for(team.rafiq, 1).version)
    rivals = [team.rafiq, team.salma, team.foreman]
    replies = race(lags, i => rivals[i].post_call(call))
    expect replies.count(reply => reply.contains("already been claimed")) == 2
    expect row_for(team.rafiq, 1).worker == ["rafiq", "salma", "Foreman"][only_winner(replies)]
  })
}

test "of a pass, a sending back and a change of mind at once, just one happens" (lags: [Lag; 3]) {
  play(() => {
    team = new_team()
    team.add(:home, "Amena", 2.0, none)
    team.build(1)
    version = row_for(team.nasrin, 1).version
    rivals = [(team.nasrin, Step.pass), (team.nasrin, Step.send_back), (team.rafiq, Step.resume)]
    winner = only_winner(race(lags, i => rivals[i].0.post_call(step_call(rivals[i].1, version))))
    home = team.foreman.send(Server.details.of_job(1))
    expect home.row.status.name == ["ready", "redo", "claimed"][winner]
    expect team.foreman.send(Server.activity.recent(1, none)).events.map(event => event.what.name)
      == [["passed", "sent_back", "resumed"][winner], "finished", "claimed", "added"]
  })
}

test "a late pass doesn't cover work that was redone after the inspector saw it" {
  play(() => {
    team = team_at_work()
    late_pass = step_call(:pass, row_for(team.nasrin, 13).version)
    act(team.rafiq, :resume, 13)
    act(team.rafiq, :finish, 13)
    expect team.nasrin.send(late_pass) fails e and e.code == "changed_elsewhere"
  })
}

test "a pass is saved once, through crashes, disk faults and a restart" {
  play(() => {
    team = new_team()
    team.add(:home, "Amena", 2.0, none)
    team.build(1)
    passing = step_call(:pass, row_for(team.nasrin, 1).version)
    same_call = team.nasrin.with_header("idempotency-key", "first-pass")
    _ = simulate(() => same_call.post_call(passing))
    same_call.send(passing)
    kill()
    start([])
    expect team.ready_homes() == ["Amena"] and row_for(team.nasrin, 1).version.revision == 4
  })
}
