// Helping on someone else's job.
import test_tabs { css }
import server/scenarios { TestClient, becomes_true, kill, start }
import ../share/plans { Plan }
import ./activity
import ./board
import ./fixtures { Lag, Team, act, new_team, only_winner, race, rename, row_for, step_call }
import ./job { Step }
import ./main { play }
import ./paths
import ./people { invited }

with scenarios

// Returns the team, Karim, who is in the crew too, and his account's id.
//  1 Bazar pole       passed, 3 hours
//     2 School span   claimed by Rafiq, 4 hours
//        3 Chandni       passed, 1 hour
//        4 Dulal         open, 1 hour
fn team_at_school() -> (Team, TestClient, Text) {
  (team, (karim, karim_id)) = (new_team(), invited("karim"))
  team.add(:pole, "Bazar pole", 3.0, none)
  team.add(:span, "School span", 4.0, 1)
  for name in ["Chandni", "Dulal"] { team.add(:home, name, 1.0, 2) }
  for id in [1, 3] { team.complete(id) }
  act(team.rafiq, :claim_job, 2)
  (team, karim, karim_id)
}

// The lines of the history since `team_at_school`, oldest first.
fn Team.new_lines(self) -> List<Text> {
  events = @nasrin.send(Server.activity.recent(none, none)).events.filter(it => it.number > 11)
  events.reversed().map(it => "{it.person} {it.what.verb} {it.job_name}")
}

// Tries a step from a screen that's up to date, and returns why it's refused.
fn Team.refusal(self, member: TestClient, step: Step, id: Int) -> Text {
  member.send(step_call(step, row_for(@foreman, id).version)) catch e { return e.message }
  "accepted"
}

test "helpers are listed in the order that they started, and each start and stop is recorded" {
  play(() => {
    (team, karim, _) = team_at_school()
    for member in [karim, team.salma] { act(member, :help, 2) }
    kill()
    start([])
    expect team.helpers_on(2) == ["karim", "salma"]
    act(karim, :stop_helping, 2)
    expect team.helpers_on(2) == ["salma"]
    act(karim, :help, 2)
    expect team.helpers_on(2) == ["salma", "karim"] and row_for(karim, 2).worker == "rafiq"
    expect team.new_lines() == [
      "karim began helping on School span",
      "salma began helping on School span",
      "karim stopped helping on School span",
      "karim began helping on School span",
    ]
  })
}

test "only the crew and the foreman help, once each, on a job that someone else has claimed" {
  play(() => {
    ((team, karim, _), waiting) = (team_at_school(), invited("mal", :waiting).0)
    act(team.salma, :help, 2)
    expect team.refusal(team.salma, :help, 2) == "You're already helping on that job."
    expect team.refusal(karim, :stop_helping, 2) == "You aren't helping on that job."
    expect team.refusal(team.rafiq, :help, 2) == "You hold that job yourself."
    expect team.refusal(waiting, :help, 2) == "The foreman hasn't let you in yet."
    expect team.refusal(team.nasrin, :help, 2) == "Only the crew and the foreman can help on a job."
    expect team.refusal(team.salma, :help, 4) == "Nobody has claimed that job."
    expect team.refusal(team.salma, :help, 1) == "That job has already passed."
    expect team.new_lines() == ["salma began helping on School span"]
    act(team.foreman, :help, 2)
    expect team.helpers_on(2) == ["salma", "Foreman"]
  })
}

test "a helper takes none of the holder's steps, and stays listed until the job is open again" {
  play(() => {
    (team, karim, _) = team_at_school()
    act(team.salma, :help, 2)
    for step in [Step.finish, :hand_back] {
      expect team.refusal(team.salma, step, 2) == "Someone else holds that job."
    }

    act(team.rafiq, :finish, 2)
    expect team.helpers_on(2) == ["salma"]
    expect team.refusal(team.salma, :resume, 2) == "Someone else holds that job."
    expect team.refusal(team.salma, :stop_helping, 2).contains("That job is finished")
    expect team.refusal(karim, :help, 2).contains("That job is finished")
    each(act(team.nasrin, :send_back, 2), act(team.rafiq, :resume, 2))
    expect team.helpers_on(2) == ["salma"] and row_for(karim, 2).worker == "rafiq"
    act(karim, :help, 2)
    act(team.salma, :stop_helping, 2)
    expect team.helpers_on(2) == ["karim"]
  })
}

test "handing a job back clears its helpers, with no line of its own" {
  play(() => {
    (team, karim, _) = team_at_school()
    for member in [team.salma, karim] { act(member, :help, 2) }
    act(team.rafiq, :hand_back, 2)
    expect team.new_lines()[2..] == ["rafiq handed back School span"]
    expect row_for(karim, 2).status is :open and team.helpers_on(2) == []
    act(team.salma, :claim_job, 2)
    expect team.helpers_on(2) == []
  })
}

test "a job keeps its helpers when it passes, and loses them when it's reopened" {
  play(() => {
    (team, _, _) = team_at_school()
    act(team.salma, :help, 2)
    act(team.rafiq, :finish, 2)
    act(team.nasrin, :pass, 2)
    expect team.ready_homes() == ["Chandni"] and team.helpers_on(2) == ["salma"]
    act(team.foreman, :reopen, 2)
    expect row_for(team.salma, 3).status is :cut_off and team.helpers_on(2) == []
    expect team.new_lines()[3..] == ["Foreman reopened School span"]
  })
}

test "helping changes no hours, no path and no work order" {
  play(() => {
    (team, karim, _) = team_at_school()
    team.issue(4.0)
    before = team.nasrin.send(Server.paths.outlook())
    for member in [team.salma, karim] { act(member, :help, 2) }
    shown = team.nasrin.send(Server.board.overview(none))
    expect shown.totals.hours_left == 5.0 and (shown.best[0].homes, shown.best[0].hours) == (2, 5.0)
    expect shown.order is some(order)
      and (order.homes, order.ready, order.hours_left) == ([3], 0, 4.0)
    expect team.nasrin.send(Server.paths.outlook()) == before
  })
}

test "someone who becomes an inspector can't pass a job that they ever helped on" {
  play(() => {
    (team, karim, karim_id) = team_at_school()
    act(karim, :help, 2)
    team.foreman.send(Server.people.set_role(karim_id, :inspector))
    if each(false, true) { act(karim, :stop_helping, 2) }
    if each(false, true) {
      for step in [Step.hand_back, :claim_job] { act(team.rafiq, step, 2) }
    }

    act(team.rafiq, :finish, 2)
    expect team.refusal(karim, :pass, 2).contains("You worked on this job")
    act(team.nasrin, :pass, 2)
  })
}

test "a late Help doesn't join whoever has claimed the job since" {
  play(() => {
    (team, karim, _) = team_at_school()
    late_help = step_call(:help, row_for(karim, 2).version)
    act(team.rafiq, :hand_back, 2)
    act(team.salma, :claim_job, 2)
    expect karim.send(late_help) fails e and e.code == "changed_elsewhere"
  })
}

// Rafiq holds the one job. A race plays its scene many times, so this is as small as it can be.
fn team_at_pole() -> Team {
  team = new_team()
  team.add(:pole, "Bazar pole", 3.0, none)
  act(team.rafiq, :claim_job, 1)
  team
}

test "two people who press Help at once are both listed, once each" (lags: [Lag; 3]) {
  play(() => {
    team = team_at_pole()
    call = step_call(:help, row_for(team.salma, 1).version)
    gang = [team.foreman, team.salma, team.salma]
    replies = race(lags, i => gang[i].post_call(call))
    expect replies[0].status() == 200
    _ = only_winner(replies[1..])
    expect team.helpers_on(1).sorted() == ["Foreman", "salma"]
  })
}

test "help never stops the holder's press, and none is added after it" (lags: [Lag; 3]) {
  step: Step = each(:finish, :hand_back)
  play(() => {
    team = team_at_pole()
    act(team.foreman, :help, 1)
    version = row_for(team.rafiq, 1).version
    rivals = [(team.rafiq, step), (team.salma, Step.help), (team.foreman, Step.stop_helping)]
    replies = race(lags, i => rivals[i].0.post_call(step_call(rivals[i].1, version)))
    expect replies[0].status() == 200 and replies.all(reply => reply.status() is 200 | 403)

    var listed = List<Text>()
    if replies[2].status() != 200 { listed.push("Foreman") }
    if replies[1].status() == 200 { listed.push("salma") }
    expect team.helpers_on(1) == if step is :finish { listed } else { [] }
    events = team.rafiq.send(Server.activity.recent(1, none)).events
    expect events[0].person == "rafiq"
      and events.size == 3 + replies.count(reply => reply.status() == 200)
  })
}

// ## The screens

test "a job's screen has Help and Stop helping, and shows everyone its holder and then its helpers"
    with test_tabs {
  play(() => {
    (team, karim, _) = team_at_school()
    tab = karim.open_tab("/jobs/2")
    expect tab.texts(css("main > header button")) == ["Help"] and tab.count(css(".helpers")) == 0
    tab.click("Help on School span")
    expect tab.texts(css("main > header button")) == ["Stop helping"]
    team.salma.open_tab("/jobs/2").click("Help on School span")
    kill()
    start([])
    for member in [karim, team.salma, team.rafiq, team.nasrin, team.foreman] {
      seen = member.open_tab("/jobs/2")
      expect seen.texts(css("hgroup p"))
        == ["Cable span · job 2 · about 4 h · rafiq", "Helped by karim and salma"]
      expect seen.texts(css(".events p"))[0] == "salma began helping on School span"
    }

    tab.click("Stop helping on School span")
    expect tab.is_visible("Helped by salma")
    expect tab.texts(css(".events p"))[0] == "karim stopped helping on School span"
    tab.click("Help on School span")
    rename(team.salma, "Salma Begum")
    expect becomes_true(15s, () => tab.is_visible("Helped by Salma Begum and karim"))
    act(team.rafiq, :finish, 2)
    expect becomes_true(15s, () => tab.count(css("main > header button")) == 0)
    expect tab.is_visible("Helped by Salma Begum and karim")
  })
}

test "a press goes through though someone began helping while the screen was open" with test_tabs {
  play(() => {
    (team, karim, _) = team_at_school()
    (holder, helper) = (team.rafiq.open_tab("/jobs/2"), karim.open_tab("/jobs/2"))
    for tab in [holder, helper] { tab.hide() }
    act(team.salma, :help, 2)
    for tab in [holder, helper] { tab.show() }
    helper.click("Help on School span")
    holder.click("Finish School span")
    expect row_for(karim, 2).status is :finished and team.helpers_on(2) == ["salma", "karim"]
  })
}

test "My work has a job under Helping with just while it's claimed, and only its holder has it in hand"
    with test_tabs {
  play(() => {
    (team, karim, _) = team_at_school()
    for member in [karim, team.salma] { act(member, :help, 2) }
    kill()
    start([])
    (his, hers, holder) =
      (karim.open_tab("/work"), team.salma.open_tab("/work"), team.rafiq.open_tab("/work"))
    for tab in [his, hers] {
      expect tab.is_visible("Helping with") and tab.texts(css(".helping a")) == ["School span"]
      expect tab.texts(css(".helping small")) == ["4 h · from Bazar pole · rafiq"]
      expect tab.texts(css(".helping button")) == ["Stop helping"]
        and tab.texts(css(".in-hand a")) == []
    }

    expect holder.texts(css(".in-hand a")) == ["School span"]
      and not holder.is_visible("Helping with")
    his.click("Stop helping on School span")
    expect not his.is_visible("Helping with") and team.helpers_on(2) == ["salma"]

    holder.click("Finish School span")
    expect becomes_true(15s, () => not hers.is_visible("Helping with"))
    expect not hers.is_visible("Waiting for the inspector")
    act(team.nasrin, :send_back, 2)
    expect becomes_true(15s, () => hers.texts(css(".helping a")) == ["School span"])
  })
}

test "Helping with is in the drawing's order, even for someone who has become an inspector"
    with test_tabs {
  play(() => {
    (team, karim, karim_id) = team_at_school()
    team.add(:home, "Eshita", 2.0, 2)
    team.replan(4, plan => Plan { ..plan, feeder: none })
    for id in [4, 5] { act(team.salma, :claim_job, id) }
    for id in [5, 4, 2] { act(karim, :help, id) }
    team.foreman.send(Server.people.set_role(karim_id, each(:crew, :inspector)))
    tab = karim.open_tab("/work")
    expect tab.texts(css(".helping a")) == ["School span", "Eshita", "Dulal"]
    tab.click("Stop helping on Eshita")
    expect tab.texts(css(".helping small"))
      == ["4 h · from Bazar pole · rafiq", "1 h · from Supply · salma"]
  })
}
