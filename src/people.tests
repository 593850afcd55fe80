import test_tabs { BrowserTab, css, open_tab }
import server/scenarios { TestClient, anonymous, becomes_true, checkpoint, wait }
import ./account { join_by_form, mailed_code, signed_in }
import ./fixtures { Lag, act, race, row_for, team_awaiting_orders }
import ./main { play }
import ./people
import ./reset
import ./roles { Role }

// Returns someone whom the foreman has invited, and their account's id.
pub fn invited(name: Str, role: Role = :crew) -> (TestClient, Text) {
  (foreman, since) = (signed_in("foreman"), checkpoint())
  foreman.send(Server.people.invite(name, "{name}@example.com", role))
  anonymous().send(Server.reset.set_password(mailed_code(name, since), "a-password"))
  (signed_in(name), person_named(foreman, name).id)
}

// Someone's row under People, as the foreman `staff` is sent it.
fn person_named(staff: TestClient, name: Str) -> Person {
  everyone = staff.send(Server.people.list())
  copy (everyone.first_where(it => it.email == "{name}@example.com") else panic("not listed"))
}

test "the foreman invites an inspector, moves them to the crew, and disables them"
    with scenarios, test_tabs {
  play(() => {
    (office, since) = (signed_in("foreman").open_tab("/people"), checkpoint())
    office.type("Their name", "ann")
    office.type("Their email", "ann@example.com")
    office.type("Their role", "inspector")
    office.click("Invite")
    anonymous().send(Server.reset.set_password(mailed_code("ann", since), "a-password"))

    ann = signed_in("ann")
    expect ann.send(Server.account.me()).role is :inspector
    office.click("Change ann@example.com")
    office.click("Make crew")
    expect ann.send(Server.account.me()).role is :crew
    office.click("Change ann@example.com")
    office.click("Disable")
    expect ann.send(Server.account.me()) fails e and e.kind is :signed_out
  })
}

test "a newcomer's board opens once the foreman lets them in" with scenarios, test_tabs {
  play(() => {
    newcomer = open_tab("/")
    join_by_form(newcomer, "bo")
    expect newcomer.is_visible("The foreman hasn't let you in yet.")
    signed_in("foreman").open_tab("/people").click("Let bo@example.com in")
    expect becomes_true(1m, () => newcomer.is_visible("No jobs yet"))
  })
}

fn standing_of(name: Str) -> (Role, Bool) {
  person = person_named(signed_in("foreman"), name)
  (person.role, person.is_disabled)
}

fn changed_nothing(tab: BrowserTab) -> Bool { tab.has_text(css("body"), "That changed nothing") }

test "someone who is disabled keeps their jobs, and comes back as they were"
    with scenarios, test_tabs {
  play(() => {
    team = team_awaiting_orders()
    act(team.rafiq, :claim_job, 5)
    office = team.foreman.open_tab("/people")
    office.click("Change rafiq@example.com")
    office.click("Disable")
    expect anonymous().send(Server.account.sign_in("rafiq@example.com", "a-password")) fails _
    span = row_for(team.salma, 5)
    expect span.worker == "rafiq" and span.steps == [:help]
    act(team.foreman, :hand_back, 5)
    act(team.salma, :claim_job, 5)

    office.click("Change rafiq@example.com")
    office.click("Enable")
    rafiq = signed_in("rafiq")
    expect rafiq.send(Server.account.me()).role is :crew
    act(rafiq, :resume, 4)
    expect row_for(rafiq, 4).status is :claimed and row_for(rafiq, 5).worker == "salma"
  })
}

test "the foreman is asked before making another foreman" with scenarios, test_tabs {
  play(() => {
    office = team_awaiting_orders().foreman.open_tab("/people")
    for (answer, role) in [("Cancel", Role.crew), ("OK", Role.foreman)] {
      office.click("Change salma@example.com")
      office.click("Make foreman")
      expect office.is_visible("Make salma a foreman?")
      office.click(answer)
      expect standing_of("salma") == (role, false)
    }
  })
}

test "withdrawing an invitation takes it off the list, and ends its link"
    with scenarios, test_tabs {
  play(() => {
    (office, since) = (team_awaiting_orders().foreman.open_tab("/people"), checkpoint())
    office.type("Their name", "Karim")
    office.type("Their email", "karim@example.com")
    office.click("Invite")
    code = mailed_code("karim", since)
    expect office.texts(css(`tr:has([aria-label="Change karim@example.com"]) .badge`))
      == ["crew", "invited"]
    office.click("Change karim@example.com")
    office.click("Withdraw the invitation")
    expect not office.has_text(css("table"), "Karim")

    link = open_tab("/reset#{code}", browser: "Karim's phone")
    link.type("Password", "a-password")
    link.click("Set password")
    expect link.has_text(css("body"), "This link has been used or has expired.")
  })
}

test "a late Let in as crew leaves an inspector alone, and Make crew then works"
    with scenarios, test_tabs {
  play(() => {
    ((_, karim_id), foreman) = (invited("karim", :waiting), signed_in("foreman"))
    office = foreman.open_tab("/people")
    office.set_network(:late_request(5s))
    office.click("Let karim@example.com in")
    foreman.send(Server.people.set_role(karim_id, :inspector))
    wait(10s)
    expect standing_of("karim") == (:inspector, false) and changed_nothing(office)
    office.click("Change karim@example.com")
    office.click("Make crew")
    expect standing_of("karim") == (:crew, false)
  })
}

test "whatever happens before it arrives, Let in as crew lets in just someone who is still waiting"
    with scenarios, test_tabs {
  play(() => {
    ((_, karim_id), foreman) = (invited("karim", :waiting), signed_in("foreman"))
    office = foreman.open_tab("/people")
    office.set_network(:late_request(5s))
    office.click("Let karim@example.com in")
    (role, is_disabled) = (Role.all[each(0..Role.all.size)], each(false, true))
    foreman.send(Server.people.set_role(karim_id, role))
    foreman.send(Server.people.set_disabled(karim_id, is_disabled))
    wait(10s)
    is_let_in = role is :waiting and not is_disabled
    expect standing_of("karim") == (if is_let_in { :crew } else { role }, is_disabled)
    expect changed_nothing(office) == not is_let_in
  })
}

test "letting in someone whose invitation was withdrawn changes nothing" with scenarios {
  play(() => {
    foreman = signed_in("foreman")
    foreman.send(Server.people.invite("karim", "karim@example.com", :waiting))
    karim_id = person_named(foreman, "karim").id
    foreman.send(Server.people.withdraw(karim_id))
    expect foreman.send(Server.people.let_in(karim_id)) fails e
      and e.message.contains("changed nothing")
  })
}

test "someone who is let in and made an inspector at once ends up an inspector" (lags: [Lag; 2])
    with scenarios {
  play(() => {
    ((_, karim_id), foreman) = (invited("karim", :waiting), signed_in("foreman"))
    presses = [Server.people.let_in(karim_id), Server.people.set_role(karim_id, :inspector)]
    replies = race(lags, i => foreman.post_call(presses[i]))
    expect replies[0].status() == 200 or replies[0].contains("changed nothing")
    expect replies[1].status() == 200 and standing_of("karim") == (:inspector, false)
  })
}

test "nobody but a foreman lists people, invites them or gives a role" with scenarios {
  play(() => {
    ((ann, ann_id), (_, bo_id)) =
      (invited("ann", each(:waiting, :crew, :inspector)), invited("bo", :waiting))
    expect ann.send(Server.people.list()) fails e and e.kind is :forbidden
    for call in [
      Server.people.invite("cy", "cy@example.com", :crew),
      Server.people.set_role(ann_id, :foreman),
      Server.people.set_role(bo_id, :crew),
      Server.people.let_in(bo_id),
      Server.people.set_disabled(bo_id, true),
    ] {
      expect ann.send(call) fails e and e.kind is :forbidden
    }
  })
}

test "a foreman can disable another, even the first, but not themselves" with scenarios {
  play(() => {
    ((ann, ann_id), first) = (invited("ann", :foreman), signed_in("foreman"))
    ann.send(Server.people.set_disabled(person_named(ann, "foreman").id, true))
    expect first.send(Server.people.list()) fails e and e.kind is :signed_out
    expect ann.send(Server.people.set_disabled(ann_id, true)) fails e and e.kind is :forbidden
  })
}
