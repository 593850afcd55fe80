import calls { Edit }
import server/access_test { Customer }
import server/scenarios { anonymous }
import server/two_worlds
import ../share/plans { JobVersion, Plan }
import ./account { joined, signed_in }
import ./fixtures { new_team, try_to_change_village }
import ./main { play }
import ./people { invited }
import ./planning

const first_job = JobVersion { id: 1, revision: 1 }

// This finds each export by itself, and fails if it serves someone whom it should refuse. Everyone
// who has been let in works on the same village, so its jobs are shared.
test "each route keeps users apart" with scenarios {
  set_time_limit(5m)
  access_test.run(play, set_up_users, [
    :shared("/_calls/account/join"),
    :shared("/_calls/reset/*"),
  ])
}

// This plays a scene twice, changing only a secret, and fails if any route then sends an outsider
// something different.
test "only the foreman can tell what a member's email address is" with scenarios {
  set_time_limit(5m)
  two_worlds.run(play, worlds => {
    (foreman, (bo, _)) = (signed_in("foreman"), invited("bo"))
    _ = worlds.secretly_either(
      owner: foreman,
      outsiders: [bo, anonymous()],
      () => foreman.post_call(Server.people.invite("Ann", "ann@example.com", :crew)),
      () => foreman.post_call(Server.people.invite("Ann", "amy@example.com", :crew)),
    )
    try_to_change_village([bo, anonymous()], first_job)
  })
}

test "someone who is waiting can't tell whether the village has any jobs" with scenarios {
  set_time_limit(5m)
  two_worlds.run(play, worlds => {
    (foreman, stranger) = (signed_in("foreman"), invited("mal", :waiting).0)
    adding = Server.planning.add(Plan { kind: :home, name: "Amena", hours: 2.0, feeder: none })
    _ = worlds.secretly(
      owner: foreman,
      outsiders: [stranger, anonymous()],
      () => foreman.post_call(adding),
    )
    try_to_change_village([stranger, anonymous()], first_job)
  })
}

test "someone who is waiting can't tell whether there's a work order" with scenarios {
  set_time_limit(5m)
  two_worlds.run(play, worlds => {
    (team, stranger) = (new_team(), invited("mal", :waiting).0)
    team.add(:home, "Amena", 2.0, none)
    issuing = team.issuing(2.0)
    _ = worlds.secretly(
      owner: team.foreman,
      outsiders: [stranger, anonymous()],
      () => team.foreman.post_call(issuing),
    )
    try_to_change_village([stranger, anonymous()], first_job)
  })
}

// This is called for each of two users, on one server. Both have joined, and are still waiting.
fn set_up_users(name: Str) -> Customer {
  (user, signed_out, foreman) = (joined(name), joined("old-{name}"), signed_in("foreman"))
  expect signed_out.post("/_calls/sign_out", "").status() == 204
  (leaver, leaver_id) = invited("left-{name}", :foreman)

  // The edit that the test would make up feeds a job from itself, so here are some to copy.
  pole = Plan { kind: :pole, name: "{name}'s pole", hours: 2.0, feeder: none }
  span = Plan { ..pole, kind: :span, feeder: foreman.send(Server.planning.add(pole)) }
  id = foreman.send(Server.planning.add(span))
  house = Plan { ..span, kind: :home }
  for change in [Edit.of(span, house), Edit.of(house, span)] {
    _ = foreman.send(Server.planning.update(id, change))
  }

  Customer {
    people: [user],
    staff: [copy foreman],
    staff_only: [
      "/_calls/* except /_calls/account/* /_calls/reset/* /_calls/session /_calls/sign_out",
    ],
    refused: [(signed_out, "/_calls/account/me")],
    leavers: [(leaver, foreman.new_call(Server.people.set_disabled(leaver_id, true)))],
  }
}
