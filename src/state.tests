// These tests break each rule on purpose. The mutations never do, so nothing else would notice if a
// rule were weakened or removed.

const pole = Plan { kind: :pole, name: "Pole", hours: 3.0, feeder: none }

// Returns the rule that Ali, in this role, would break by an edit, or "" if there's none.
fn broken_by(role: Role, make_edit: fn(edit State)) -> Text {
  var before = State {}
  _ = before.add_job(pole)
  var after = copy before, tx = saved_state.fake_tx("ali", Moment.epoch(), role.rank())
  make_edit(edit after)
  saved_state.run_rules(before, after, edit tx)
  if tx.broken_rule is some(rule) { "{rule.text()}" } else { "" }
}

test "only the foreman sets someone else's name" {
  expect broken_by(:waiting, db => db.names.put("ali", "Ali")) == ""
  expect broken_by(:foreman, db => db.names.put("bina", "Bina")) == ""
  expect broken_by(:inspector, db => db.names.put("bina", "Bina")).contains("someone else's name")
}

test "only the foreman adds, edits or removes a job" {
  role: Role = each(:waiting, :crew, :inspector)
  expect broken_by(:foreman, db => db.jobs.remove(1)) == ""
  expect broken_by(role, db => db.jobs.remove(1)).contains("only the foreman")
  expect broken_by(role, db => { _ = db.add_job(pole) }).contains("only the foreman")
}
