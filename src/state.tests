// These tests break each rule on purpose. The mutations never do, so nothing else would notice if a
// rule were weakened or removed.

const pole = Plan { kind: :pole, name: "Pole", hours: 3.0, feeder: none }

// Bina has worked on it, and so has Ali if he holds it.
fn pole_at(stage: Stage) -> Job {
  is_alis = stage == :claimed("ali") or stage == :finished("ali")
  Job { plan: pole, stage, workers: if is_alis { ["bina", "ali"] } else { ["bina"] } }
}

// Returns the rule that Ali, in this role, would break by an edit, or "" if there's none. Job 1
// starts at `stage`.
fn broken_by(role: Role, stage: Stage = :open, make_edit: fn(edit State)) -> Text {
  var before = State {}
  _ = before.add_job(pole)
  before.jobs.put(1, pole_at(stage))
  var after = copy before, tx = saved_state.fake_tx("ali", Moment.epoch(), role.rank())
  make_edit(edit after)
  saved_state.run_rules(before, after, edit tx)
  if tx.broken_rule is some(rule) { "{rule.text()}" } else { "" }
}

test "only the foreman sets someone else's name" {
  expect broken_by(:waiting, db => db.names.put("ali", "Ali")) == ""
  expect broken_by(:foreman, db => db.names.put("bina", "Bina")) == ""
  expect broken_by(:inspector, db => db.names.put("bina", "Bina")).contains("someone else's name")
}

test "only the foreman adds, edits or removes a job" {
  role: Role = each(:waiting, :crew, :inspector)
  expect broken_by(:foreman, db => db.jobs.remove(1)) == ""
  expect broken_by(role, db => db.jobs.remove(1)).contains("only the foreman")
  expect broken_by(role, db => { _ = db.add_job(pole) }).contains("only the foreman")
}

fn broken_by_move(role: Role, from: Stage, to: Stage) -> Text {
  broken_by(role, from, db => db.jobs.put(1, pole_at(to)))
}

test "each step is taken in order, by the right person" {
  expect broken_by_move(:crew, :open, :claimed("ali")) == ""
  expect broken_by_move(:inspector, :finished("bina"), :passed("bina", "ali")) == ""
  wrong_moves: List<(Role, Stage, Stage)> = [
    (:waiting, :open, :claimed("ali")),
    (:inspector, :open, :claimed("ali")),
    (:crew, :open, :claimed("bina")),
    (:crew, :open, :finished("ali")),
    (:crew, :claimed("bina"), :claimed("ali")),
    (:crew, :claimed("bina"), :open),
    (:foreman, :claimed("bina"), :finished("bina")),
    (:crew, :finished("bina"), :claimed("bina")),
    (:foreman, :finished("bina"), :passed("bina", "ali")),
    (:inspector, :finished("bina"), :passed("bina", "chand")),
    (:inspector, :claimed("bina"), :passed("bina", "ali")),
    (:crew, :passed("bina", "chand"), :open),
  ]
  for (role, from, to) in wrong_moves { expect broken_by_move(role, from, to).contains("in order") }
}

test "nobody passes their own work, even by leaving themselves off its workers" {
  var before = State {}
  before.jobs.put(1, Job { plan: pole, stage: :finished("bina"), workers: ["ali", "bina"] })
  var after = copy before, tx = saved_state.fake_tx("ali", Moment.epoch(), Role.inspector.rank())
  after.jobs.put(1, pole_at(:passed("bina", "ali")))
  saved_state.run_rules(before, after, edit tx)
  expect tx.broken_rule is some(rule) and "{rule.text()}" == "nobody passes their own work"
}

test "a job never forgets who worked on it" {
  expect broken_by(:foreman, db => db.jobs.put(1, Job { plan: pole })).contains("never forgets")
}
