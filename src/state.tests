// These tests break each rule on purpose. The mutations never do, so nothing else would notice if a
// rule were weakened or removed.

const pole = Plan { kind: :pole, name: "Pole", hours: 3.0, feeder: none }
const house = Plan { ..pole, kind: :home }

// Bina has worked on it, and so has Ali if he holds it.
fn pole_at(stage: Stage) -> Job {
  is_alis = stage == :claimed("ali") or stage == :finished("ali")
  Job { plan: pole, stage, workers: if is_alis { ["bina", "ali"] } else { ["bina"] } }
}

fn line(id: JobId, what: Happening, fault: Text = "") -> Event {
  Event { job_id: id, job_name: "Pole", what, by: "ali", at: Moment.epoch(), fault }
}

// Adds, edits or removes a job, and records that, with none of the mutations' checks.
fn State.force(edit self, id: JobId, changed: Job?) {
  what: Happening = if changed is none {
    :removed
  } else if @jobs.has(id) {
    :edited
  } else {
    :added
  }

  @force_as(Event { ..line(id, what), job_name: changed?.plan.name else "Pole" }, changed)
}

fn State.force_as(edit self, event: Event, changed: Job?) {
  (id, revision) = (event.job_id, @record(event))
  if changed is some(kept) { @jobs.put(id, Job { ..kept, revision }) } else { @jobs.remove(id) }
  @last_job_id = max(@last_job_id, id)
}

// Job 1 is at `stage`, and job 2 feeds job 3.
fn three_poles(stage: Stage) -> State {
  var db = State {}
  db.force(1, pole_at(stage))
  db.force(2, Job { plan: pole })
  db.force(3, Job { plan: Plan { ..pole, feeder: 2 } })
  db
}

fn broken_by(role: Role, stage: Stage = :open, make_edit: fn(edit State)) -> Text {
  broken_after(three_poles(stage), role, make_edit)
}

// Returns the first rule that Ali, in this role, would break by an edit, or "" if there's none.
fn broken_after(before: State, role: Role, make_edit: fn(edit State)) -> Text {
  var after = copy before, tx = saved_state.fake_tx("ali", Moment.epoch(), role.rank())
  make_edit(edit after)
  saved_state.run_rules(before, after, edit tx)
  if tx.broken_rule is some(rule) { "{rule.text()}" } else { "" }
}

test "only the foreman sets someone else's name" {
  expect broken_by(:waiting, db => db.names.put("ali", "Ali")) == ""
  expect broken_by(:foreman, db => db.names.put("bina", "Bina")) == ""
  expect broken_by(:inspector, db => db.names.put("bina", "Bina")).contains("someone else's name")
}

test "only the foreman adds, edits or removes a job" {
  role: Role = each(:waiting, :crew, :inspector)
  expect broken_by(:foreman, db => db.force(1, none)) == ""
  expect broken_by(role, db => db.force(1, none)).contains("only the foreman")
  expect broken_by(role, db => db.force(4, Job { plan: pole })).contains("only the foreman")
}

fn broken_by_move(role: Role, from: Stage, to: Stage, said: Event = line(1, :edited)) -> Text {
  broken_by(role, from, db => db.force_as(said, Job { ..pole_at(to), fault: said.fault }))
}

test "each step is taken in order, by the right person" {
  expect broken_by_move(:crew, :open, :claimed("ali"), said: line(1, :claimed)) == ""
  expect broken_by_move(
    :inspector,
    :finished("bina"),
    :passed("bina", "ali"),
    said: line(1, :passed),
  ) == ""
  wrong_moves: List<(Role, Stage, Stage)> = [
    (:waiting, :open, :claimed("ali")),
    (:inspector, :open, :claimed("ali")),
    (:crew, :open, :claimed("bina")),
    (:crew, :open, :finished("ali")),
    (:crew, :claimed("bina"), :claimed("ali")),
    (:crew, :claimed("bina"), :open),
    (:foreman, :claimed("bina"), :finished("bina")),
    (:crew, :finished("bina"), :claimed("bina")),
    (:foreman, :finished("bina"), :passed("bina", "ali")),
    (:inspector, :finished("bina"), :passed("bina", "chand")),
    (:inspector, :claimed("bina"), :passed("bina", "ali")),
    (:crew, :passed("bina", "chand"), :open),
  ]
  for (role, from, to) in wrong_moves { expect broken_by_move(role, from, to).contains("in order") }
}

test "a new job starts out open" {
  claimed = pole_at(:claimed("ali"))
  expect broken_by(:foreman, db => db.force(4, claimed)).contains("in order")
}

test "nobody passes their own work, even by leaving themselves off its workers" {
  var before = State {}
  before.jobs.put(1, Job { plan: pole, stage: :finished("bina"), workers: ["ali", "bina"] })
  var after = copy before, tx = saved_state.fake_tx("ali", Moment.epoch(), Role.inspector.rank())
  after.jobs.put(1, pole_at(:passed("bina", "ali")))
  saved_state.run_rules(before, after, edit tx)
  expect tx.broken_rule is some(rule) and "{rule.text()}" == "nobody passes their own work"
}

test "a job never forgets who worked on it" {
  expect broken_by(:foreman, db => db.force(1, Job { plan: pole })).contains("never forgets")
}

test "built work stays where it was built" {
  stage: Stage = each(:finished("bina"), :passed("bina", "chand"))
  moved = Job {
    ..pole_at(stage),
    plan: each(Plan { ..pole, feeder: 2 }, Plan { ..pole, kind: :home }),
  }

  expect broken_by(:foreman, stage, db => db.force(1, moved)).contains("built work stays")
  renamed = Job { ..pole_at(stage), plan: Plan { ..pole, name: "Mosque pole" } }
  expect broken_by(:foreman, stage, db => db.force(1, renamed)) == ""
}

test "reopening a job changes neither its plan nor any other job" {
  var before = three_poles(:passed("bina", "chand"))
  before.force(2, pole_at(:passed("bina", "chand")))
  reopened = Job { ..pole_at(:open), fault: "Storm." }
  reopening = line(1, :reopened, fault: "Storm.")
  expect broken_after(before, :foreman, db => db.force_as(reopening, reopened)) == ""

  replanned = Job { ..reopened, plan: Plan { ..pole, hours: 9.0 } }
  expect broken_after(before, :foreman, db => db.force_as(reopening, replanned))
    .contains("reopening a job")

  others: List<(Event, Job?)> = [
    (line(2, :reopened, fault: "Storm."), reopened),
    (line(3, :edited), Job { plan: Plan { ..pole, feeder: 1 } }),
    (line(3, :removed), none),
    (line(4, :added), Job { plan: pole }),
  ]
  for (event, other) in others {
    broken = broken_after(before, :foreman, db => {
      db.force_as(reopening, reopened)
      db.force_as(event, other)
    })

    expect broken.contains("reopening a job")
  }
}

test "not even the foreman removes a job that's claimed, finished or passed" {
  stage: Stage =
    each(:claimed("ali"), :claimed("bina"), :finished("bina"), :passed("bina", "chand"))
  expect broken_by(:foreman, stage, db => db.force(1, none)).contains("only while it's open")
}

test "a job's number is never used again" {
  expect broken_by(:foreman, db => db.force(4, Job { plan: pole })) == ""
  expect broken_by(:foreman, db => { db.last_job_id = 2 }).contains("never used again")

  // The next job would get this one's number.
  uncounted = broken_by(:foreman, db => {
    db.force(4, Job { plan: pole })
    db.last_job_id = 3
  })

  expect uncounted.contains("never used again")

  var before = three_poles(:open)
  before.force(3, none)
  expect broken_after(before, :foreman, db => db.force(3, Job { plan: pole }))
    .contains("never used again")
}

test "every change to a job is recorded under its maker's name, for good" {
  claimed = pole_at(:claimed("ali"))
  expect broken_by(:crew, db => db.jobs.put(1, Job { ..claimed, revision: 1 }))
    .contains("is recorded")
  expect broken_by(:crew, db => db.force_as(Event { ..line(1, :claimed), by: "bina" }, claimed))
    .contains("is recorded")
  expect broken_by(:foreman, db => db.jobs.remove(3)).contains("is recorded")
  expect broken_by(:foreman, db => db.history.remove(1)).contains("never changed")
}

test "a step's line can say only what happened" {
  moves: List<(Role, Stage, Stage, Happening)> = [
    (:crew, :open, :claimed("ali"), :claimed),
    (:foreman, :claimed("bina"), :open, :handed_back),
    (:crew, :claimed("ali"), :finished("ali"), :finished),
    (:crew, :finished("ali"), :claimed("ali"), :resumed),
    (:inspector, :finished("ali"), :claimed("ali"), :sent_back),
    (:inspector, :finished("bina"), :passed("bina", "ali"), :passed),
    (:foreman, :passed("bina", "chand"), :open, :reopened),
  ]
  for (role, from, to, happened) in moves {
    reason = if happened is :sent_back | :reopened { "It leans." } else { "" }
    for what in Happening.all {
      for fault in ["", " ", "It leans."] {
        broken = broken_by_move(role, from, to, said: line(1, what, fault: fault))
        expect broken == if what == happened and fault == reason { "" } else { untrue }
      }
    }
  }
}

const untrue = "each line of the history says what happened"

test "a line about the list of jobs can say only what happened" {
  changes: List<(JobId, Job?, Happening)> = [
    (4, Job { plan: pole }, :added),
    (2, Job { plan: Plan { ..pole, hours: 9.0 } }, :edited),
    (3, none, :removed),
  ]
  for (id, changed, happened) in changes {
    for what in Happening.all {
      broken = broken_by(:foreman, db => db.force_as(line(id, what), changed))
      expect broken == if what == happened { "" } else { untrue }
    }
  }
}

test "a line has its job's name, the time, and the reason that the job shows" {
  reopening = line(1, :reopened, fault: "It leans.")
  said = each(
    Event { ..reopening, job_name: "Span" },
    Event { ..reopening, at: Moment.epoch() + 1h },
    Event { ..reopening, fault: "It's rotten." },
  )
  reopened = Job { ..pole_at(:open), fault: "It leans." }
  expect broken_by(:foreman, :passed("bina", "chand"), db => db.force_as(said, reopened)) == untrue
}

test "a line has the name that its maker has at the time" {
  var before = three_poles(:open)
  before.names.put("ali", "Ali")
  name: Text? = each("Ali", "Bina", none)
  broken = broken_after(before, :crew, db => {
    db.history.insert(4, Event { ..line(1, :claimed), by_name: name })
    db.jobs.put(1, Job { ..pole_at(:claimed("ali")), revision: 4 })
  })

  expect broken == if name == "Ali" { "" } else { untrue }
}

test "no line is added when nothing happened, and no step gets two" {
  expect broken_by(:waiting, db => { _ = db.record(line(each(1, 9), :edited)) }) == untrue
  twice = broken_by(:crew, db => {
    _ = db.record(line(1, :claimed))
    db.force_as(line(1, :claimed), pole_at(:claimed("ali")))
  })

  expect twice == untrue
}

test "a step can't bring an edit with it" {
  edited = Job { ..pole_at(:claimed("ali")), plan: Plan { ..pole, hours: 9.0 } }
  what: Happening = each(:claimed, :edited)
  expect broken_by(:foreman, db => db.force_as(line(1, what), edited)) == untrue
}

// Bina holds it, unless it's open.
fn helped_pole(stage: Stage, helpers: List<Text>) -> Job {
  Job { plan: pole, stage, workers: ["ali", "bina", "chand", "dulal"], helpers, revision: 1 }
}

fn broken_on_helped(role: Role, earlier: Job, make_edit: fn(edit State)) -> Text {
  var before = three_poles(:open)
  before.jobs.put(1, earlier)
  broken_after(before, role, make_edit)
}

// Helping adds a line, and gives the job no new revision.
fn State.force_help(edit self, what: Happening, changed: Job) {
  _ = @record(line(1, what))
  @jobs.put(1, changed)
}

const held = Stage.claimed("bina")
const not_own_help = "people start and stop only their own help, while the job is claimed"

test "people start and stop only their own help, while the job is claimed" {
  changes: List<(Role, Stage, List<Text>, List<Text>)> = [
    (:waiting, held, [], ["ali"]),
    (:inspector, held, [], ["ali"]),
    (:foreman, held, [], ["chand"]),
    (:crew, held, ["chand"], ["ali", "chand"]),
    (:crew, held, ["ali"], ["ali", "ali"]),
    (:crew, held, ["chand", "dulal"], ["dulal", "chand"]),
    (:foreman, held, ["chand"], []),
    (:crew, held, ["ali", "chand"], []),
    (:waiting, held, ["ali"], []),
    (:crew, :finished("bina"), [], ["ali"]),
    (:crew, :passed("bina", "esha"), ["ali"], []),
  ]
  for (role, stage, from, to) in changes {
    what: Happening = if to.size > from.size { :began_helping } else { :stopped_helping }
    broken = broken_on_helped(
      role,
      helped_pole(stage, from),
      db => db.force_help(what, helped_pole(stage, to)),
    )
    expect broken == not_own_help
  }
}

test "a step that doesn't open a job keeps its helpers" {
  broken = broken_on_helped(:inspector, helped_pole(:finished("bina"), ["ali"]), db => {
    db.force_as(line(1, :sent_back, fault: "It leans."), Job {
      ..helped_pole(held, []),
      fault: "It leans.",
    })
  })

  expect broken == not_own_help
}

test "helping changes nothing else about that job, or any other" {
  helped = helped_pole(held, ["ali"])
  broken = broken_on_helped(
    :foreman,
    helped_pole(held, []),
    db => each(
      db.force_help(:began_helping, Job { ..helped, plan: Plan { ..pole, hours: 9.0 } }),
      db.force_help(:began_helping, Job { ..helped, fault: "It leans." }),
      db.force_as(line(1, :began_helping), helped),
      {
        db.force(3, Job { plan: Plan { ..pole, feeder: 1 } })
        db.force_help(:began_helping, helped)
      },
    ),
  )

  expect broken.contains("helping changes nothing else")
}

test "starting or stopping help gets one line, which can say only what happened" {
  changes: List<(List<Text>, List<Text>, Happening)> = [
    (["chand"], ["chand", "ali"], :began_helping),
    (["chand", "ali", "dulal"], ["chand", "dulal"], :stopped_helping),
  ]
  for (from, to, happened) in changes {
    (earlier, later) = (helped_pole(held, from), helped_pole(held, to))
    for what in Happening.all {
      broken = broken_on_helped(:crew, earlier, db => db.force_help(what, later))
      expect broken == if what == happened { "" } else { untrue }
    }

    expect broken_on_helped(:crew, earlier, db => db.jobs.put(1, later)).contains("is recorded")
    twice = broken_on_helped(:crew, earlier, db => {
      for _ in 0..2 { db.force_help(happened, later) }
    })

    expect twice == untrue
  }
}

test "a job's feeder is a pole or a span on the list" {
  expect broken_by(:foreman, db => db.force(2, none)).contains("a job's feeder")
  expect broken_by(:foreman, db => db.force(2, Job { plan: house })).contains("a job's feeder")
  adrift = Job { plan: Plan { ..pole, feeder: 9 } }
  expect broken_by(:foreman, db => db.force(4, adrift)).contains("a job's feeder")
}

test "every job leads back to the supply" {
  looped = Job { plan: Plan { ..pole, feeder: each(2, 3) } }
  expect broken_by(:foreman, db => db.force(2, looped)).contains("leads back to the supply")
}

test "only the foreman changes a phone number" {
  number = Private<Phone>(phone_owner, "017")
  expect broken_by(:foreman, db => db.phones.put(1, number)) == ""
  expect broken_by(:inspector, db => db.phones.put(1, number)).contains("a phone number")
}

// Jobs 4 and 5 are houses, and each has a number.
fn broken_with_phones(make_edit: fn(edit State)) -> Text {
  var before = three_poles(:open)
  for id in [4, 5] {
    before.force(id, Job { plan: house })
    before.phones.put(id, Private<Phone>(phone_owner, "017"))
  }

  broken_after(before, :foreman, make_edit)
}

test "a phone number is changed only by itself, unless its job is removed" {
  is_replaced = each(false, true)
  broken = broken_with_phones(db => {
    if is_replaced {
      db.phones.put(4, Private<Phone>(phone_owner, "018"))
    } else {
      db.phones.remove(4)
    }

    each(
      db.force(4, Job { plan: pole }),
      db.force(4, Job { plan: Plan { ..house, hours: 9.0 } }),
      db.force(3, none),
      db.force_order(1),
      db.phones.remove(5),
    )
  })

  expect broken.contains("only by itself")
  expect broken_with_phones(db => db.phones.remove(4)) == ""
}

test "no phone number is left behind by its house" {
  expect broken_with_phones(db => db.force(4, each(Job { plan: pole }, none)))
    .contains("left behind")
  removed = broken_with_phones(db => {
    db.force(4, none)
    db.phones.remove(4)
  })

  expect removed == ""
}

fn order_for(homes: List<JobId>) -> Order {
  Order { homes, hours: 8.0, by: "ali", by_name: "Ali", at: Moment.epoch() }
}

// Replaces the order, with none of the mutations' checks.
fn State.force_order(edit self, number: Int) {
  @orders.remove(@last_order_number)
  @orders.put(number, order_for([3]))
  @last_order_number = number
}

fn broken_under_order(role: Role, make_edit: fn(edit State)) -> Text {
  var before = three_poles(:open)
  before.force_order(5)
  broken_after(before, role, make_edit)
}

test "only the foreman issues or ends an order" {
  role: Role = each(:waiting, :crew, :inspector, :foreman)
  broken = if role is :foreman { "" } else { "only the foreman issues or ends an order" }
  expect broken_under_order(role, db => db.force_order(6)) == broken
  expect broken_under_order(role, db => db.orders.remove(5)) == broken
}

test "issuing or ending an order changes no job" {
  broken = broken_under_order(:foreman, db => {
    each(db.force_order(6), db.orders.remove(5))
    db.force(3, none)
  })

  expect broken.contains("changes no job")
}

test "an order stays as it was issued, and there's never a second" {
  broken = broken_under_order(
    :foreman,
    db => each(
      db.orders.put(5, order_for([2])),
      db.orders.put(6, order_for([2])),
      db.force_order(4),
      {
        db.force_order(6)
        db.orders.put(5, order_for([3]))
      },
    ),
  )

  expect broken.contains("stays as it was issued")
}
