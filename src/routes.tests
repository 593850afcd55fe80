// Runs generated actions on the server and on a plain model of NOTES.md, and compares the two. The
// model shares no code with the server, so that one slip can't change both.
import calls { CallError, Edit, Seen }
import server/scenarios { TestClient, kill, start }
import ../share/order_terms { CrewHours, OrderTerms }
import ../share/plans { Hours, JobId, JobVersion, Kind, Phone, Plan }
import ./account { UserName, signed_in }
import ./activity { EventRow }
import ./fixtures { step_call }
import ./job { Step }
import ./main { play }
import ./orders { Offer }
import ./people { invited }
import ./roles { Role }

const first_names: List<Text> = ["Foreman", "rafiq", "salma", "nasrin"]

// A person is their place in `first_names`.
type Person = u8 where it < 4
type Progress = open | claimed | finished | passed

data Task {
  plan: Plan,
  revision: Int,
  progress: Progress = :open,
  holder: Person? = none,
  workers: Set<Person> = Set(),
  helpers: List<Person> = [],
  has_fault: Bool = false,
  phone: Phone? = none,
}

// `name` is what its maker was called at the time.
data Line { by: Person, name: Text, what: Text, id: JobId }

data Ordered { homes: List<JobId>, hours: Hours, by_name: Text }

type Model {
  names: List<Text> = first_names,
  roles: List<Role> = [:foreman, :crew, :crew, :inspector],
  tasks: Map<JobId, Task> = Map(),
  added: Int = 0,
  history: List<Line> = [],
  order: Ordered? = none,
  orders_issued: Int = 0,
}

// From a job back to the supply.
fn Model.route(self, id: JobId?) -> List<JobId> {
  own = id else return []
  [own] + @route(@tasks.get(own)?.plan.feeder)
}

fn Model.unpassed(self, id: JobId) -> List<JobId> {
  @route(id).filter(job => @tasks.get(job)?.progress != :passed)
}

fn Model.feeds_any(self, id: JobId) -> Bool { @tasks.any((_, task) => task.plan.feeder == id) }

fn Model.can_feed(self, feeder: JobId?) -> Bool {
  @tasks.get(feeder else return true)?.plan.kind is some(:pole | :span)
}

fn Model.status(self, id: JobId, task: Task) -> Str {
  (is_home, is_live) = (task.plan.kind is :home, @unpassed(id).is_empty())
  match task.progress {
    :passed if is_home => if is_live { "ready" } else { "cut_off" }
    :passed if is_live => "connected"
    :open | :claimed if task.has_fault => "redo"
    else => task.progress.name
  }
}

// The homes that become ready if these jobs pass.
fn Model.gain(self, passing: [JobId]) -> Int {
  @tasks.count((id, task) => {
    waits_for = @unpassed(id)
    task.plan.kind is :home and not waits_for.is_empty() and waits_for.all(job => passing.has(job))
  })
}

fn Model.tenths_left(self, ids: [JobId]) -> Int {
  ids.sum(id => if @tasks.get(id) is some(task) and task.progress is :open | :claimed {
    task.plan.hours.units
  } else {
    0
  })
}

fn Model.may_take(self, by: Person, step: Step, task: Task) -> Bool {
  (role, holds) = (@roles[by], task.holder == by)
  role != :waiting and match step {
    :claim_job => task.progress is :open and role != :inspector
    :hand_back => task.progress is :claimed and (holds or role is :foreman)
    :finish => task.progress is :claimed and holds and role != :inspector
    :resume => task.progress is :finished and holds and role != :inspector
    :pass => task.progress is :finished and role is :inspector and not task.workers.has(by)
    :send_back => task.progress is :finished and role is :inspector
    :reopen => task.progress is :passed and role != :crew
    :help =>
      task.progress is :claimed and role != :inspector and not holds and not task.helpers.has(by)
    :stop_helping => task.progress is :claimed and task.helpers.has(by)
  }
}

fn Model.record(edit self, by: Person, what: Str, id: JobId) {
  @history.push(Line { by, name: @names[by], what, id })
  if what.ends_with("helping") { return }  // That puts nobody's screen out of date.
  if edit @tasks.get(id) is some(task) { task.revision = @history.size }
}

// Each of these returns whether the change is allowed, and makes it if so.
fn Model.take_step(edit self, by: Person, step: Step, id: JobId) -> Bool {
  var task = copy (@tasks.get(id) else return false)
  if not @may_take(by, step, task) { return false }
  (progress, what): (Progress, Str) = match step {
    :claim_job => (:claimed, "claimed")
    :hand_back => (:open, "handed_back")
    :finish => (:finished, "finished")
    :resume => (:claimed, "resumed")
    :pass => (:passed, "passed")
    :send_back => (:claimed, "sent_back")
    :reopen => (:open, "reopened")
    :help => (:claimed, "began_helping")
    :stop_helping => (:claimed, "stopped_helping")
  }

  task.progress = progress
  if step is :claim_job { task.holder = by }
  if step is :claim_job | :help { task.workers.add(by) }
  if step is :help { task.helpers.push(by) }
  if step is :stop_helping { task.helpers.retain(helper => helper != by) }
  if step is :hand_back | :reopen { task.helpers.clear() }
  if progress is :open { task.holder = none }
  task.has_fault = step is :send_back | :reopen or (task.has_fault and step != :pass)
  @tasks[id] = task
  @record(by, what, id)
  true
}

fn Model.add(edit self, plan: Plan) -> Bool {
  if not @can_feed(plan.feeder) { return false }
  @added += 1
  @tasks[@added] = Task { plan, revision: 0 }
  @record(0, "added", @added)
  true
}

fn Model.replan(edit self, id: JobId, plan: Plan) -> Bool {
  task = copy (@tasks.get(id) else return false)
  if plan == task.plan { return true }
  is_moved = plan.kind != task.plan.kind or plan.feeder != task.plan.feeder
  if is_moved and task.progress is :finished | :passed { return false }
  if not @can_feed(plan.feeder) or @route(plan.feeder).has(id) { return false }
  if plan.kind is :home and @feeds_any(id) { return false }
  if plan.kind != :home and task.phone is not none { return false }
  @tasks[id] = Task { ..task, plan }
  @record(0, "edited", id)
  true
}

fn Model.remove(edit self, id: JobId) -> Bool {
  if @tasks.get(id)?.progress != :open or @feeds_any(id) { return false }
  _ = @tasks.swap_remove(id)
  @record(0, "removed", id)
  true
}

fn Model.set_phone(edit self, id: JobId, phone: Phone?) -> Bool {
  edit task = @tasks.get(id) else return false
  if task.plan.kind is :home { task.phone = phone }
  task.plan.kind is :home
}

// ## The work order

// The drawing has each job before those that it feeds, which are in the order of their numbers.
fn Model.as_drawn(self, ids: [JobId]) -> List<JobId> { ids.sorted_by(id => @route(id).reversed()) }

fn Model.houses(self) -> List<JobId> {
  @as_drawn(@tasks.keys().filter(id => @tasks.get(id)?.plan.kind is some(:home)))
}

fn Model.jobs_for(self, homes: [JobId]) -> List<JobId> {
  @as_drawn(@tasks.keys().filter(job => homes.any(home => @unpassed(home).has(job))))
}

// This tries every set of homes that fits, and returns no homes if there's no draft. A set with an
// earlier home is listed first, so it wins a tie.
fn Model.draft(self, terms: OrderTerms) -> List<JobId> {
  unlit = @houses().filter(home => not @unpassed(home).is_empty())
  var choices: List<List<JobId>> = [[]]
  for home in unlit.reversed() {
    choices = choices.map(homes => [home] + homes).filter(homes => {
      jobs = @jobs_for(homes)
      @tenths_left(jobs) <= terms.hours.units and not jobs.any(job => terms.left_out.has(job))
    }) + choices
  }

  choices.retain(homes => terms.promised.all(home => homes.has(home) or not unlit.has(home)))
  choices.sort_by(homes => (-homes.size, @tenths_left(@jobs_for(homes))))
  choices.first() else []
}

fn Model.order_homes(self) -> List<JobId> {
  @houses().filter(home => @order is some(order) and order.homes.has(home))
}

// ## Driving both

// Jobs 1 to 5 are there from the start.
type Number = u8 where 1 <= it <= 7
type Halves = u8 where 1 <= it <= 18  // of an hour
type Sketch { kind: Kind, feeder: Number?, is_long: Bool }

// Random steps are mostly refused, so `advance` has everyone try to claim, finish and pass a job.
// With `gather`, they all try to claim it and then to help, in turn from `first`.
type Action =
  | step(by: Person, step: Step, id: Number)
  | advance(id: Number, stages: u8)
  | gather(id: Number, first: Person)
  | add(Sketch)
  | replan(id: Number, sketch: Sketch)
  | remove(id: Number)
  | set_phone(id: Number, is_cleared: Bool)
  | set_role(of: Person, role: Role)
  | let_in(by: Person, of: Person)
  | rename(by: Person, like: Person)
  | issue(by: Person, halves: Halves, promised: Number?, left_out: Number?)
  | end_order(by: Person, is_late: Bool)
  | restart

fn Sketch.plan(self) -> Plan {
  Plan {
    kind: @kind,
    name: "Job",
    hours: if @is_long { 3.0 } else { 1.5 },
    feeder: @feeder.map(id => Int(id)),
  }
}

type Pair { model: Model = Model {}, clients: List<TestClient>, ids: List<Text> }

fn is_accepted(reply: scenarios.Reply) -> Bool {
  expect reply.status() < 500
  reply.status() == 200
}

fn Pair.version(self, id: JobId) -> JobVersion {
  JobVersion { id, revision: @model.tasks.get(id)?.revision else 0 }
}

fn Pair.try_step(edit self, by: Person, step: Step, id: JobId) {
  reply = @clients[by].post_call(step_call(step, @version(id)))
  expect is_accepted(reply) == @model.take_step(by, step, id)
}

fn Pair.try_issue(edit self, by: Person, terms: OrderTerms) {
  homes = @model.draft(terms)
  offer = Offer {
    homes: homes.sorted(),
    used: Hours.units(@model.tenths_left(@model.jobs_for(homes))),
  }

  if @clients[0].send(Server.orders.draft(terms)) is :drafted(proposal) {
    expect proposal.offer == offer and proposal.listing.homes.map(row => row.id) == homes
  } else {
    expect homes == []
  }

  is_allowed = @model.roles[by] is :foreman and not homes.is_empty()
  expect is_accepted(@clients[by].post_call(Server.orders.issue(terms, Seen.of(offer))))
    == is_allowed
  if is_allowed {
    @model.order = Ordered { homes, hours: terms.hours, by_name: @model.names[by] }
    @model.orders_issued += 1
  }
}

fn Pair.perform(edit self, action: Action) {
  foreman = copy @clients[0]
  match action {
    :step(by, step, id) => @try_step(by, step, id)
    :advance(id, stages) => for step in [Step.claim_job, :finish, :pass][..3 - Int(stages) % 3] {
      for by in [1, 2, 3, 0] { @try_step(u8(by), step, id) }
    }
    :gather(id, first) => for step in [Step.claim_job, :help] {
      for turn in 0..4 { @try_step(u8((Int(first) + turn) % 4), step, id) }
    }
    :add(sketch) => {
      reply = foreman.post_call(Server.planning.add(sketch.plan()))
      expect is_accepted(reply) == @model.add(sketch.plan())
    }
    :replan(id, sketch) => {
      change = Edit.of(@model.tasks.get(id)?.plan else sketch.plan(), sketch.plan())
      reply = foreman.post_call(Server.planning.update(id, change))
      expect is_accepted(reply) == @model.replan(id, sketch.plan())
    }
    :remove(id) => {
      reply = foreman.post_call(Server.planning.remove(Seen.of(@version(id))))
      expect is_accepted(reply) == @model.remove(id)
    }
    :set_phone(id, is_cleared) => {
      phone: Phone? = if is_cleared { none } else { "017{id}" }
      change = Edit<Phone>.of(@model.tasks.get(id)?.phone else "", phone else "")
      expect is_accepted(foreman.post_call(Server.phones.set(id, change)))
        == @model.set_phone(id, phone)
    }
    :set_role(person, role) => if person != 0 {
      foreman.send(Server.people.set_role(@ids[person], role))
      @model.roles[person] = role
    }
    :let_in(by, person) => for caller in [by, 0] {
      is_allowed = @model.roles[caller] is :foreman and @model.roles[person] is :waiting
      expect is_accepted(@clients[caller].post_call(Server.people.let_in(@ids[person])))
        == is_allowed
      if is_allowed { @model.roles[person] = :crew }
    }
    :rename(person, like) => {
      change = Edit<UserName>.of(@model.names[person], first_names[like])
      @model.names[person] = @clients[person].send(Server.account.rename(change))
    }
    :issue(by, halves, promised, left_out) => {
      terms = OrderTerms {
        hours: CrewHours(Hours.units(Int(halves) * 5)),
        promised: if promised is some(id) { [Int(id)] } else { [] },
        left_out: if left_out is some(id) { [Int(id)] } else { [] },
      }

      for person in [by, 0] { @try_issue(person, terms) }
    }
    :end_order(by, is_late) => for person in [by, 0] {
      ending = Server.orders.end(Seen.of(@model.orders_issued - Int(is_late)))
      is_allowed = @model.roles[person] is :foreman and @model.order is not none and not is_late
      expect is_accepted(@clients[person].post_call(ending)) == is_allowed
      if is_allowed { @model.order = none }
    }
    :restart => {
      kill()
      start([])
    }
  }
}

fn Pair.compare_board(self) {
  (shown, model) = (@clients[0].send(Server.board.overview(none)), @model)
  expect shown.rows.map(row => row.id).sorted() == model.tasks.keys().sorted()
  for row in shown.rows {
    task = model.tasks.get(row.id) else never
    expect row.status.name == model.status(row.id, task)
    expect row.worker == (task.holder.map(holder => copy model.names[holder]) else "")
    expect row.homes_fed
      == model.tasks.count((id, fed) => fed.plan.kind is :home and model.route(id).has(row.id))
  }

  expect shown.totals.homes == model.tasks.count((_, task) => task.plan.kind is :home)
  expect shown.totals.to_inspect == model.tasks.count((_, task) => task.progress is :finished)
  expect shown.totals.to_build == model.tasks.count((_, task) => task.progress is :open | :claimed)
  expect shown.totals.hours_left.units == model.tenths_left(model.tasks.keys())
  for path in shown.best {
    route = model.route(path.end)
    expect (path.homes, path.hours.units) == (model.gain(route), model.tenths_left(route))
  }

  expect shown.order?.hours_given == model.order?.hours
  if shown.order is some(order) {
    (homes, jobs) = (model.order_homes(), model.jobs_for(model.order_homes()))
    expect (order.homes, order.jobs, order.hours_left.units)
      == (homes, jobs, model.tenths_left(jobs))
    expect order.ready == shown.rows.count(row => homes.has(row.id) and row.status is :ready)
    expect order.is_done == jobs.is_empty()
  }
}

fn Pair.compare_order(self, person: Person) {
  (shown, model) = (@clients[person].send(Server.orders.current()), @model)
  expect shown.may_issue == (model.roles[person] is :foreman)
  expect shown.order?.issuer == model.order?.by_name
  expect shown.order?.progress == @clients[person].send(Server.board.overview(none)).order

  jobs = model.jobs_for(model.order_homes())
  to_inspect = jobs.filter(id => model.tasks.get(id)?.progress is some(:finished))
  if shown.order?.listing is some(listing) {
    expect listing.homes.map(row => row.id) == model.order_homes()
    expect listing.to_inspect.map(row => row.id) == to_inspect
    expect listing.to_build.map(row => row.id) == jobs.filter(id => not to_inspect.has(id))
  }

  match @clients[person].send(Server.agenda.mine()) {
    :wiring(wiring) => {
      open = jobs.filter(id => model.tasks.get(id)?.progress is some(:open))
      for i, it in wiring.suggested {
        expect it.is_in_order == (i < open.size) and it.row.id == (open.get(i) else it.row.id)
      }

      expect wiring.suggested.size == min(8, model.tasks.count((_, task) => task.progress is :open))
    }
    :inspecting(queue, _) => for i, it in queue {
      expect it.is_in_order == (i < to_inspect.size) and it.is_in_order == to_inspect.has(it.row.id)
    }
  }
}

// This reads every page, of one job or of the whole village.
fn Pair.compare_history(self, person: Person, id: JobId?) {
  var events = List<EventRow>(), before: Int? = none
  loop {
    page = @clients[person].send(Server.activity.recent(id, before))
    events.extend(page.events)
    before = page.older else break
  }

  lines = @model.history.filter(line => id is none or line.id == id).reversed()
  expect events.map(event => "{event.person} {event.what.name} {event.job_id}")
    == lines.map(line => "{line.name} {line.what} {line.id}")
  expect events.map(event => copy (event.new_name else event.person))
    == lines.map(line => copy @model.names[line.by])
}

fn Pair.compare_screens_of(self, person: Person) {
  (client, model, role) = (@clients[person], @model, @model.roles[person])
  if role is :waiting {
    expect client.send(Server.jobs.list()) fails e and e.kind is :forbidden
    return
  }

  @compare_order(person)
  @compare_history(person, none)
  for id, task in model.tasks {
    shown = client.send(Server.details.of_job(id))
    is_holder = task.holder == person and task.progress != :passed
    expect shown.phone == if role != :crew or is_holder { task.phone } else { none }
    expect shown.row.steps == Step.all.filter(step => model.may_take(person, step, task))
    expect shown.helpers == task.helpers.map(helper => copy model.names[helper])
    expect shown.route.map(row => row.id) == model.route(id).reversed()
    @compare_history(person, id)
  }

  mine = client.send(Server.agenda.mine())
  helping = match mine {
    :wiring(wiring) => wiring.helping
    :inspecting(_, rows) => rows
  }

  expect helping.map(row => row.id) == model.as_drawn(model.tasks.keys()).filter(id => {
    model.tasks.get(id) is some(task) and task.progress is :claimed and task.helpers.has(person)
  })

  if mine is :inspecting(queue, _) {
    expect queue.size == model.tasks.count((_, task) => task.progress is :finished)
    for inspection in queue { expect inspection.lights == model.gain([inspection.row.id]) }
  }
}

type Actions = List<Action> where it.size <= 24

test "the server agrees with a plain model of the rules" (actions: Actions) with scenarios {
  set_time_limit(5m)
  play(() => {
    var pair = Pair { clients: [signed_in("foreman")], ids: [""] }
    for person in 1..first_names.size {
      (client, id) = invited(first_names[person], pair.model.roles[person])
      pair.clients.push(client)
      pair.ids.push(id)
    }

    // A pole feeds a house and a span, which feeds two more houses.
    first_jobs: List<(Kind, Number?)> = [
      (:pole, none), (:home, 1), (:span, 1), (:home, 3), (:home, 3),
    ]
    for (kind, feeder) in first_jobs { pair.perform(:add(Sketch { kind, feeder, is_long: false })) }
    for action in [
      Action.set_phone(4, false), :advance(1, 0), :advance(5, 0), :issue(0, 6, none, none),
    ] + actions {
      pair.perform(action)
      pair.compare_board()
    }

    for person in 0..first_names.size { pair.compare_screens_of(u8(person)) }
  })
}
