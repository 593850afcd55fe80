// The people, the villages and the helpers that the scenes share.
import calls { Edit, ExportCall, Seen }
import tasks
import test_tabs { BrowserTab, css }
import server/scenarios { Reply, TestClient, wait }
import ../share/order_terms { CrewHours, OrderTerms }
import ../share/plans { Estimate, JobId, JobName, JobVersion, Kind, Phone, Plan }
import ./account { UserName, signed_in }
import ./details
import ./job { Step }
import ./jobs { JobRow }
import ./orders { Offer }
import ./people { invited }
import ./phones
import ./planning
import ./work

// ## The team and its villages

// Rafiq and Salma are the crew, and Nasrin inspects.
pub data Team {
  foreman: TestClient,
  rafiq: TestClient,
  rafiq_id: Text,
  salma: TestClient,
  nasrin: TestClient,
}

pub fn new_team() -> Team {
  (rafiq, rafiq_id) = invited("rafiq")
  Team {
    foreman: signed_in("foreman"),
    rafiq,
    rafiq_id,
    salma: invited("salma").0,
    nasrin: invited("nasrin", :inspector).0,
  }
}

//  1 Bazar pole       passed
//     2 Amena         passed
//     3 Babul         open, 2.5 hours
//     4 School span   open, 4 hours
//        5 School pole   passed, as are 6 Chandni, 7 Dulal and 8 Eshita
//           9 Faruk      open, 3 hours
//    10 Ghat span     finished by Rafiq
//       11 Ghat pole     claimed by Salma, 1.5 hours
//          12 Gita       passed
//    13 Habib         finished by Rafiq
pub fn team_at_work() -> Team {
  team = new_team()
  team.add(:pole, "Bazar pole", 3.0, none)
  team.add(:home, "Amena", 2.0, 1)
  team.add(:home, "Babul", 2.5, 1)
  team.add(:span, "School span", 4.0, 1)
  team.add(:pole, "School pole", 3.0, 4)
  for name in ["Chandni", "Dulal", "Eshita"] { team.add(:home, name, 2.0, 5) }
  team.add(:home, "Faruk", 3.0, 5)
  team.add(:span, "Ghat span", 5.0, 1)
  team.add(:pole, "Ghat pole", 1.5, 10)
  team.add(:home, "Gita", 2.0, 11)
  team.add(:home, "Habib", 2.0, 1)
  for id in [1, 2, 5, 6, 7, 8, 12] { team.complete(id) }
  for id in [10, 13] { team.build(id) }
  act(team.salma, :claim_job, 11)
  team
}

//  1 Bazar pole       passed, 3 hours
//     2 Amena         open, 3 hours, as is 3 Babul
//     4 Habib         finished by Rafiq, 2 hours
//     5 School span   open, 4 hours
//        6 Chandni       open, 1 hour, as are 7 Dulal, 8 Eshita and 9 Faruk
//    10 Ghat span     open, 5 hours
//       11 Gita          passed
//       12 Clinic        open, 4 hours
pub fn team_awaiting_orders() -> Team {
  team = new_team()
  team.add(:pole, "Bazar pole", 3.0, none)
  for name in ["Amena", "Babul"] { team.add(:home, name, 3.0, 1) }
  team.add(:home, "Habib", 2.0, 1)
  team.add(:span, "School span", 4.0, 1)
  for name in ["Chandni", "Dulal", "Eshita", "Faruk"] { team.add(:home, name, 1.0, 5) }
  team.add(:span, "Ghat span", 5.0, 1)
  team.add(:home, "Gita", 2.0, 10)
  team.add(:home, "Clinic", 4.0, 10)
  for id in [1, 11] { team.complete(id) }
  team.build(4)
  team
}

// "House 1" to "House 60" are open, take 1 hour each, and are fed from the supply.
pub fn team_with_sixty_houses() -> Team {
  team = new_team()
  for number in 1..=60 { team.add(:home, "House {number}", 1.0, none) }
  team
}

pub fn first_houses(count: Size) -> List<Text> { List.filled_by(count, i => "House {i + 1}") }

// ## Calls to the server

pub fn Team.add(self, kind: Kind, name: JobName, hours: Estimate, feeder: JobId?) {
  _ = @foreman.send(Server.planning.add(Plan { kind, name, hours, feeder }))
}

pub fn Team.replan(self, id: JobId, change: fn(Plan) -> Plan) {
  plan = @foreman.send(Server.details.of_job(id)).plan
  _ = @foreman.send(Server.planning.update(id, Edit.of(plan, change(plan))))
}

pub fn Team.remove(self, id: JobId) {
  @foreman.send(Server.planning.remove(Seen.of(row_for(@foreman, id).version)))
}

// The call that issues the draft as it is now.
pub fn Team.issuing(self, hours: CrewHours) -> ExportCall<()> {
  terms = OrderTerms { hours }
  :drafted(proposal) = @foreman.send(Server.orders.draft(terms)) else panic("there's no draft")
  Server.orders.issue(terms, Seen.of(proposal.offer))
}

pub fn Team.issue(self, hours: CrewHours) { @foreman.send(@issuing(hours)) }

pub fn Team.ending(self) -> ExportCall<()> {
  Server.orders.end(
    Seen.of(@foreman.send(Server.orders.current()).order?.number else panic("there's no order"))
  )
}

// The order's progress, as one of the crew is sent it.
pub fn Team.order_standing(self) -> Text {
  it = @salma.send(Server.orders.current()).order?.progress else return "no order"
  left = if it.is_done { "done" } else { "jobs {it.jobs.map(id => "{id}").join(" ")}" }
  "{it.ready} of {it.homes.size} ready, {left}, {it.hours_left} left of {it.hours_given}"
}

pub fn Team.build(self, id: JobId) {
  act(@rafiq, :claim_job, id)
  act(@rafiq, :finish, id)
}

pub fn Team.complete(self, id: JobId) {
  @build(id)
  act(@nasrin, :pass, id)
}

pub fn Team.ready_homes(self) -> List<Text> {
  @foreman.send(Server.jobs.list()).rows.filter(row => row.status is :ready).map(row => row.name)
}

pub fn Team.helpers_on(self, id: JobId) -> List<Text> {
  @nasrin.send(Server.details.of_job(id)).helpers
}

pub fn row_for(member: TestClient, id: JobId) -> JobRow {
  copy (member.send(Server.jobs.list()).rows.first_where(row => row.id == id)
    else panic("not listed"))
}

pub fn rename(member: TestClient, name: UserName) {
  _ = member.send(Server.account.rename(Edit.of(member.send(Server.account.me()).name, name)))
}

// Takes a step from a screen that's up to date.
pub fn act(member: TestClient, step: Step, id: JobId) {
  member.send(step_call(step, row_for(member, id).version))
}

pub fn step_call(step: Step, version: JobVersion) -> ExportCall<()> {
  seen = Seen.of(version)
  match step {
    :claim_job => Server.work.claim_job(seen)
    :hand_back => Server.work.hand_back(seen)
    :finish => Server.work.finish(seen)
    :resume => Server.work.resume(seen)
    :pass => Server.work.pass(seen)
    :send_back => Server.work.send_back(seen, "A joint is loose.")
    :reopen => Server.work.reopen(seen, "Storm damage.")
    :help => Server.work.help(seen)
    :stop_helping => Server.work.stop_helping(seen)
  }
}

// two_worlds can't make up these calls by itself. They fit a village of one house, of 2 hours.
pub fn try_to_change_village(outsiders: [TestClient], house: JobVersion) {
  offer = Offer { homes: [house.id], used: 2.0 }
  for outsider in outsiders {
    _ = outsider.post_call(Server.phones.set(house.id, Edit<Phone>.of("", "017")))
    _ = outsider.post_call(Server.planning.remove(Seen.of(house)))
    _ = outsider.post_call(Server.orders.issue(OrderTerms { hours: 2.0 }, Seen.of(offer)))
    _ = outsider.post_call(Server.orders.end(Seen.of(1)))
  }
}

// ## On the page

// Fills in and sends the form that Send back and Reopen ask with.
pub fn give_reason(tab: BrowserTab, reason: Str) {
  tab.type("What's wrong?", reason)
  send_reason(tab)
}

pub fn send_reason(tab: BrowserTab) { tab.click(css("dialog .danger")) }

// Whether the last press was stopped, because what it was about had changed.
pub fn is_stopped(tab: BrowserTab) -> Bool { tab.has_text(css("body"), "has changed since") }

// ## Races

// How many milliseconds someone waits before they press. A mutation takes about nine in a scene, so
// one can arrive at any point of another. A race test generates these, and the gate runs each
// choice in several orders of the server's tasks.
pub type Lag = u8 where it <= 9

// Makes a call for each lag, all at about the same time.
pub fn race(lags: [Lag], call: concurrent fn(Size) -> Reply) -> List<Reply> {
  simulate(only: [], () => tasks.map_index(lags.size, i => {
    wait(1ms * Int(lags[i]))
    call(i)
  }))
}

// Expects that just one call was accepted, and that the rest were refused without an error.
pub fn only_winner(replies: [Reply]) -> Size {
  expect replies.count(reply => 400 <= reply.status() < 500) == replies.size - 1
  replies.find_where(reply => reply.status() == 200) else panic("nobody won")
}
