import ./network { Node, with_passes }

// What a generated job is made from. It's fed by the latest pole, or by one so many steps nearer
// the supply, so each job is followed by all that it feeds.
data Sprout { steps_back: u8, shape: u8, progress: u8, effort: u8, wish: u8 }

type Sprouts = List<Sprout> where it.size <= 11

// Most jobs are houses, a quarter have passed, and efforts are small, to make ties.
fn sprouted(sprouts: [Sprout]) -> Network {
  var lines = Network(), poles = List<Size>()
  for place, sprout in sprouts {
    if sprout.steps_back % 4 == 3 {
      poles.truncate(Int(sprout.steps_back) / 4 % (poles.size + 1))
    }

    (is_home, is_passed) = (sprout.shape % 3 != 0, sprout.progress % 4 == 3)
    effort_left = if is_passed { 0 } else { (Int(sprout.effort) + 1) % 4 }
    lines.add(Node { feeder: poles.last(), is_home, is_passed, effort_left })
    if not is_home { poles.push(place) }
  }

  lines
}

fn terms_for(sprouts: [Sprout], budget: u8) -> Terms {
  var terms = Terms { budget: Int(budget) % 14, promised: [], left_out: [] }
  for place, sprout in sprouts {
    if sprout.wish % 32 is 1 | 2 | 3 | 4 { terms.promised.push(place) }
    if sprout.wish % 32 is 4 | 5 | 6 { terms.left_out.push(place) }
  }

  terms
}

// ## A slow model of a draft, which tries every set of homes

fn unpassed_route(lines: Network, job: Size?) -> List<Size> {
  place = job else return []
  nearer = unpassed_route(lines, lines.nodes[place].feeder)
  if lines.nodes[place].is_passed { nearer } else { nearer + [place] }
}

fn slow_work(lines: Network, homes: List<Size>) -> Work {
  var jobs = List<Size>()
  for job in homes.flat_map(home => unpassed_route(lines, home)) {
    if not jobs.has(job) { jobs.push(job) }
  }

  Work { homes, jobs: jobs.sorted(), effort: jobs.sum(job => lines.nodes[job].effort_left) }
}

fn beats(a: Work, b: Work) -> Bool {
  if a.homes.size != b.homes.size { return a.homes.size > b.homes.size }
  if a.effort != b.effort { return a.effort < b.effort }
  first = (a.homes + b.homes).filter(home => a.homes.has(home) != b.homes.has(home)).min()
  first is some(home) and a.homes.has(home)
}

fn slow_draft(lines: Network, terms: Terms) -> Outcome {
  var choices: List<List<Size>> = [[]], promised = List<Size>()
  for home, node in lines.nodes {
    route = unpassed_route(lines, home)
    if not node.is_home or route.is_empty() { continue }
    choices += choices.map(homes => homes + [home])
    if not terms.promised.has(home) { continue }
    if route.first_where(job => terms.left_out.has(job)) is some(job) { return :clash(home, job) }
    promised.push(home)
  }

  var best = slow_work(lines, promised)
  if best.effort > terms.budget { return :over_budget(best.effort) }
  for homes in choices {
    work = slow_work(lines, homes)
    is_allowed = work.effort <= terms.budget
      and promised.all(home => homes.has(home))
      and not work.jobs.any(job => terms.left_out.has(job))
    if is_allowed and beats(work, best) { best = work }
  }

  if best.homes.is_empty() { :no_home_fits } else { :drafted(best) }
}

test "a draft is the best of every set of homes, ties included" (sprouts: Sprouts, budget: u8) {
  (lines, terms) = (sprouted(sprouts), terms_for(sprouts, budget))
  expect draft(lines, terms) == slow_draft(lines, terms)
}

test "passing a draft's jobs makes just its homes ready" (sprouts: List<Sprout>, budget: u8) {
  few = sprouts[..min(sprouts.size, 60)]
  lines = sprouted(few)
  :drafted(work) = draft(lines, terms_for(few, budget)) else return
  expect with_passes(lines, work.jobs, true).ready_homes()
    == (lines.ready_homes() + work.homes).sorted()
}

// A pole with no hours left can be picked at no cost, with or without a house beyond it.
test "ties are broken as the model breaks them in villages of five jobs that cost a tenth or nothing" {
  set_time_limit(2m)
  for number in 0..8.pow(5) {
    var sprouts = List<Sprout>()
    for place in 0..5 {
      bits = number >> (3 * place)
      (shape, effort, steps_back) = (u8(bits & 1), u8(bits & 2) / 2 * 3, u8(bits & 4) / 4 * 3)
      sprouts.push(Sprout { steps_back, shape, progress: 0, effort, wish: 0 })
    }

    (lines, terms) = (sprouted(sprouts), terms_for(sprouts, u8(number % 3 + 1)))
    expect draft(lines, terms) == slow_draft(lines, terms)
  }
}
