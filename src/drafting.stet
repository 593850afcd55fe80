// Chooses the homes for a work order: as many as the crew's hours allow.
part drafting_lemmas

import ./knapsack { Budget, Item, cost_at, cost_of, homes_at, homes_of, is_joined }
import ./network { Network }

// `promised` are homes that have to be in the draft, and `left_out` are jobs that mustn't be.
pub data Terms { budget: Budget, promised: List<Size>, left_out: List<Size> }

// `jobs` are those from the supply to `homes` that haven't passed, and `effort` is what's left of
// them, in tenths of an hour.
pub data Work { homes: List<Size>, jobs: List<Size>, effort: Size }

pub type Outcome =
  | drafted(Work)
  | clash(home: Size, job: Size)  // A promised home needs a job that was left out.
  | over_budget(effort: Size)     // The promised homes alone need this much.
  | no_home_fits

// ## What a draft has to be

pub spec fn is_unlit(lines: Network, home: Int) -> Bool {
  lines.nodes.get(home)?.is_home == true and not lines.is_ready(home)
}

pub spec fn needs(lines: Network, homes: [Size], job: Int) -> Bool {
  lines.nodes.get(job)?.is_passed == false and any home in homes { lines.is_on_route(job, home) }
}

spec fn effort_for(lines: Network, homes: [Size]) -> Int {
  range_list(0, lines.nodes.size).sum(job => effort_at(lines, homes, job))
}

spec fn effort_at(lines: Network, homes: [Size], job: Int) -> Int {
  if needs(lines, homes, job) { lines.nodes[job].effort_left } else { 0 }
}

pub spec fn Work.is_accurate(self, lines: Network) -> Bool {
  lines.has_each_once(@jobs)
    and (every job in 0..lines.nodes.size { @jobs.has(job) == needs(lines, @homes, job) })
    and @effort == @jobs.sum(job => lines.nodes.get(job)?.effort_left else 0)
}

// Whether these homes are a choice that stays within the hours, the promises and the jobs left out.
spec fn Terms.allow(self, lines: Network, homes: [Size]) -> Bool {
  lines.has_each_once(homes)
    and (every home in homes { is_unlit(lines, home) })
    and effort_for(lines, homes) <= @budget
    and (every home in @promised { homes.has(home) or not is_unlit(lines, home) })
    and every job in @left_out { not needs(lines, homes, job) }
}

// Whether no other choice has more homes, or as many for fewer hours.
spec fn Terms.prefer(self, lines: Network, homes: [Size]) -> Bool {
  every other: [Size] {
    if @allow(lines, other) {
      other.size < homes.size
        or (other.size == homes.size and effort_for(lines, other) >= effort_for(lines, homes))
    }
  }
}

// Whether this is the work for just the promised homes that aren't ready.
spec fn Terms.promise(self, lines: Network, work: Work) -> Bool {
  work.is_accurate(lines) and every home: Size {
    work.homes.has(home) == (@promised.has(home) and is_unlit(lines, home))
  }
}

spec fn Terms.clash(self, lines: Network, home: Size, job: Size) -> Bool {
  @promised.has(home) and is_unlit(lines, home) and @left_out.has(job) and needs(lines, [home], job)
}

pub spec fn Outcome.is_right(self, lines: Network, terms: Terms) -> Bool {
  has_clash = any home in terms.promised {
    any job in terms.left_out { terms.clash(lines, home, job) }
  }

  match self {
    :drafted(work) => not work.homes.is_empty()
      and work.is_accurate(lines)
      and work.effort <= terms.budget
      and terms.allow(lines, work.homes)
      and terms.prefer(lines, work.homes)
    :clash(home, job) => terms.clash(lines, home, job)
    :over_budget(effort) => not has_clash
      and effort > terms.budget
      and any work: Work { terms.promise(lines, work) and work.effort == effort }
    :no_home_fits => terms.allow(lines, []) and terms.prefer(lines, [])
  }
}

// The harm would be a day's work that lights fewer homes than it could. So this leaves drafts
// aside, and lets the crew do any jobs at all. `after` is the village once those have passed.
pub proof fn no_other_work_lights_more(lines: Network, terms: Terms, work: Work, after: Network) {
  spec places = range_list(0, lines.nodes.size)

  require Outcome.drafted(work).is_right(lines, terms) and network.has_same_lines(lines, after)
  require places.sum(job => effort_spent(lines, after, job)) <= terms.budget
  require every job in terms.left_out { not is_newly_passed(lines, after, job) }
  require every home in terms.promised { after.is_ready(home) or not is_unlit(lines, home) }

  claim places.count(home => is_unlit(lines, home) and after.is_ready(home)) <= work.homes.size

  lit = newly_lit(lines, after, lines.nodes.size)
  prove every home in lit {
    every job: Int { lines.is_on_route(job, home) == after.is_on_route(job, home) }
  } by {
    network.same_routes(lines, after, home)
  }

  sum_le(places, job => effort_at(lines, lit, job), job => effort_spent(lines, after, job))
  prove terms.allow(lines, lit)
}

// And the draft's own jobs do light its homes.
pub proof fn its_jobs_light_its_homes(lines: Network, terms: Terms, work: Work, after: Network) {
  require Outcome.drafted(work).is_right(lines, terms) and network.has_same_lines(lines, after)
  require every job, node in after.nodes {
    node.is_passed == (lines.nodes[job].is_passed or work.jobs.has(job))
  }

  claim every home in work.homes { after.is_ready(home) and not lines.is_ready(home) } by {
    network.same_routes(lines, after, home)
  }
}

spec fn newly_lit(lines: Network, after: Network, below: Size) -> [Size] {
  claim result.size
    == range_list(0, below).count(home => is_unlit(lines, home) and after.is_ready(home))
  claim every home: Size {
    result.has(home) == (home < below and is_unlit(lines, home) and after.is_ready(home))
  }

  claim lines.has_each_once(result)
  decreases below

  if below == 0 { return [] }
  (home, earlier) = (below - 1, newly_lit(lines, after, below - 1))
  if is_unlit(lines, home) and after.is_ready(home) { earlier + [Size(home)] } else { earlier }
}

spec fn is_newly_passed(lines: Network, after: Network, job: Int) -> Bool {
  lines.nodes.get(job)?.is_passed == false and after.nodes.get(job)?.is_passed == true
}

spec fn effort_spent(lines: Network, after: Network, job: Int) -> Int {
  if is_newly_passed(lines, after, job) { lines.nodes[job].effort_left } else { 0 }
}

// ## Finding it

pub fn work_for(lines: Network, homes: [Size]) -> Work {
  require every home in homes { home < lines.nodes.size }
  claim result.homes == homes and result.is_accurate(lines)

  var jobs = List<Size>()
  for job, leads in lines.jobs_leading_to(homes) {
    if leads and not lines.nodes[job].is_passed { jobs.push(job) }
  }

  Work { homes, jobs, effort: jobs.sum(job => lines.nodes[job].effort_left) }
}

pub fn draft(lines: Network, terms: Terms) -> Outcome {
  require every home in terms.promised { home < lines.nodes.size }
  claim result.is_right(lines, terms)

  is_live = lines.live_jobs()
  promised =
    work_for(lines, terms.promised.filter(home => lines.nodes[home].is_home and not is_live[home]))
  if promised.jobs.first_where(job => terms.left_out.has(job)) is some(job) {
    is_fed = lines.jobs_fed_by(job)
    return :clash(promised.homes.first_where(home => is_fed[home]) else never, job)
  }

  proof has_true_effort(lines, promised)
  if promised.effort > terms.budget { return :over_budget(promised.effort) }
  homes = best_homes(lines, terms, promised)
  if homes.is_empty() { return :no_home_fits }
  work = work_for(lines, homes)
  proof has_true_effort(lines, work)
  :drafted(work)
}

// The promised homes' jobs are paid for first, which makes them free to every other home.
fn best_homes(lines: Network, terms: Terms, promised: Work) -> List<Size> {
  proved require terms.can_keep(lines, promised)
  claim terms.allow(lines, result) and terms.prefer(lines, result)

  items = items_for(lines, terms, promised)
  proof nests(lines, items)
  picks = knapsack.best_picks(items, terms.budget - promised.effort)
  homes = lines.homes_among(
    List.filled_by(
      items.size,
      job => (picks[job] and items[job].is_home) or promised.homes.has(job),
    )
  )

  proof best_picks_give_best_homes(lines, terms, promised, items, picks, homes)
  homes
}

fn items_for(lines: Network, terms: Terms, promised: Work) -> List<Item> {
  proved require promised.is_accurate(lines)
  claim has_branches(lines, result) and has_prices(lines, terms, promised, result)

  is_live = lines.live_jobs()
  List.filled_by(lines.nodes.size, job => Item {
    branch_end: lines.branch_end(job),
    cost: price(lines, terms, promised, job),
    is_home: lines.nodes[job].is_home and not is_live[job],
  })
}

// A job that's left out costs more than there is to spend.
fn price(lines: Network, terms: Terms, promised: Work, job: Size) -> Size {
  if lines.nodes[job].is_passed or promised.jobs.has(job) { return 0 }
  if terms.left_out.has(job) { terms.budget + 1 } else { lines.nodes[job].effort_left }
}
