import ../share/plans { Plan }
import ./network { Seed, grown_from }

// The numbers are scrambled, so a job is often listed before its feeder, as it is after a move.
fn saved_jobs(seeds: [Seed]) -> Map<JobId, Job> {
  var listed = List<(JobId, Job)>()
  for place, node in grown_from(seeds[..min(seeds.size, 100)]).nodes {
    plan = Plan {
      kind: if node.is_home { :home } else { :pole },
      name: "Job",
      hours: 1.0,
      feeder: node.feeder.map(it => scrambled(it)),
    }

    listed.push(
      (
        scrambled(place),
        Job {
          plan,
          stage: if node.is_passed { :passed("ali", "bina") } else { :finished("ali") },
          workers: ["ali"],
        },
      )
    )
  }

  Map.of(listed.sorted_by(entry => entry.0), entry => copy entry)
}

fn scrambled(place: Size) -> JobId { (place * 37 + 50) % 101 }

fn has_passed_to_the_supply(saved: Map<JobId, Job>, id: JobId?) -> Bool {
  found = saved.get(id else return true) else never
  found.stage is :passed(_, _) and has_passed_to_the_supply(saved, found.plan.feeder)
}

test "a home's status agrees with a walk along the saved feeders" (seeds: List<Seed>) {
  saved = saved_jobs(seeds)
  whole = Village(saved)
  expect whole.ids.sorted() == saved.keys()
  for id, found in saved {
    status = whole.status(whole.ids.find(id) else never)
    is_wired_home = found.plan.kind is :home and found.stage is :passed(_, _)
    expect (status is :ready) == (is_wired_home and has_passed_to_the_supply(saved, id))
    expect (status is :cut_off) == (is_wired_home and not has_passed_to_the_supply(saved, id))
  }
}
