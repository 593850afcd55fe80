const new_pole = Job { plan: Plan { kind: :pole, name: "Pole", hours: 3.0, feeder: none } }

test "a job that's sent back returns to its worker, and keeps the reason until it passes" {
  finished = new_pole.after(:claim_job, "ali", "").after(:finish, "ali", "")
  sent_back = finished.after(:send_back, "bina", "It leans.")
  expect sent_back.stage == :claimed("ali") and sent_back.fault == "It leans."
  mended = sent_back.after(:finish, "ali", "")
  expect mended.fault == "It leans."
  passed = mended.after(:pass, "bina", "")
  expect passed.stage == :passed("ali", "bina") and passed.fault == ""
}

test "a job remembers everyone who has claimed it, once each" {
  var job = new_pole
  for person in ["ali", "chand", "ali"] {
    job = job.after(:claim_job, person, "").after(:hand_back, person, "")
  }

  expect job.stage is :open and job.workers == ["ali", "chand"]
}
