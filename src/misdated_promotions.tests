// A promotion that the candidate and the employer date differently.
import ./cases { Job, Reply, Tolerances }
import ./histories { late_promotion, promoted, promoted_soon }
import ./references { compare }
import ./reports { grade_labels, graded }
import ./samples { case_of, job, record }

fn clerk_then_director(start: Str = "2012-01", end: Str = "2012-06") -> List<Job> {
  [job("Acme", "Clerk", start, end), job("Acme", "Director", "2012", "2022")]
}

test "a promotion that's dated too early is a difference if the employer dates it too" {
  expect graded(promoted(), [
    record("Acme", "Clerk", "2015-03", "2019-12"),
    record("Acme", "Manager", "2020-01", "2021-01"),
  ]) == "major difference, end major; major difference, start major"
}

test "being taken on is a difference if it's dated too early, by months or by years" {
  jobs: List<Job> = [
    job("Acme", "Temp", "2015-03", "2018-06", agency: "Hays"),
    job("Acme", "Manager", "2018-07", "2024-01"),
  ]

  (last, first) = each(("2019-05", "2019-06"), ("2019-06", "2019-07"), ("2022-06", "2022-07"))
  expect graded(jobs, [
    record("Hays", "Temp", "2015-03", last, client: "Acme"),
    record("Acme", "Manager", first, "2024-01"),
  ]) == "major difference, end major; major difference, start major"
}

test "a record that has just the end of a job is held against the next if nobody else has the rest" {
  kept = record("Acme", "Manager", "2015-12", "2021-01")
  expect graded(promoted_soon(), [kept])
    == "unverified, employer unconfirmed; major difference, start major"
  expect graded(promoted_soon(), [record("Acme", "Clerk", "2015-03", "2015-11"), kept])
    == "major difference, end major; major difference, start major"
  expect graded(promoted_soon(), [
    record("Hays", "Clerk", "2015-03", "2016-06", client: "Acme"),
    kept,
  ]) == "verified, employer harmless; major difference, start major"
}

test "a promotion that's ten years early is a difference, though the first job lies in one year" {
  tolerances = Tolerances { title_months: each(0, 12) }
  expected = "major difference, end major; major difference, start major"
  expect graded(clerk_then_director(), late_promotion(), tolerances) == expected
  report = compare(case_of(clerk_then_director(), late_promotion()))
  expect report.jobs[0].findings[2].note == "124 months apart"
  expect report.jobs[1].findings[1].note == "119 months apart"

  replies = late_promotion(each("2012-01", "2012-03", "2012"))
  expect graded(clerk_then_director("2012", "2012"), replies, tolerances) == expected
}

test "a first job that lies in one year is verified if the promotion is true, or is in one record" {
  jobs = each(clerk_then_director(), clerk_then_director("2012", "2012"))
  first = record("Acme", "Clerk", "2012-01", "2012-06")
  replies: List<Reply> = each(
    [first, record("Acme", "Director", "2012-07", "2022-12")],
    [record("Acme", "Director", "2012-01", "2022-12")],
    [first] + late_promotion("2012-07"),
  )

  expect grade_labels(jobs, replies) == "verified; verified"
}
