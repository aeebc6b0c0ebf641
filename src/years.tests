// Dates that are given as only a year.
import ./cases { Job, Tolerances }
import ./histories { promoted_soon }
import ./reports { graded }
import ./samples { job, record, reply }

test "a year agrees with each of its months, on either side and with no tolerance" {
  month = each(1..13).zero_pad(2)
  strict = Tolerances { harmless_months: 0, minor_months: 0 }
  expect graded(
    [job("Acme", "Clerk", "2015", "2018-{month}")],
    [record("Acme", "Clerk", "2015-{month}", "2018")],
    strict,
  ) == "verified"
}

test "a job that's stated in years doesn't take a record away from the next" {
  expect graded(
    [job("Acme", "Clerk", "2019", "2019"), job("Acme", "Manager", "2019-04", "2022-01")],
    [
      record("Acme", "Clerk", "2019-01", "2019-03"),
      record("Acme", "Clerk", "2019-04", "2019-12"),
      record("Acme", "Manager", "2020-01", "2022-01"),
    ],
  ) == "verified; verified, title harmless"
}

test "a record in years isn't held against the next job if it may end with the one before" {
  jobs: List<Job> = [
    job("Acme", "Manager", "2015", "2018"),
    job("Acme", "Clerk", "2018-06", "2019-03"),
  ]
  expect graded(jobs, [record("Acme", "Manager", "2015", "2018")])
    == "verified; unverified, employer unconfirmed"
  expect graded(jobs, [record("Acme", "Manager", "2012", "2018")])
    == "major difference, start major; unverified, employer unconfirmed"
}

test "a record in years is still held against the jobs that it meets if it fits none" {
  jobs: List<Job> = [
    job("Acme", "Manager", "2015", "2018"),
    job("Acme", "Clerk", "2018-06", "2020-03"),
  ]
  expect graded(jobs, [record("Acme", "Manager", "2012", "2019")])
    == "major difference, start major, end harmless; minor difference, start harmless, end minor, title minor"
}

test "a job in years still shares the next job's record if its own may be the last job's" {
  expect graded(
    [
      job("Acme", "Analyst", "2015-01", "2016-09"),
      job("Acme", "Analyst", "2016", "2016"),
      job("Acme", "Manager", "2016-12", "2017-07"),
    ],
    [
      record("Acme", "Analyst", "2015-01", "2015-11"),
      record("Acme", "Analyst", "2015-12", "2016-09"),
      record("Acme", "Manager", "2016-10", "2017-07"),
    ],
  ) == "verified; verified, title harmless; verified, start harmless"
}

test "a year doesn't bring a record to a job that was held alongside its own" {
  jobs: List<Job> = [
    job("Acme", "Analyst", "2015-07", "2017-08"),
    job("Acme", "Manager", "2015", "2016"),
  ]
  expect graded(jobs, [record("Acme", "", "2015-07", each("2016-02", "2016"))])
    == "unverified, employer unconfirmed; verified, title unconfirmed"
}

test "a year doesn't hide the months in which a silent employer may have given the title" {
  (stated_end, reported_end) = each(("2018", "2018-02"), ("2018-11", "2018"))
  jobs: List<Job> = [job("Acme", "Clerk", "2015-03", stated_end)]
  temp = record("Hays", "Temp", "2015-03", reported_end, client: "Acme")
  expect graded(jobs, [temp, reply("Acme", :no_response)])
    == "unverified, employer harmless, title unconfirmed"
  expect graded(jobs, [temp, reply("Acme", :no_record)])
    == "minor difference, employer harmless, title minor"
}

test "a year that may hide such a promotion leaves the earlier title unconfirmed" {
  expect graded(promoted_soon(), [
    record("Hays", "Manager", "2015", "2016", client: "Acme"),
    record("Acme", "Manager", "2016-11", "2021-01"),
  ])
    == "unverified, employer harmless, title unconfirmed; verified, employer harmless, start harmless"
}
