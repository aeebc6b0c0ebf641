// Today's answers to some of the cases under "When to distrust a grade" in README.md.
import ./cases { Job, Reply, Tolerances }
import ./histories { clerk }
import ./reports { graded }
import ./samples { job, record, reply }

// Long searches of the honest careers found these.
test "a blank date may send a record to the wrong job, and so give that job a difference" {
  placed: List<Job> = [
    job("Acme", "Manager", "1980", "1980", "Hays"),
    job("Globex", "Manager", "1980-04", "1980-04", "Hays"),
    job("Globex", "Manager", "1980-05", "1980-05", "Hays"),
  ]

  expect graded(placed, [
    record("Hays", "Analyst", "", ""),
    record("Acme", "Manager", "1980-02", ""),
    record("Hays", "Manager", "1980-04", "", "Globex"),
  ])
    .ends_with(
      "; minor difference, employer harmless, start unconfirmed, end unconfirmed, title minor"
    )

  rehired: List<Job> = [
    job("Acme", "Analyst", "1980-01", "1982-02"),
    job("Acme", "Analyst", "1983", "1984"),
    job("Acme", "Analyst", "1984-03", "1984-03"),
  ]

  replies: List<Reply> = [
    reply("Acme", :no_response, "1980-01", "1981-06"),
    record("Acme", "Analyst", "1981-07", ""),
    record("Acme", "Analyst", "", ""),
    record("Acme", "Analyst", "1984-01", ""),
    reply("Acme", :declined, "1984-03", "1984-03"),
  ]

  expect graded(rehired, replies, Tolerances { harmless_months: 0, minor_months: 0 })
    .contains("; major difference, start major, end unconfirmed;")

  promoted: List<Job> = [
    job("Acme", "Analyst", "1980-01", "1980-02"),
    job("Acme", "Analyst", "1980-03", "1980-05"),
    job("Acme", "Analyst", "1980-06", "1980-06"),
  ]

  undated = record("Acme", "Analyst", "", "")
  roles: List<Reply> = [
    record("Acme", "Analyst", "1980-01", "1980-01"),
    undated,
    record("Acme", "Manager", "", "1980-03"),
    undated,
    undated,
  ]

  expect graded(promoted, roles, Tolerances { harmless_months: 0, minor_months: 0 })
    .starts_with("major difference, end major, title harmless;")
}

test "a year may still bring a record to a second job, if it matches neither" {
  jobs: List<Job> = [
    job("Acme", "Clerk", "2014-04", "2017-02"),
    job("Acme", "Tutor", "2017-01", "2017-04"),
  ]

  expect graded(jobs, [record("Acme", "Clerk", "2013-04", "2017-02")])
    == "major difference, start major; unverified, employer unconfirmed"
  expect graded(jobs, [record("Acme", "Clerk", "2013-04", "2017")])
    == "major difference, start major; minor difference, start harmless, title minor"
}

// The refusal ought to add no difference.
test "a refusal may leave a job with the worse of two records that fit no job" {
  jobs: List<Job> = [job("Acme", "Tutor", "2016-01", "2016-01")]
  replies: List<Reply> = [
    record("Acme", "Tutor", "2015-11", "2015-12"),
    record("Acme", "Dean", "2016-02", "2017-12"),
  ]

  expect graded(jobs, replies)
    == "verified, start harmless, end harmless, continuity harmless, title harmless"
  expect graded(jobs, replies + [reply("Acme", :declined, "2016-01", "2016-08")])
    == "major difference, start harmless, end major, title minor"
}

test "a record with no dates may supply the title of a second job" {
  expect graded(
    [clerk(), job("Acme", "Director", "2016-03", "2018-05")],
    [record("Acme", "Clerk", "2015-03", "2018-06"), record("Acme", "Director", "", "")],
  ) == "verified; verified, start harmless, end harmless, title harmless"
}
