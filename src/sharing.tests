// One record that spans several stated jobs.
import ./cases { Job, Reply }
import ./histories { clerk, promoted, promoted_soon, temping }
import ./reports { grade_labels, graded, row }
import ./samples { job, record, reply }

test "one record verifies promotions that were stated as separate jobs" {
  expect graded(promoted(), [record("Acme", "Manager", "2015-03", "2021-01")])
    == "verified, end harmless, title unconfirmed; verified, start harmless"
}

test "the report says why one record verifies both jobs of a promotion" {
  replies: List<Reply> = [record("Acme", "Manager", "2015-03", "2021-01")]
  changeover = "harmless: one record spans several stated jobs"
  expect grade_labels(promoted(), replies) == "verified; verified"
  expect row(promoted(), replies, 0, :end) == "2021-01 | {changeover}"
  expect row(promoted(), replies, 1, :start) == "2015-03 | {changeover}"
  expect row(promoted(), replies, 0, :title)
    == "- | unconfirmed: the record's title is for another stated job"
}

test "a promotion just before leaving doesn't put the earlier title in doubt" {
  expect graded(
    [clerk(), job("Acme", "Manager", "2018-07", "2018-07")],
    [record("Acme", "Manager", "2015-03", "2018-07")],
  ) == "verified, end harmless, title unconfirmed; verified, start harmless"
}

test "a promotion may have its month or its year in both jobs" {
  (start, promotion, end) = each(("2015-03", "2017-01", "2020-12"), ("2015", "2017", "2020"))
  jobs: List<Job> = [job("Acme", "Clerk", start, promotion), job("Acme", "Manager", promotion, end)]
  expect graded(jobs, [record("Acme", "Manager", "2015-03", "2020-12")])
    == "verified, end harmless, title unconfirmed; verified, start harmless"
  expect graded(jobs, [record("Acme", "Clerk", "2015-03", "2020-12")])
    == "verified, end harmless; minor difference, start harmless, title minor"
}

test "two months in both jobs are no promotion" {
  expect graded(
    [job("Acme", "Clerk", "2015-03", "2017-02"), job("Acme", "Manager", "2017-01", "2020-12")],
    [record("Acme", "Manager", "2015-03", "2020-12")],
  ) == "unverified, end harmless, title unconfirmed; verified, start harmless"
}

test "a shared record's dates and title are still held against the first and last jobs" {
  expect graded(promoted(), [record("Acme", "Clerk", "2016-01", "2020-10")])
    == "major difference, start major, end harmless; minor difference, start harmless, end minor, title minor"
}

test "a title that matches neither job is only held against the last, wherever the record ends" {
  expect graded(promoted(), [record("Acme", "Supervisor", "2015-03", "2019-07")])
    == "verified, end harmless, title unconfirmed; major difference, start harmless, end major, title minor"
}

test "a gap between two stated jobs that share a record is harmless, however long" {
  expect graded(
    [job("Acme", "Clerk", "2010", "2012"), job("Acme", "Clerk", "2018", "2020")],
    [record("Acme", "Clerk", "2010", "2020")],
  ) == "verified, end harmless; verified, start harmless"
}

test "a record that stops around the promotion says nothing about the next job" {
  expect graded(promoted(), [
    record("Acme", "Clerk", "2015-03", each("2018", "2018-06")),
    reply("Acme", :no_response, "2018-07", "2021-01"),
  ]) == "verified; unverified, employer unconfirmed"
}

test "a job can have an agency's record and share the company's" {
  expect graded(promoted(), [temping(), record("Acme", "Manager", "2015-12", "2021-01")])
    == "verified, employer harmless, end harmless, title unconfirmed; verified, start harmless"
}

test "a temp who is taken on and soon promoted shares the company's one record" {
  kept = record("Acme", "Manager", "2015-12", "2021-01")
  expect graded(promoted_soon(), [temping(), kept])
    == "verified, employer harmless, end harmless, title unconfirmed; verified, start harmless"
  expect graded(promoted_soon(agency: "Hays"), [kept])
    == "unverified, employer harmless, start unconfirmed, end harmless, title unconfirmed; "
      + "verified, start harmless"
}

test "a record with no start may have the months that the agency's leaves out of the job before" {
  expect graded(promoted_soon(agency: "Hays"), [
    temping(),
    record("Acme", "Manager", "", "2021-01"),
  ])
    == "unverified, employer harmless, end unconfirmed, title unconfirmed; unverified, start unconfirmed"
}

test "a temp who is promoted and soon taken on shares the agency's one record" {
  expect graded(promoted_soon(), [
    record("Hays", "Manager", "2015-03", "2016-10", client: "Acme"),
    record("Acme", "Manager", "2016-11", "2021-01"),
  ])
    == "verified, employer harmless, end harmless, title unconfirmed; verified, employer harmless, start harmless"
}
