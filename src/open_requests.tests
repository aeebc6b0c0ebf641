// When an answer settles a request, and when the request stays open.
import ./cases { Job, Reply, Tolerances }
import ./histories { clerk, clerk_until_2022, temping }
import ./references { compare }
import ./reports { graded }
import ./samples { case_of, job, record, reply }

fn clerk_until_2018() -> Reply { record("Acme", "Clerk", "2015-01", "2018-12") }

test "an answer about a few months doesn't cancel a refusal about years" {
  expect graded(
    [job("Acme", "Clerk", "2010-01", "2022-12")],
    [
      record("Acme", "Clerk", "2010-01", "2014-12"),
      reply("Acme", :declined, "2015-01", "2022-12"),
      record("Acme", "Tutor", "2016-01", "2016-03"),
    ],
  ) == "unverified, end unconfirmed, continuity unconfirmed, title harmless"
}

test "a refusal that overlaps a record stays open for its other months, until they're answered" {
  replies: List<Reply> = [clerk_until_2018(), reply("Acme", :declined, "2018-01", "2022-12")]
  expect graded([clerk_until_2022()], replies) == "unverified, end unconfirmed"

  (start, end) = each(("2019-01", "2022-12"), ("2018-01", "2022-12"), ("2019", "2022"), ("", ""))
  closed = replies + [reply("Acme", :no_record, start, end)]
  expect graded([clerk_until_2022()], closed) == "major difference, end major"
  expect compare(case_of([clerk_until_2022()], closed)).jobs[0].findings[2].note
    == "48 months apart"
}

test "padding shows after a reminder about all of a job but its harmless months" {
  (start, end, expected) = each(
    ("2015-01", "2022-12", "major difference, end major"),
    ("2015", "2022", "major difference, end major"),
    ("2015-02", "2022-12", "major difference, end major"),
    ("2015-03", "2022-12", "unverified, end unconfirmed"),
    ("2015-02", "2022-11", "unverified, end unconfirmed"),
  )

  expect graded([clerk_until_2022()], [clerk_until_2018(), reply("Acme", :no_response, start, end)])
    == expected
}

test "a wider tolerance may make a request take in the whole job" {
  replies: List<Reply> = [clerk_until_2018(), reply("Acme", :no_response, "2015-03", "2022-12")]
  expect graded([clerk_until_2022()], replies, Tolerances { harmless_months: 2 })
    == "major difference, end major"
}

test "a request takes in a current job if it runs to the month in which that was stated" {
  expect graded(
    [job("Acme", "Clerk", "2015-01", "present")],
    [clerk_until_2018(), reply("Acme", :no_response, "2015-01", each("2027-01", "present"))],
  ) == "major difference, end major"
}

test "an agency's answer about one client doesn't settle a request about another" {
  jobs: List<Job> = [job("Hays", "Temp", "2015-03", "2018-06")]
  request = reply("Hays", each(:declined, :no_response), client: "Globex")
  expect graded(jobs, [temping(), request]) == "unverified, employer harmless, end unconfirmed"
  expect graded(jobs, [reply("Hays", :no_record, client: "Acme"), request])
    == "unverified, employer unconfirmed"
  expect graded(jobs, [temping(), reply("Hays", :no_response, client: each("", "Acme Ltd"))])
    == "major difference, employer harmless, end major"
}

test "a year in a job or a record doesn't close a refusal that its months leave open" {
  refusal = reply("Acme", :declined, "2015-06", "2022-12")
  expect graded([job("Acme", "Clerk", "2015", "2022")], [clerk_until_2018(), refusal])
    == "unverified, end unconfirmed"
  expect graded([clerk_until_2022()], [record("Acme", "Porter", "2015", "2022"), refusal])
    == "unverified, title unconfirmed"
}

test "a record with a request's own dates closes it, even in years" {
  expect graded(
    [clerk_until_2022()],
    [
      record("Acme", "Porter", "2015", "2018"),
      reply("Acme", :no_response, "2018", "2022"),
      record("Acme", "Porter", "2018", "2022"),
    ],
  ) == "minor difference, title minor"
}

test "a record in years doesn't answer a request about a later role" {
  expect graded(
    [job("Acme", "Manager", "2019-01", "2020-06")],
    [record("Acme", "Clerk", "2019", "2019"), reply("Acme", :no_response, "2019-04", "2020-06")],
  ) == "unverified, end unconfirmed, title unconfirmed"
}

test "a record of one year doesn't answer a request that may be about another role in it" {
  expect graded(
    [job("Acme", "Manager", "2019-01", "2019-12")],
    [record("Acme", "Clerk", "2019", "2019"), reply("Acme", :no_response, "2019", "2019")],
  ) == "unverified, title unconfirmed"
}

test "a record with no dates doesn't answer a request about particular months" {
  expect graded(
    [clerk()],
    [record("Acme", "Temp", "", ""), reply("Acme", :declined, "2015-12", "2018-06")],
  ) == "unverified, start unconfirmed, end unconfirmed, title unconfirmed"
}
