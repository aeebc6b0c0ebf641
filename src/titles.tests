// Titles that differ, are withheld, or are on a record with a blank date.
import ./cases { Job, Reply, Tolerances }
import ./histories { clerk, manager_from }
import ./references { compare }
import ./reports { graded }
import ./samples { case_of, job, record, reply }

test "the client chooses how much a different title weighs" {
  replies: List<Reply> = [record("Acme", "Porter", "2015", "2018")]
  expect graded([clerk()], replies) == "minor difference, title minor"
  expect graded([clerk()], replies, Tolerances { different_title: :major })
    == "major difference, title major"
}

test "a job that spans promotions is verified, and shows every title" {
  jobs: List<Job> = [job("Acme", "Manager", "2015-03", "2021-01")]
  replies: List<Reply> = [
    record("Acme", "Manager", "2018-07", "2021-01"),
    record("Acme", "Clerk", "2015-03", "2018-06"),
  ]

  expect graded(jobs, replies) == "verified, title harmless"
  expect compare(case_of(jobs, replies)).jobs[0].findings[3].reported == "Clerk, then Manager"
}

test "a title that's withheld is unconfirmed, like a blank one" {
  title = each("N/A", "n.a.", "NOT DISCLOSED")
  replies: List<Reply> = [record("Acme", title, "2015-03", "2018-06")]
  expect graded([clerk()], replies) == "verified, title unconfirmed"
  expect graded([clerk()], replies, Tolerances { requires_title: true })
    == "unverified, title unconfirmed"
}

test "a stated title is never read as withheld" {
  jobs: List<Job> = [job("Acme", "Confidential", "2015-03", "2018-06")]
  expect graded(jobs, [record("Acme", "Clerk", "2015-03", "2018-06")])
    == "minor difference, title minor"
  expect graded(jobs, [record("Acme", "Confidential", "2015-03", "2018-06")])
    == "verified, title unconfirmed"
}

test "a title that only contains a word for withholding one is still compared" {
  expect graded([clerk()], [record("Acme", "Confidential Secretary", "2015-03", "2018-06")])
    == "minor difference, title minor"
}

test "a record with a blank date doesn't verify a title that the job's own contradicts" {
  jobs: List<Job> = [
    job("Acme", "Manager", "2015-01", "2020-01"),
    job("Acme", "Manager", "2020-01", "present"),
  ]

  expect graded(jobs, [record("Acme", "Analyst", "2015-01", "2020-01"), manager_from("2020-01")])
    == "unverified, title unconfirmed; unverified, end unconfirmed"
  other_stint = record("Acme", "Clerk", each("", "2005-01"), "")
  expect graded([clerk()], [record("Acme", "Porter", "2015-03", "2018-06"), other_stint])
    == "unverified, title unconfirmed"
}

test "a record with a blank date doesn't supply a title that the client requires" {
  replies: List<Reply> = [record("Acme", "", "2015-03", "2018-06"), record("Acme", "Clerk", "", "")]
  expect graded([clerk()], replies) == "verified"
  expect graded([clerk()], replies, Tolerances { requires_title: true })
    == "unverified, title unconfirmed"
}

test "sharing a record with a blank date doesn't waive a title that's contradicted" {
  expect graded(
    [
      job("Acme", "Manager", "2019", "2019"),
      job("Acme", "Director", "2019", "2021"),
      job("Acme", "Analyst", "2021-11", "2023-06"),
    ],
    [record("Acme", "Clerk", "2019-02", "2021-09"), record("Acme", "Analyst", "2021-11", "")],
  ).split_text("; ")[1] == "unverified, title unconfirmed"
}

test "an end that rests on a blank date leaves no month in which silence could excuse a title" {
  expect graded(
    [job("Acme", "Manager", "2020-11", "2020-12")],
    [
      record("Acme", "Analyst", "2020-11", "2020-11"),
      record("Acme", "Tutor", "", "2020-12"),
      reply("Hays", :no_response, client: "Acme"),
    ],
    Tolerances { harmless_months: 0 },
  ) == "minor difference, continuity unconfirmed, title minor"
}
