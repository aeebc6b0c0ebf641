// Which jobs share a record that has no start or no end, and what it's held against.
import ./cases { Job, Reply }
import ./histories { clerk, manager_from }
import ./references { Listed, compare }
import ./reports { graded }
import ./samples { case_of, job, record, reply }

// As `graded`, for one reply that has to be paired with every job.
fn graded_sharing(jobs: List<Job>, shared: Reply) -> Text {
  report = compare(case_of(jobs, [shared]))
  expect report.jobs.all(one => one.replies == [Listed { index: 0, reply: shared }])
  expect report.unmatched.is_empty()
  graded(jobs, [shared])
}

fn analyst_then_manager(start: Str = "2019-03", end: Str = "present") -> List<Job> {
  [job("Acme", "Analyst", start, "2022-05"), job("Acme", "Manager", "2022-06", end)]
}

test "a record with no end is shared with the job before a promotion" {
  expect graded_sharing(analyst_then_manager(), manager_from("2019-03"))
    == "unverified, end unconfirmed, title unconfirmed; unverified, start harmless, end unconfirmed"
}

test "a shared record's missing end isn't filled in" {
  for one in compare(case_of(analyst_then_manager(), [manager_from("2019-03")])).jobs {
    expect one.findings.any(finding => finding.field == :end and finding.reported is none)
  }
}

test "a record with no end is shared across several promotions" {
  expect graded_sharing(
    [
      job("Acme", "Clerk", "2015-01", "2016-12"),
      job("Acme", "Analyst", "2017-01", "2019-06"),
      job("Acme", "Manager", "2019-07", "2023-02"),
    ],
    manager_from("2015-01"),
  )
    == "unverified, end unconfirmed, title unconfirmed; "
      + "unverified, start harmless, end unconfirmed, title unconfirmed; "
      + "unverified, start harmless, end unconfirmed"
}

test "the start of a record with no end is held against the first job that shares it" {
  jobs = analyst_then_manager(start: "2017-03")
  expect graded_sharing(jobs, manager_from("2019-03"))
    == "major difference, start major, end unconfirmed, title unconfirmed; "
      + "unverified, start harmless, end unconfirmed"
  expect compare(case_of(jobs, [manager_from("2019-03")])).jobs[0].findings[1].note
    == "24 months apart"
}

test "a record with no end that starts at the promotion isn't shared" {
  replies: List<Reply> = [manager_from("2022-06")]
  expect graded(analyst_then_manager(), replies)
    == "unverified, employer unconfirmed; unverified, end unconfirmed"
  expect compare(case_of(analyst_then_manager(), replies)).jobs[0].replies.is_empty()
}

test "a record with no end still differs if no earlier job was stated" {
  jobs: List<Job> = [job("Acme", "Manager", "2022-06", "present")]
  expect graded_sharing(jobs, manager_from("2019-03"))
    == "major difference, start major, end unconfirmed"
  expect compare(case_of(jobs, [manager_from("2019-03")])).jobs[0].findings[1].note
    == "39 months apart"
}

test "a record with no end is shared by jobs that are stated in years" {
  expect graded_sharing(
    [job("Acme", "Analyst", "2019", "2022"), job("Acme", "Manager", "2022", "present")],
    manager_from("2019-03"),
  ) == "unverified, end unconfirmed, title unconfirmed; unverified, start harmless, end unconfirmed"
}

test "a record with no start is shared with the job after a promotion" {
  expect graded_sharing(
    analyst_then_manager(end: "2024-08"),
    record("Acme", "Analyst", "", "2024-08"),
  )
    == "unverified, start unconfirmed, end harmless; minor difference, start unconfirmed, title minor"
}

test "a title that matches no job is held against the last that shares a record with no end" {
  expect graded_sharing(analyst_then_manager(), record("Acme", "Porter", "2021-01", ""))
    == "major difference, start major, end unconfirmed, title unconfirmed; "
      + "minor difference, start harmless, end unconfirmed, title minor"
}

test "a record with one date doesn't keep a job from sharing another if that date is a later job's" {
  expect graded(
    [
      job("Acme", "Analyst", "2015-01", "2015-06"),
      job("Acme", "Manager", "2015-07", "2016-12"),
      job("Acme", "Director", "2017-01", "2019-08"),
    ],
    [
      record("Acme", "Manager", "2015-01", "2016-12"),
      record("Acme", "Analyst", "", "2017-06"),
      reply("Acme", :no_response, "2017-07", "2019-08"),
    ],
  ).split_text("; ")[..2] == ["verified, end harmless, title harmless", "verified, start harmless"]
}

test "a start that fits a later job is still a difference if the title is an earlier job's" {
  expect graded(
    [job("Acme", "Manager", "2015", "2020"), job("Acme", "Director", "2020", "present")],
    [manager_from("2020-03")],
  ) == "major difference, start major, end unconfirmed; unverified, employer unconfirmed"
}

test "an agency's silence doesn't excuse an earlier start on the company's record with no end" {
  expect graded(
    [clerk()],
    [record("Acme", "Clerk", "2012", ""), reply("Hays", :declined, client: "Acme")],
  ) == "major difference, start major, end unconfirmed"
}
