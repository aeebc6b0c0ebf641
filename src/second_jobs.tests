// Jobs that were held at once, where an answer about one mustn't decide the other.
import ./cases { Job, Reply, Tolerances }
import ./findings { Grade }
import ./histories { clerk, promoted }
import ./references { compare }
import ./reports { grade_labels, graded, reasons, row }
import ./samples { case_of, job, record, reply }

fn clerk_and_tutor() -> List<Job> {
  [job("Acme", "Clerk", "2016-04", "2017-02"), job("Acme", "Tutor", "2016-10", "2017-04")]
}

fn manager_and_tutor(start: Str = "2010-01") -> List<Job> {
  [job("Acme", "Manager", "2012-01", "2022-12"), job("Acme", "Tutor", start, "2016-12")]
}

fn clerk_then_manager(
  until: Str = "2017-12",
  first: Str = "Clerk",
  second: Str = "Manager",
) -> List<Reply> {
  [record("Acme", first, "2012-01", until), record("Acme", second, "2018-01", "2022-12")]
}

// The grades of a Lecturer job that Acme confirms, and a Dean job inside it.
fn lecturer_and_dean(replies: List<Reply>, agency: Str = "") -> Text {
  grade_labels(
    [
      job("Acme", "Lecturer", "2012-01", "2022-12"),
      job("Acme", "Dean", "2015-01", "2018-12", agency),
    ],
    replies + [record("Acme", "Lecturer", "2012-01", "2022-12")],
  )
}

test "a record that two current jobs share only verifies the one whose title it has" {
  expect graded(
    [job("Acme", "Lecturer", "2015", "present"), job("Acme", "Warden", "2020", "present")],
    [record("Acme", "Lecturer", "2015-09", "present")],
  ) == "verified; unverified, start harmless, title unconfirmed"
}

test "two jobs that end in one month can share a record without a difference" {
  expect graded(
    [job("Acme", "Lecturer", "2015-09", "2024-06"), job("Acme", "Warden", "2020-01", "2024-06")],
    [record("Acme", "Lecturer", "2015-09", "2024-06")],
  ) == "verified; unverified, start harmless, title unconfirmed"
}

test "a second job at the same time still has its own title checked" {
  expect graded(
    [job("Acme", "Lecturer", "2015", "2024"), job("Acme", "Dean", "2018-01", "2019-06")],
    [record("Acme", "Lecturer", "2015", "2024"), record("Acme", "Warden", "2018-01", "2019-07")],
  ) == "verified, title harmless; minor difference, end harmless, title minor"
}

test "an answer about one job isn't held against another that was held alongside it" {
  jobs: List<Job> = [
    job("Acme", "Lecturer", "2015-09", "2024-06"),
    job("Acme", "Dean", "2018-01", "2019-06"),
  ]

  dean = record("Acme", "Dean", "2018-01", "2019-06")
  expected = "unverified, employer unconfirmed; verified"
  expect graded(jobs, [dean]) == expected
  expect graded(jobs, [dean, reply("Acme", :no_response, "2015-09", "2024-06")]) == expected
  expect graded(jobs, [record("Acme", "Dean", "2018-01", "2019-09")])
    == "unverified, employer unconfirmed; minor difference, end minor"
  expect graded(jobs, [
    dean,
    record("Acme", "Lecturer", "2015-09", "2017-12"),
    reply("Acme", :no_response, "2018-01", "2024-06"),
  ]) == "unverified, end unconfirmed, title harmless; verified"
}

test "a record with no end that fits a second job isn't held against the one held alongside it" {
  expect graded(
    [job("Acme", "Lecturer", "2015", "present"), job("Acme", "Warden", "2020", "present")],
    [record("Acme", "Warden", "2020-09", "")],
  ) == "unverified, employer unconfirmed; unverified, end unconfirmed"
}

test "a second job inside a real one is only verified by a record of its own" {
  jobs: List<Job> = [clerk(), job("Acme", "Director", "2016-03", "2018-05")]
  real = record("Acme", "Clerk", "2015-03", "2018-06")
  expect graded(jobs, [real], Tolerances { requires_title: each(false, true) })
    == "verified; unverified, start harmless, end harmless, title unconfirmed"
  expect graded(jobs, [real, record("Acme", "Director", "2016-03", "2018-05")])
    == "verified, title harmless; verified"
}

test "two invented jobs inside a real one aren't verified as a promotion" {
  jobs: List<Job> = [
    clerk(),
    job("Acme", "Manager", "2015-06", "2016-12"),
    job("Acme", "Director", "2017-01", "2018-05"),
  ]

  expect compare(case_of(jobs, [record("Acme", "Clerk", "2015-03", "2018-06")])).jobs
      .map(one => one.grade)
    == [Grade.verified, :unverified, :unverified]
}

test "a second job whose title no record contradicts is verified, unless the client requires it" {
  jobs: List<Job> = promoted() + [job("Acme", "Director", "2016-03", "2018-05")]
  replies: List<Reply> = [
    each(
      record("Acme", "N/A", "2015-03", "2018-06"),
      record("Acme", "Manager", "2015-03", "2021-01"),
    ),
  ]

  (requires_title, grade) = each((false, "verified"), (true, "unverified"))
  expect graded(jobs, replies, Tolerances { requires_title }).split_text("; ")[2]
    == "{grade}, start harmless, end harmless, title unconfirmed"
}

test "a record in years that matches one job isn't held against a second that it takes in" {
  expect graded(clerk_and_tutor(), [record("Acme", "Clerk", "2016-04", "2017-02")])
    == "verified; unverified, employer unconfirmed"
  expect graded(clerk_and_tutor(), [record("Acme", "Clerk", "2016", "2017")])
    == "verified; unverified, title unconfirmed"
}

test "a second job is still compared if one of its records matches no other" {
  expect graded(clerk_and_tutor(), [
    record("Acme", "Clerk", "2016", "2017"),
    record("Acme", "Cleaner", "2016-10", "2017-04"),
  ]) == "verified; minor difference, title minor"
}

test "the months between two other jobs' records are no break in a job that was held with both" {
  jobs: List<Job> = [
    job("Acme", "Clerk", "2015-09", "2016-03"),
    job("Acme", "Tutor", "2015-09", "2019-09"),
    job("Acme", "Warden", "2017-09", "2019-09"),
  ]

  replies: List<Reply> = [
    record("Acme", "Clerk", "2015-09", "2016-03"),
    record("Acme", "Warden", "2017-09", "2019-09"),
  ]

  expect graded(jobs, replies)
    == "verified; unverified, continuity unconfirmed, title unconfirmed; verified"
  why = "each record is of another job that was held at the same time"
  expect reasons(jobs, replies, 1) == ["continuity: {why}", "title: {why}"]
  expect graded([jobs[1]], replies) == "major difference, continuity major, title minor"
  expect compare(case_of([jobs[1]], replies)).jobs[0].findings[3].note == "a break of 17 months"
}

test "a record that matches a short job isn't held against a longer one that it went to" {
  jobs: List<Job> = [clerk(), job("Acme", "Tutor", "2016-01", "2016-02")]
  expect graded(jobs, [record("Acme", "Tutor", "2016-02", "2016-03")])
    == "unverified, start unconfirmed, end unconfirmed, title unconfirmed; "
      + "unverified, employer unconfirmed"
}

test "a record doesn't match a job at another company" {
  expect graded(
    [job("Acme", "Manager", "2015-03", "2018-06"), job("Globex", "Clerk", "2015-03", "2018-06")],
    [record("Acme", "Clerk", "2015-03", "2018-06")],
  ) == "minor difference, title minor; unverified, employer unconfirmed"
}

test "the records of a main job's promotion leave an unanswered second job unverified" {
  jobs = manager_and_tutor(each("2010-01", "2016-01"))
  expect grade_labels(jobs, clerk_then_manager(first: each("Clerk", ""))) == "verified; unverified"
}

test "a main job's record with no title doesn't confirm the employer of a second job" {
  (jobs, replies) = (manager_and_tutor("2016-01"), clerk_then_manager(first: ""))
  expect grade_labels(jobs, replies) == "verified; unverified"
  expect row(jobs, replies, 1, :employer)
    == "- | unconfirmed: each record is of another job that was held at the same time"
  expect row(jobs, replies, 1, :title) == "- | unconfirmed: not given"
}

test "a second job is still compared with a record that isn't part of the main job's run" {
  replies = clerk_then_manager() + [record("Acme", "Cleaner", "2016-01", "2016-12")]
  expect grade_labels(manager_and_tutor("2016-01"), replies) == "verified; minor difference"
}

test "records only match a job together if they follow on, and one has its title" {
  (replies, expected) = each(
    (clerk_then_manager(until: "2017-11"), "unverified"),
    (clerk_then_manager(until: "2018-01"), "unverified"),
    (clerk_then_manager(until: "2017-10"), "major difference"),
    (clerk_then_manager(until: "2018-02"), "major difference"),
    (clerk_then_manager(second: "Analyst"), "major difference"),
  )

  expect grade_labels(manager_and_tutor(), replies).split_text("; ")[1] == expected
}

test "no record of just the second job isn't set aside by the main job's records" {
  replies = clerk_then_manager() + [reply("Acme", :no_record, "2010-01", "2016-12")]
  expect graded(manager_and_tutor(), replies)
    == "verified, title harmless; "
      + "major difference, employer major, start unconfirmed, end harmless, title unconfirmed"
  expect compare(case_of(manager_and_tutor(), replies)).jobs[1].findings[0].reported
    == "no record at Acme"
}

test "no record of a second job counts as if it had no records, if it's dated for just that job" {
  denial = reply("Acme", :no_record, "2015-01", "2018-12")
  reminded = reply("Acme", :no_response, "2015-01", "2018-12")
  expect lecturer_and_dean([denial]) == "verified; major difference"
  expect lecturer_and_dean([reminded, denial]) == "verified; major difference"
  expect lecturer_and_dean([denial], agency: "Hays") == "verified; unverified"
  expect lecturer_and_dean([reply("Acme", :no_record)]) == "verified; unverified"
  expect lecturer_and_dean([reply("Acme", :no_record, "2014-01", "2019-12")])
    == "verified; unverified"
}
