// Each case is stated on 2027-01, and its period starts in 2024-02, unless it says otherwise.
import ./cases { Job, Reply, Tolerances }
import ./references { compare }
import ./reports { grades }
import ./samples { case_of, explanation, job, record, reply }

fn screened(
  jobs: List<Job>,
  replies: List<Reply>,
  explanations: List<Explanation> = [],
  allowed_months: Size = 1,
  months: cases.PeriodLength = 36,
) -> Case {
  Case { ..case_of(jobs, replies), screening: Screening { months, allowed_months, explanations } }
}

// A line for each run, with its sources numbered from 1, and then the verdict.
fn runs(case: Case) -> List<Text> {
  timeline = compare(case).screening else panic("no screening")
  var lines = timeline.runs.map(run => {
    "{run.start} to {run.end}: {run.months} {run.status.name}"
      + run.sources.map(source => " #{source + 1}").join("")
      + if run.open { ", open" } else { "" }
  })

  lines.push(if timeline.complete { "complete" } else { "incomplete" })
  lines
}

fn two_jobs(left: Str, joined: Str) -> List<Job> {
  [job("Acme", "Clerk", "2020-01", left), job("Globex", "Analyst", joined, "present")]
}

fn two_records(left: Str, joined: Str) -> List<Reply> {
  [record("Acme", "Clerk", "2020-01", left), record("Globex", "Analyst", joined, "present")]
}

fn records_in_years() -> List<Reply> {
  [record("Acme", "Clerk", "2020", "2024"), record("Globex", "Analyst", "2025", "present")]
}

test "months between two verified jobs are a gap, even if the replies give only years" {
  replies = each(two_records("2024-08", "2025-11"), records_in_years())
  case = screened(two_jobs("2024-08", "2025-11"), replies)
  expect grades(case) == [:verified, :verified]
  expect runs(case) == [
    "2024-02 to 2024-08: 7 confirmed #1",
    "2024-09 to 2025-10: 14 gap, open",
    "2025-11 to 2027-01: 15 confirmed #2",
    "incomplete",
  ]
}

test "an explanation closes a gap, if it leaves no more than the client allows" {
  (allowed, gap, verdict) = each((1, "gap", "complete"), (0, "gap, open", "incomplete"))
  caring = explanation("Caring for a parent", "2024-09", "2025-09")
  expect runs(
    screened(two_jobs("2024-08", "2025-11"), two_records("2024-08", "2025-11"), [caring], allowed)
  )
    == [
      "2024-02 to 2024-08: 7 confirmed #1",
      "2024-09 to 2025-09: 13 explained #1",
      "2025-10 to 2025-10: 1 {gap}",
      "2025-11 to 2027-01: 15 confirmed #2",
      "{verdict}",
    ]
}

fn travels_beside_initech(end: Str) -> Case {
  screened(
    two_jobs("2024-08", "2025-11"),
    two_records("2024-08", "2025-11") + [record("Initech", "Cashier", "2025-01", end)],
    [explanation("Travel", "2024", "2025")],
  )
}

test "an explanation can't hide a job that wasn't stated" {
  expect runs(travels_beside_initech("2025-06")) == [
    "2024-02 to 2024-08: 7 confirmed #1",
    "2024-09 to 2024-12: 4 explained #1",
    "2025-01 to 2025-06: 6 unstated #3, open",
    "2025-07 to 2025-10: 4 explained #1",
    "2025-11 to 2027-01: 15 confirmed #2",
    "incomplete",
  ]
}

test "an unmatched record with a blank date covers nothing" {
  case = travels_beside_initech("")
  expect compare(case).unmatched.map(one => one.index) == [2]
  expect runs(case) == [
    "2024-02 to 2024-08: 7 confirmed #1",
    "2024-09 to 2025-10: 14 explained #1",
    "2025-11 to 2027-01: 15 confirmed #2",
    "complete",
  ]
}

fn jobs_in_years() -> List<Job> {
  [job("Acme", "Clerk", "2020", "2024"), job("Globex", "Analyst", "2025", "present")]
}

test "months that a candidate's years hide are unclear until they're explained" {
  replies = two_records("2024-03", "2025-11")
  expect grades(screened(jobs_in_years(), replies)) == [:verified, :verified]
  expect runs(screened(jobs_in_years(), replies)) == [
    "2024-02 to 2024-03: 2 confirmed #1",
    "2024-04 to 2024-12: 9 unclear #1, open",
    "2025-01 to 2025-10: 10 unclear #2, open",
    "2025-11 to 2027-01: 15 confirmed #2",
    "incomplete",
  ]

  expect runs(screened(jobs_in_years(), replies, [explanation("Study", "2024-04", "2025-10")])) == [
    "2024-02 to 2024-03: 2 confirmed #1",
    "2024-04 to 2025-10: 19 explained #1",
    "2025-11 to 2027-01: 15 confirmed #2",
    "complete",
  ]
}

test "a year on both sides confirms only the month that's sure" {
  expect runs(screened(jobs_in_years(), records_in_years())) == [
    "2024-02 to 2024-12: 11 unclear #1, open",
    "2025-01 to 2025-11: 11 unclear #2, open",
    "2025-12 to 2027-01: 14 confirmed #2",
    "incomplete",
  ]
}

fn clerk_since(start: Str, agency: Str = "") -> List<Job> {
  [job("Acme", "Clerk", start, "present", agency)]
}

test "a refusal leaves the months unconfirmed, whatever is explained" {
  everything: List<Explanation> = [explanation("Travel", "2024-02", "present")]
  explanations = each(List<Explanation>(), everything)
  expect runs(screened(clerk_since("2020-01"), [reply("Acme", :declined)], explanations))
    == ["2024-02 to 2027-01: 36 unconfirmed #1, open", "incomplete"]
}

test "no record disputes the months, unless the client says that it's no difference" {
  case = screened(clerk_since("2020-01"), [reply("Acme", :no_record)])
  expect runs(case) == ["2024-02 to 2027-01: 36 disputed #1, open", "incomplete"]
  expect runs(Case { ..case, tolerances: Tolerances { no_record: :unverified } })
    == ["2024-02 to 2027-01: 36 unconfirmed #1, open", "incomplete"]
}

test "a record confirms its months under any title" {
  case = screened(clerk_since("2020-01"), [record("Acme", "Cleaner", "2020-01", "present")])
  expect grades(case) == [:minor_difference]
  expect runs(case) == ["2024-02 to 2027-01: 36 confirmed #1", "complete"]
}

test "a break between records is disputed" {
  replies: List<Reply> = [
    record("Acme", "Clerk", "2020-01", "2024-12"),
    record("Acme", "Clerk", "2025-07", "present"),
  ]

  expect runs(screened(clerk_since("2020-01"), replies)) == [
    "2024-02 to 2024-12: 11 confirmed #1",
    "2025-01 to 2025-06: 6 disputed #1, open",
    "2025-07 to 2027-01: 19 confirmed #2",
    "incomplete",
  ]
}

test "months before an employer's start are disputed, though a blank end confirms none" {
  (end, rest) = each(("present", "confirmed #1"), ("", "unconfirmed #1, open"))
  expect runs(screened(clerk_since("2024-02"), [record("Acme", "Clerk", "2024-10", end)]))
    == ["2024-02 to 2024-09: 8 disputed #1, open", "2024-10 to 2027-01: 28 {rest}", "incomplete"]
}

test "months that a silent agency could answer for aren't disputed" {
  replies: List<Reply> = [
    record("Acme", "Clerk", "2024-10", "present"),
    reply("Hays", :no_response),
  ]
  expect runs(screened(clerk_since("2024-02", agency: "Hays"), replies)) == [
    "2024-02 to 2024-09: 8 unconfirmed #1, open",
    "2024-10 to 2027-01: 28 confirmed #1",
    "incomplete",
  ]
}

test "a shared record doesn't confirm the gap between its jobs, but another job may" {
  var jobs: List<Job> = [
    job("Acme", "Clerk", "2020-01", "2024-12"),
    job("Acme", "Manager", "2026-01", "present"),
  ]

  var replies: List<Reply> = [record("Acme", "Manager", "2020-01", "present")]
  expect grades(screened(jobs, replies)) == [:verified, :verified]
  expect runs(screened(jobs, replies)) == [
    "2024-02 to 2024-12: 11 confirmed #1",
    "2025-01 to 2025-12: 12 gap, open",
    "2026-01 to 2027-01: 13 confirmed #1",
    "incomplete",
  ]

  jobs.push(job("Globex", "Tutor", "2024-07", "2025-12"))
  replies.push(record("Globex", "Tutor", "2024-07", "2025-12"))
  expect runs(screened(jobs, replies)) == [
    "2024-02 to 2024-06: 5 confirmed #1",
    "2024-07 to 2024-12: 6 confirmed #1 #2",
    "2025-01 to 2025-12: 12 confirmed #2",
    "2026-01 to 2027-01: 13 confirmed #1",
    "complete",
  ]
}

test "a stretch adds up its months whatever their statuses, but only inside the period" {
  (jobs, replies) = (two_jobs("2025-06", "2025-08"), two_records("2025-05", "2025-08"))
  expect grades(screened(jobs, replies)) == [:verified, :verified]
  expect runs(screened(jobs, replies)) == [
    "2024-02 to 2025-05: 16 confirmed #1",
    "2025-06 to 2025-06: 1 unconfirmed #1, open",
    "2025-07 to 2025-07: 1 gap, open",
    "2025-08 to 2027-01: 18 confirmed #2",
    "incomplete",
  ]

  expect runs(screened(jobs, replies, allowed_months: 2)).last() == "complete"
  expect runs(screened(jobs, replies, months: 19))
    == ["2025-07 to 2025-07: 1 gap", "2025-08 to 2027-01: 18 confirmed #2", "complete"]
}

test "an empty history is one open gap" {
  expect runs(screened([], [])) == ["2024-02 to 2027-01: 36 gap, open", "incomplete"]
}

test "a period may reach either end of the calendar" {
  (stated_on, expected) = each(
    ("0049-12-31", "0000-01 to 0049-12: 600 confirmed #1"),
    ("9999-12", "9950-01 to 9999-12: 600 confirmed #1"),
  )

  case = screened(clerk_since("0000-01"), [record("Acme", "Clerk", "0000", "9999")], months: 600)
  expect runs(Case { ..case, stated_on: dates.Date.read(stated_on) else panic("not a date") })
    == ["{expected}", "complete"]
}

test "months that were refused aren't disputed because a record overlaps the refusal" {
  replies: List<Reply> = [
    record("Acme", "Clerk", "2015-01", "2018-12"),
    reply("Acme", :declined, "2018-01", "2022-12"),
  ]

  expect runs(screened([job("Acme", "Clerk", "2015-01", "2022-12")], replies, months: 120)) == [
    "2017-02 to 2018-12: 23 confirmed #1",
    "2019-01 to 2022-12: 48 unconfirmed #1, open",
    "2023-01 to 2027-01: 49 gap, open",
    "incomplete",
  ]
}

test "the months of a placement that the agency denies are disputed, though it has a record" {
  jobs: List<Job> = [job("Globex", "Clerk", "2024-01", "present", agency: "Hays")]
  replies: List<Reply> = [
    record("Hays", "Clerk", "2024-01", "present"),
    reply("Hays", :no_record, "2024-01", "present", client: "Globex"),
    reply("Globex", :no_record, "2024-01", "present"),
  ]

  expect runs(screened(jobs, replies, months: 12))
    == ["2026-02 to 2027-01: 12 disputed #1, open", "incomplete"]
}
