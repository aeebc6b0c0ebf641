import ./cases { Job, Outcome, Reply, Screening }
import ./dates { Date }
import ./histories { late_promotion }
import ./references { compare }
import ./samples { case_of, job, record, reply }

const a_year = Tolerances { title_months: 12 }

// Each job's grade, and what was found of its title unless that's harmless.
fn outcome(case: Case) -> Text {
  compare(case).jobs
    .map(one => {
      titles = one.findings.filter(found => found.field == :title)
      notable = titles.filter(found => found.verdict is not :agrees | :harmless)
      one.grade.label
        + notable.map(found => ", {found.verdict.name}: {found.note else ""}").join("")
    })
    .join("; ")
}

// The same, if the client asks for a year in each title unless the test says otherwise.
fn measured(jobs: List<Job>, replies: List<Reply>, tolerances: Tolerances = a_year) -> Text {
  outcome(Case { ..case_of(jobs, replies), tolerances })
}

fn acme(title: Str, start: Str, end: Str) -> Reply { record("Acme", title, start, end) }

fn director() -> Job { job("Acme", "Director", "2012-01", "2022-12") }

test "a title that was only held at the very end is a difference, beside all the titles" {
  case = Case { ..case_of([director()], late_promotion()), tolerances: a_year }
  expect outcome(case) == "minor difference, minor: held for 2 months"
  expect compare(case).jobs[0].findings.last() is some(title)
    and title.stated == "Director"
    and title.reported == "Clerk, then Director"
}

test "the client chooses how long is enough, and how much too little weighs" {
  expect measured([director()], late_promotion(), Tolerances { ..a_year, different_title: :major })
    == "major difference, major: held for 2 months"
  expect measured([director()], late_promotion(), Tolerances { title_months: 3 })
    == "minor difference, minor: held for 2 months"
  expect measured([director()], late_promotion(), Tolerances { title_months: each(0, 2) })
    == "verified"
  expect measured([director()], late_promotion(), Tolerances {}) == "verified"
}

fn promoted_on(last_as_clerk: Str, first_as_director: Str) -> Text {
  measured(
    [director()],
    [acme("Clerk", "2012-01", last_as_clerk), acme("Director", first_as_director, "2022-12")],
  )
}

test promoted_on {
  "2021-12", "2022-01"       => "verified"
  "2022-01", "2022-02"       => "minor difference, minor: held for 11 months"
  "2022-11", "2022-12"       => "minor difference, minor: held for 1 month"
  "2022-01-30", "2022-01-31" => "verified"
  "2022", "2022"             => "verified"
  "2022", "2022-11"          => "minor difference, minor: held for 2 months"
}

test "equivalent titles count together, and a month counts once" {
  stated = job("Acme", "Developer", "2018-01", "2020-12")
  last = acme("Developer", "2020-07", "2020-12")
  replies: List<Reply> = [
    acme("Programmer", "2018-01", "2018-06"),
    acme("Tester", "2018-07", "2020-06"),
    last,
  ]
  case = Case { ..case_of([stated], each(replies, replies + [last])), tolerances: a_year }
  expect outcome(case) == "verified"
  expect outcome(Case { ..case, equivalent_titles: [] })
    == "minor difference, minor: held for 6 months"
}

test "a title that was held for the whole of a short job is no difference" {
  jobs: List<Job> = [
    job("Acme", "Clerk", "2012-01", "2022-10"),
    job("Acme", "Director", "2022-11", "2022-12"),
  ]
  expect measured(jobs, late_promotion()) == "verified; verified"

  // Nor does it matter what else was held at the same time.
  both: List<Reply> = [acme("Director", "2022-01", "2022-06"), acme("Tutor", "2022-01", "2022-06")]
  expect measured([job("Acme", "Director", "2022-01", "2022-06")], both) == "verified"
}

test "a harmless time under another title is no difference" {
  stated = job("Acme", "Manager", "2020-01", "2020-06")
  one: List<Reply> = [acme("Trainee", "2020-01", "2020-01"), acme("Manager", "2020-02", "2020-06")]
  two: List<Reply> = [acme("Trainee", "2020-01", "2020-02"), acme("Manager", "2020-03", "2020-06")]
  expect measured([stated], one) == "verified"
  expect measured([stated], two) == "minor difference, minor: held for 4 months"
  expect measured([stated], two, Tolerances { ..a_year, harmless_months: 2 }) == "verified"
}

test "a senior title counts as another, like a junior one" {
  replies: List<Reply> = [
    acme("Clerk", "2012-01", "2012-03"),
    acme("Director", "2012-04", "2022-12"),
  ]
  expect measured([job("Acme", "Clerk", "2012-01", "2022-12")], replies)
    == "minor difference, minor: held for 3 months"
}

test "only the job's own months count" {
  replies: List<Reply> = [
    acme("Clerk", "2012-01", "2022-01"),
    acme("Director", "2022-02", "2023-01"),
  ]
  expect measured([director()], replies) == "minor difference, minor: held for 11 months"
}

test "a job in years has the title in each month that it may, and others in those that it must" {
  expect measured([job("Acme", "Director", "2012", "2022")], late_promotion())
    == "minor difference, minor: held for 2 months"

  // This job may have begun with the promotion.
  replies: List<Reply> = [
    acme("Clerk", "2022-01", "2022-10"),
    acme("Director", "2022-11", "2022-12"),
  ]
  expect measured([job("Acme", "Director", "2022", "2022-12")], replies) == "verified"
}

fn current(end: Str) -> Case {
  replies: List<Reply> = [acme("Clerk", "2020-01", "2026-06"), acme("Director", "2026-07", end)]
  Case { ..case_of([job("Acme", "Director", "2020-01", "present")], replies), tolerances: a_year }
}

test "present runs through the month that the history was stated" {
  case = current(each("present", "2028-06"))
  expect outcome(case) == "minor difference, minor: held for 7 months"
  expect outcome(Case { ..case, stated_on: Date.year(2027) }) == "verified"
}

test "a title that was held too briefly disputes no month" {
  report = compare(Case { ..current("present"), screening: Screening { months: 36 } })
  timeline = report.screening else panic("no screening")
  expect report.jobs[0].grade == :minor_difference
  expect timeline.complete
  expect timeline.runs.filter(run => run.status == :confirmed).sum(run => run.months) == 36
}

test "a record that's shared with the next job isn't time under another title" {
  jobs: List<Job> = [
    job("Acme", "Clerk", "2015-01", "2016-12"),
    job("Acme", "Manager", "2017-01", "2020-12"),
  ]
  shared = acme("Manager", "2015-04", "2020-12")
  case = case_of(jobs, [record("Hays", "Clerk", "2015-01", "2015-03", "Acme"), shared])
  expect outcome(Case { ..case, tolerances: a_year }) == "verified; verified"
  expect compare(Case { ..case, tolerances: a_year }) == compare(case)
  expect compare(case).jobs.all(one => one.replies.any(listed => listed.reply == shared))

  // The job's other records still are.
  replies: List<Reply> = [
    record("Hays", "Porter", "2015-01", "2015-02", "Acme"),
    record("Hays", "Clerk", "2015-03", "2015-03", "Acme"),
    shared,
  ]

  expect measured(jobs, replies) == "minor difference, minor: held for 1 month; verified"
}

test "a title that was never held is still just a different one" {
  expect measured([director()], [acme("Clerk", "2012-01", "2022-12")])
    == "minor difference, minor: a different title"
}

// The years between these two records are told of only by the ones that are given.
fn between(replies: List<Reply>) -> Text {
  ends: List<Reply> = [acme("Clerk", "2012-01", "2015-12"), acme("Director", "2022-11", "2022-12")]
  measured([director()], ends + replies)
}

test "a blank or withheld title isn't held against one that it could make long enough" {
  blank = each("", "N/A")
  expect between([acme(blank, "2016-01", "2022-10")])
    == "unverified, unconfirmed: another record leaves the title out"
  expect between([acme("Clerk", "2016-01", "2021-12"), acme(blank, "2022-01", "2022-10")])
    == "unverified, unconfirmed: another record leaves the title out"

  // Nine more months wouldn't be enough.
  expect between([acme("Clerk", "2016-01", "2022-01"), acme(blank, "2022-02", "2022-10")])
    == "minor difference, minor: held for 2 months"
}

test "months with no title may have been spent under another, so they verify no brief title" {
  blank = each("", "Withheld")
  late: List<Reply> = [acme(blank, "2012-01", "2022-10"), acme("Director", "2022-11", "2022-12")]
  expect measured([director()], late)
    == "unverified, unconfirmed: another record leaves the title out"
  expect measured([director()], late, Tolerances {}) == "verified"

  // A year as Director is enough, and a title that no record has isn't measured.
  early: List<Reply> = [acme(blank, "2012-01", "2021-12"), acme("Director", "2022-01", "2022-12")]
  expect measured([director()], early) == "verified"
  expect measured([director()], [acme(blank, "2012-01", "2022-12")])
    == "verified, unconfirmed: not given"
}

test "a blank date verifies no title that it could make too brief" {
  jobs: List<Job> = [job("Acme", "Manager", "2020-01", "2020-08")]
  dated: List<Reply> = [acme("Clerk", "2020-02", "2020-02"), acme("Manager", "2020-03", "2020-08")]
  expect measured(jobs, dated + [acme("Trainee", "2020-01", "")])
    == "unverified, unconfirmed: another record leaves a date out"

  // Whenever this one ended, it had none of the months that the title lacks.
  expect measured(jobs, dated + [acme("Tutor", "2020-03", "")]) == "verified"
}

test "an unanswered request isn't held against a title that it could make long enough" {
  (employer, client) = each(("Acme", ""), ("Hays", "Acme"))
  silence: Outcome = each(:declined, :no_response)
  expect between([reply(employer, silence, "2016-01", "2022-10", client)])
    == "unverified, unconfirmed: {employer} hasn't answered for this time"
  expect between([
    acme("Clerk", "2016-01", "2022-01"),
    reply(employer, silence, "2022-02", "2022-10", client),
  ]) == "minor difference, minor: held for 2 months"
}

test "a request with no dates could only give the title the months that no record has" {
  request = reply("Hays", :no_response, client: "Acme")
  expect between([acme("Clerk", "2016-01", "2021-12"), request])
    == "unverified, unconfirmed: Hays hasn't answered for this time"
  expect between([acme("Clerk", "2016-01", each("2022-01", "2022-10")), request])
    == "minor difference, minor: held for 2 months"
}

test "the stated employer's answer is awaited, even if the case has no request to it" {
  replies: List<Reply> = [
    record("Hays", "Clerk", "2012-01", "2012-06", "Acme"),
    record("Hays", "Director", "2012-07", "2012-08", "Acme"),
  ]

  expect measured([director()], replies)
    == "unverified, unconfirmed: Acme hasn't answered for this time"
}

test "months that nobody is awaited for don't count toward the title" {
  expect between([]) == "major difference, minor: held for 2 months"
  expect between([acme("Analyst", "", "")]) == "minor difference, minor: held for 2 months"
}

test "a blank date neither shortens a title nor verifies it" {
  clerk = acme("Clerk", "2012-01", "2022-10")
  open = "unverified, unconfirmed: its record leaves a date out"
  expect measured([director()], [clerk, acme("Director", "", each("", "2022-12"))]) == open
  expect measured([director()], late_promotion() + [acme("Director", "", each("", "2022-12"))])
    == open

  // Whenever this one ended, it had just two of the job's months.
  expect measured([director()], [clerk, acme("Director", "2022-11", "")])
    == "minor difference, minor: held for 2 months"
}

test "a blank date makes no difference of the months that it may put under another title" {
  clerk = each(acme("Clerk", "2012-01", ""), acme("Clerk", "", "2022-10"), acme("Clerk", "", ""))
  strict = Tolerances { ..a_year, harmless_months: 0 }
  expect measured([director()], [clerk, acme("Director", "2022-11", "2022-12")], strict)
    == "unverified, unconfirmed: another record leaves a date out"
}

test "a record with no dates may have the months that a job lacks, even if it went to another" {
  jobs: List<Job> = [director(), job("Acme", "Director", "2023-01", "2023-06")]
  replies: List<Reply> = [
    acme("Clerk", "2012-01", "2015-12"),
    record("Hays", "Analyst", "", "2022-10", "Acme"),
    acme("Director", "2022-11", "2022-12"),
    acme("Director", "2023-01", "2023-06"),
  ]

  expect measured(jobs, replies) == "minor difference, minor: held for 2 months; verified"
  expect measured(jobs, replies + [acme(each("Director", ""), "", "")])
    == "unverified, unconfirmed: Acme hasn't answered for this time; verified"
}

test "a blank date in the next job doesn't verify a brief title by making it share a record" {
  jobs: List<Job> = [
    job("Acme", "Analyst", "2025-11", "2026-01"),
    job("Acme", "Analyst", "2026-02", "2027-01"),
  ]

  replies: List<Reply> = [
    acme("Analyst", "2025-11", "2025-11"),
    acme("Clerk", "2025-12", "2026-02"),
    acme("Clerk", "", ""),
    record("Hays", "Analyst", "2026-10", "2027-01", "Acme"),
  ]

  expect measured(jobs, replies)
    .starts_with("unverified, unconfirmed: another record leaves a date out;")
}
