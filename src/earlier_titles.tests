// When a job that follows excuses a title that the records don't have, and when it doesn't.
import ./cases { Job, Reply, Tolerances }
import ./histories { clerk, late_promotion, manager_from, promoted }
import ./references { compare }
import ./reports { grade_labels, graded, reasons, row }
import ./samples { case_of, job, record }

fn then_vp(first: Str) -> List<Job> {
  [job("Acme", first, "2012", "2022"), job("Acme", "VP", "2022", "2022")]
}

fn clerk_then_vp() -> List<Reply> {
  [record("Acme", "Clerk", "2012-01", "2022-10"), record("Acme", "VP", "2022-11", "2022-12")]
}

test "a job whose records give other titles isn't verified if no job follows it" {
  jobs: List<Job> = [
    job("Acme", "Analyst", "2008", "2012"),
    job("Acme", "Director", "2012", "2012"),
  ]
  replies: List<Reply> = [
    record("Acme", "Analyst", "2008-03", "2012-01"),
    record("Acme", "Manager", "2012-02", "2012-08"),
  ]

  expect graded(jobs, replies) == "verified, title harmless; unverified, title unconfirmed"
  expect reasons(jobs, replies, 1) == ["title: no job that shares a record follows this one"]
}

test "a year doesn't let a job follow one that started after it ended" {
  expect graded(
    [job("Acme", "Director", "2012-06", "2012"), job("Acme", "Clerk", "2012", "2012-03")],
    [record("Acme", "Clerk", "2012", "2012")],
  ) == "unverified, title unconfirmed; verified"
}

test "a short job inside a long one doesn't follow it, and so excuses no title" {
  jobs: List<Job> = [job("Acme", "Director", "2012", "2022"), job("Acme", "Clerk", "2015", "2015")]
  expect graded(jobs, late_promotion(), Tolerances { title_months: 12 }).split_text("; ")[0]
    == "minor difference, title minor"
}

test "a blank date on the next job's record doesn't pass off a second job as a promotion" {
  jobs: List<Job> = [
    clerk(),
    job("Acme", "Director", "2016-03", "2018-06"),
    job("Acme", "Manager", "2018-06", "2020-12"),
  ]

  expect graded(jobs, [
    record("Acme", "Clerk", "2015-03", "2018-06"),
    record("Acme", "Manager", "2018-06", each("2020-12", "")),
  ]).split_text("; ")[1] == "unverified, start harmless, title unconfirmed"
}

test "the report says if a title is unconfirmed for a blank date on the next job's record" {
  jobs: List<Job> = [
    clerk(),
    job("Acme", "Director", "2016-03", "2018-06"),
    job("Acme", "Manager", "2018-06", "2020-12"),
  ]

  replies: List<Reply> = [record("Acme", "Clerk", "2015-03", "2018-06"), manager_from("2018-06")]
  expect grade_labels(jobs, replies) == "verified; unverified; unverified"
  expect row(jobs, replies, 1, :title)
    == "Clerk, then Manager | unconfirmed: the next job's record leaves a date out"
}

test "sharing the next job's record doesn't verify a title that the job's own contradicts" {
  expect graded(
    [job("Acme", "Director", "2015-01", "2020-01"), job("Acme", "Manager", "2020-01", "present")],
    [record("Acme", "Analyst", "2015-01", "2020-01"), manager_from("2020-01")],
  ) == "unverified, title unconfirmed; unverified, end unconfirmed"
}

test "the report says if a contradicted title is unconfirmed because another record is shared" {
  jobs: List<Job> = [
    job("Acme", "Director", "2015-01", "2020-01"),
    job("Acme", "Manager", "2020-01", "present"),
  ]

  replies: List<Reply> = [record("Acme", "Analyst", "2015-01", "2020-01"), manager_from("2020-01")]
  expect grade_labels(jobs, replies) == "unverified; unverified"
  expect row(jobs, replies, 0, :title)
    == "Analyst, then Manager | unconfirmed: another record is shared with another stated job"
}

test "a year in the next job doesn't verify a title that the job's own record contradicts" {
  expect graded(
    [
      job("Acme", "Director", "2017-03", "2017-11", agency: "Hays"),
      job("Acme", "Clerk", "2017", "2020"),
    ],
    [
      record("Hays", "Temp", "2017-03", "2017-11", client: "Acme"),
      record("Acme", "Clerk", "2017", "2020"),
    ],
  ).split_text("; ")[0] == "unverified, employer harmless, title unconfirmed"
}

test "a job's own record doesn't contradict its title if it gives none, or no end" {
  own = each(
    record("Hays", "", "2015-03", "2018-06", client: "Acme"),
    record("Hays", "Temp", "2015-03", "", client: "Acme"),
  )
  report = compare(case_of(promoted(), [own, record("Acme", "Manager", "2015-03", "2021-01")]))
  expect report.jobs[0].findings.any(one => one.field == :title and one.reported is none)
}

test "a shared record doesn't waive a title that the job's own, with no dates, contradicts" {
  expect graded(
    [job("Acme", "Clerk", "2016-03", "2017-01"), job("Acme", "Director", "2017", "2017")],
    [record("Acme", "Clerk", "2016-03", "2017-01"), record("Acme", "Manager", "", "")],
  ) == "verified; unverified, start harmless, title unconfirmed"
}

test "the next job doesn't excuse a title if the employer lists the two jobs apart" {
  expect grade_labels(then_vp("Director"), clerk_then_vp()) == "unverified; verified"
  expect compare(case_of(then_vp("Director"), clerk_then_vp())).jobs[0].findings.last()?.reported
    == "Clerk"
}

test "a job before one that lies in its last year is verified by its title, or by one record" {
  expect grade_labels(then_vp("Clerk"), clerk_then_vp()) == "verified; verified"
  expect grade_labels(then_vp("Director"), [record("Acme", "VP", "2012-01", "2022-12")])
    == "verified; verified"
}

test "a record with the title of a third job in that year isn't held against the first" {
  jobs = ["Clerk", "Analyst", "VP"].map(title => job("Acme", title, "2022", "2022"))
  last = record("Acme", "VP", "2022-11", "2022-12")
  analyst = record("Acme", "Analyst", "2022-06", "2022-10")
  expect grade_labels(jobs, [record("Acme", "Analyst", "2022-01", "2022-10"), last])
    == "verified; verified; verified"
  expect grade_labels(jobs, [record("Acme", "Porter", "2022-01", "2022-05"), analyst, last])
    == "unverified; verified; verified"
}

test "the next job at another company has no say in whether a title is excused" {
  jobs = then_vp("Director") + [job("Globex", "Clerk", "2023-01", "2024-12")]
  replies: List<Reply> = [
    record("Acme", "President", "2012-01", "2022-12"),
    record("Globex", "Clerk", "2023-01", "2024-12"),
  ]

  expect compare(case_of(jobs, replies)).jobs[..2]
    == compare(case_of(then_vp("Director"), [replies[0]])).jobs
}
