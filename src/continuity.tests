// Breaks between a job's records, and dates that only a record with a blank bears out.
import ./cases { Job, Reply }
import ./histories { clerk, manager_from }
import ./references { compare }
import ./reports { graded, reasons }
import ./samples { case_of, job, record }

fn tutor_and_warden() -> List<Job> {
  [job("Acme", "Tutor", "2017-09", "2018-11"), job("Acme", "Warden", "2017-09", "2019-11")]
}

test "a break between records counts against a job that's stated as unbroken" {
  (restart, expected) = each(
    ("2016-07", "verified"),
    ("2016", "verified"),
    ("2016-08", "verified, continuity harmless"),
    ("2017", "minor difference, continuity minor"),
    ("2017-02", "major difference, continuity major"),
  )

  expect graded(
    [clerk()],
    [record("Acme", "Clerk", restart, "2018-06"), record("Acme", "Clerk", "2015-03", "2016-06")],
  ) == expected
}

test "a break shows its months" {
  report = compare(
    case_of(
      [clerk()],
      [record("Acme", "Clerk", "2015-03", "2016-06"), record("Acme", "Clerk", "2017", "2018-06")],
    )
  )

  expect report.jobs[0].findings[3].reported == "no record for 2016-07 to 2016-12"
}

test "a blank date doesn't confirm the months between two records" {
  (early, late) = each(
    (record("Acme", "Clerk", "2015-03", ""), record("Acme", "Clerk", "2018-01", "2018-06")),
    (record("Acme", "Clerk", "2015-03", "2015-09"), record("Acme", "Clerk", "", "2018-06")),
    (record("Acme", "Clerk", "2015-03", ""), record("Acme", "Clerk", "", "2018-06")),
  )

  expect graded([clerk()], [early, late]) == "unverified, continuity unconfirmed"
}

test "a start isn't verified if only a record with no end bears it out" {
  tutor = record("Acme", "Tutor", "2016-12", "2018-11")
  complete: List<Reply> = [tutor, record("Acme", "Warden", "2017-09", "2019-11")]
  expect graded(tutor_and_warden(), complete) == "major difference, start major; verified"
  expect compare(case_of(tutor_and_warden(), complete)).jobs[0].findings[1].note == "9 months apart"

  partial: List<Reply> = [tutor, record("Acme", "Warden", "2017-09", "")]
  expect graded(tutor_and_warden(), partial)
    == "unverified, continuity unconfirmed, title harmless; unverified, end unconfirmed"
  expect reasons(tutor_and_warden(), partial, 0)
    == ["continuity: only a record with a blank date bears out the start"]
}

test "an end isn't verified if only a record with no start bears it out" {
  expect graded(
    [clerk()],
    [record("Acme", "Clerk", "2015-03", "2019-06"), record("Acme", "Clerk", "", "2018")],
  ) == "unverified, continuity unconfirmed"
}

test "a job isn't verified by sharing one record's start and another's end" {
  jobs: List<Job> = [
    job("Acme", "Clerk", "2015", "2020"),
    job("Acme", "Analyst", "2020", "2020"),
    job("Acme", "Manager", "2020", "2024"),
  ]

  expect graded(jobs, [manager_from("2015"), record("Acme", "Clerk", "", "2024")])
      .split_text("; ")
      .get(1)
    == "unverified, start harmless, end harmless, continuity unconfirmed, title unconfirmed"
}

test "a record with a blank date doesn't unsettle a job that the others confirm" {
  expect graded(
    [clerk()],
    [
      record("Acme", "Clerk", "2015-03", "2018-06"),
      each(record("Acme", "Clerk", "2016-01", ""), record("Acme", "Clerk", "", "")),
    ],
  ) == "verified"
}
