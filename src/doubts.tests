// Records that may be about some other job, because a date is blank or only a year.
import ./cases { Job, Reply }
import ./histories { clerk }
import ./reports { grade_labels, graded, row }
import ./samples { job, record, reply }

test "a record with no end isn't held against an earlier job with its title if it fits later ones" {
  jobs: List<Job> = [
    job("Acme", "Clerk", "2018", "2019"),
    job("Acme", "Analyst", "2019", "2023"),
    job("Acme", "Clerk", "2023", "present"),
  ]

  expect graded(jobs, [record("Acme", "Clerk", "2019-06", "present")])
    == "unverified, employer unconfirmed; verified, end harmless, title unconfirmed; "
      + "verified, start harmless"
  expect graded(jobs, [record("Acme", "Clerk", "2019-06", "")])
    == "unverified, start unconfirmed, end unconfirmed; unverified, employer unconfirmed; "
      + "unverified, employer unconfirmed"
}

test "a record with no end isn't held against a later job if it fits a short one that it misses" {
  jobs: List<Job> = [
    job("Acme", "Clerk", "2019-06", "2019-06"),
    job("Acme", "Clerk", "2022", "2024"),
  ]

  expect graded(jobs, [record("Acme", "Clerk", "2019-07", "2019-07")])
    == "verified, start harmless, end harmless; unverified, employer unconfirmed"
  expect graded(jobs, [record("Acme", "Clerk", "2019-07", "")])
    == "unverified, employer unconfirmed; unverified, start unconfirmed, end unconfirmed"
}

test "a record with no end isn't held against the next job if it may be a role in the one before" {
  expect graded(
    [job("Acme", "Clerk", "2015-01", "2016-08"), job("Acme", "Clerk", "2016-09", "2018-10")],
    [
      reply("Acme", :no_response, "2015-01", "2015-12"),
      record("Acme", "Clerk", "2016-01", ""),
      record("Acme", "Manager", "2010", "2011"),
    ],
  ) == "unverified, employer unconfirmed; unverified, start unconfirmed, end unconfirmed"
}

test "an agency's record with one date may be of other years, unless the job names the agency" {
  from_2010 = record("Hays", "Clerk", "2010", "", client: "Acme")
  expect graded([clerk()], [from_2010])
    == "unverified, employer harmless, start unconfirmed, end unconfirmed"
  expect graded([clerk()], [record("Hays", "Clerk", "", "2024", client: "Acme")])
    == "unverified, employer harmless, start unconfirmed, end unconfirmed"
  expect graded([job("Acme", "Clerk", "2015-03", "2018-06", agency: "Hays")], [from_2010])
    == "major difference, start major, end unconfirmed"
  expect graded([clerk()], [from_2010, reply("Acme", :no_record)])
    == "major difference, employer harmless, start major, end unconfirmed"
}

test "an agency's record with one date isn't excused as of other years beside a second record" {
  from_2010 = record("Hays", "Clerk", "2010", "", client: "Acme")
  second = each(
    record("Adecco", "Clerk", "2011", "", client: "Acme"),
    record("Hays", "Clerk", "2005", "2006", client: "Acme"),
  )

  expect graded([clerk()], [from_2010, second])
    == "major difference, employer harmless, start major, end unconfirmed"
  expect graded([clerk()], [from_2010, record("Hays", "Clerk", "2005", "2006", client: "Globex")])
    == "unverified, employer harmless, start unconfirmed, end unconfirmed"
}

test "an agency's record that only meets a job in a vague year may be of other months" {
  jobs: List<Job> = [job("Acme", "Clerk", "2015-05", "2015-09")]
  expect graded(jobs, [record("Hays", "Clerk", each("2015-12", "2015"), "2017-11", client: "Acme")])
    .starts_with("unverified")
  expect graded(jobs, [record("Acme", "Clerk", "2015", "2017-11")]) == "major difference, end major"
}

test "the report says whether a year or a blank date puts a record in doubt" {
  jobs: List<Job> = [job("Acme", "Clerk", "2015-05", "2015-09")]
  in_years: List<Reply> = [record("Hays", "Clerk", "2015", "2017-11", client: "Acme")]
  expect grade_labels(jobs, in_years) == "unverified"
  expect row(jobs, in_years, 0, :employer) == "Acme via Hays | harmless: placed by an agency"
  expect row(jobs, in_years, 0, :end)
    == "2017-11 | unconfirmed: a date is only a year, so the record may not be about this job"

  no_end: List<Reply> = [record("Hays", "Clerk", "2010", "", client: "Acme")]
  expect grade_labels(jobs, no_end) == "unverified"
  expect row(jobs, no_end, 0, :start)
    == "2010 | unconfirmed: the record leaves a date out, and may not be about this job"
}
