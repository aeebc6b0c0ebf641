import ./cases { Job, Reply, Tolerances }
import ./findings { Grade }
import ./histories { clerk, clerk_until_2022 }
import ./reports { grade_labels, graded, row }
import ./samples { case_of, job, record, reply }

test "an employer's only record is compared with the job, however far off its dates are" {
  far_off = record("Acme", "Clerk", "2010-01", "2011-01")
  expect graded([clerk()], [far_off]) == "major difference, start major, end major"
  expect graded([clerk()], [reply("Acme", :no_response), far_off])
    == "major difference, start major, end major"
}

test "a record of other years is unmatched if it may be of another stint" {
  far_off = record("Acme", "Clerk", "2010-01", "2011-01")
  (other, grade) = each(
    (record("Acme", "Clerk", "2015", "2018"), Grade.verified),
    (reply("Acme", :no_response, "2015", "2018"), Grade.unverified),
    (reply("Hays", :no_response, client: "Acme"), Grade.unverified),
  )

  report = compare(case_of([clerk()], [far_off, other]))
  expect report.jobs[0].grade == grade
  expect report.unmatched == [Listed { index: 0, reply: far_off }]
}

test "an agency's record of other years isn't the company's version" {
  expect graded([clerk()], [record("Hays", "Temp", "2010", "2011", client: "Acme")])
    == "unverified, employer unconfirmed"
}

test "a record with no end isn't held against an earlier job with its title if it fits later ones" {
  jobs: List<Job> = [
    job("Acme", "Clerk", "2018", "2019"),
    job("Acme", "Analyst", "2019", "2023"),
    job("Acme", "Clerk", "2023", "present"),
  ]

  expect graded(jobs, [record("Acme", "Clerk", "2019-06", "present")])
    == "unverified, employer unconfirmed; verified, end harmless, title unconfirmed; "
      + "verified, start harmless"
  expect graded(jobs, [record("Acme", "Clerk", "2019-06", "")])
    == "unverified, start unconfirmed, end unconfirmed; unverified, employer unconfirmed; "
      + "unverified, employer unconfirmed"
}

test "a record with no end isn't held against a later job if it fits a short one that it misses" {
  jobs: List<Job> = [
    job("Acme", "Clerk", "2019-06", "2019-06"),
    job("Acme", "Clerk", "2022", "2024"),
  ]

  expect graded(jobs, [record("Acme", "Clerk", "2019-07", "2019-07")])
    == "verified, start harmless, end harmless; unverified, employer unconfirmed"
  expect graded(jobs, [record("Acme", "Clerk", "2019-07", "")])
    == "unverified, employer unconfirmed; unverified, start unconfirmed, end unconfirmed"
}

test "an agency's record with one date may be of other years, unless the job names the agency" {
  from_2010 = record("Hays", "Clerk", "2010", "", client: "Acme")
  expect graded([clerk()], [from_2010])
    == "unverified, employer harmless, start unconfirmed, end unconfirmed"
  expect graded([clerk()], [record("Hays", "Clerk", "", "2024", client: "Acme")])
    == "unverified, employer harmless, start unconfirmed, end unconfirmed"
  expect graded([job("Acme", "Clerk", "2015-03", "2018-06", agency: "Hays")], [from_2010])
    == "major difference, start major, end unconfirmed"
  expect graded([clerk()], [from_2010, reply("Acme", :no_record)])
    == "major difference, employer harmless, start major, end unconfirmed"
}

test "an agency's record that only meets a job in a vague year may be of other months" {
  jobs: List<Job> = [job("Acme", "Clerk", "2015-05", "2015-09")]
  expect graded(jobs, [record("Hays", "Clerk", each("2015-12", "2015"), "2017-11", client: "Acme")])
    .starts_with("unverified")
  expect graded(jobs, [record("Acme", "Clerk", "2015", "2017-11")]) == "major difference, end major"
}

test "a record with no end isn't held against the next job if it may be a role in the one before" {
  expect graded(
    [job("Acme", "Clerk", "2015-01", "2016-08"), job("Acme", "Clerk", "2016-09", "2018-10")],
    [
      reply("Acme", :no_response, "2015-01", "2015-12"),
      record("Acme", "Clerk", "2016-01", ""),
      record("Acme", "Manager", "2010", "2011"),
    ],
  ) == "unverified, employer unconfirmed; unverified, start unconfirmed, end unconfirmed"
}

test "a year may still bring a record to a second job, if it matches neither" {
  jobs: List<Job> = [
    job("Acme", "Clerk", "2014-04", "2017-02"),
    job("Acme", "Tutor", "2017-01", "2017-04"),
  ]

  expect graded(jobs, [record("Acme", "Clerk", "2013-04", "2017-02")])
    == "major difference, start major; unverified, employer unconfirmed"
  expect graded(jobs, [record("Acme", "Clerk", "2013-04", "2017")])
    == "major difference, start major; minor difference, start harmless, title minor"
}

// README.md gives this as a limit.
test "a record with no dates may supply the title of a second job" {
  expect graded(
    [clerk(), job("Acme", "Director", "2016-03", "2018-05")],
    [record("Acme", "Clerk", "2015-03", "2018-06"), record("Acme", "Director", "", "")],
  ) == "verified; verified, start harmless, end harmless, title harmless"
}

// README.md gives this as a limit. Long searches of the honest careers found these two.
test "a blank date may send a record to the wrong job, and so give that job a difference" {
  placed: List<Job> = [
    job("Acme", "Manager", "1980", "1980", "Hays"),
    job("Globex", "Manager", "1980-04", "1980-04", "Hays"),
    job("Globex", "Manager", "1980-05", "1980-05", "Hays"),
  ]

  expect graded(placed, [
    record("Hays", "Analyst", "", ""),
    record("Acme", "Manager", "1980-02", ""),
    record("Hays", "Manager", "1980-04", "", "Globex"),
  ])
    .ends_with(
      "; minor difference, employer harmless, start unconfirmed, end unconfirmed, title minor"
    )

  rehired: List<Job> = [
    job("Acme", "Analyst", "1980-01", "1982-02"),
    job("Acme", "Analyst", "1983", "1984"),
    job("Acme", "Analyst", "1984-03", "1984-03"),
  ]

  replies: List<Reply> = [
    reply("Acme", :no_response, "1980-01", "1981-06"),
    record("Acme", "Analyst", "1981-07", ""),
    record("Acme", "Analyst", "", ""),
    record("Acme", "Analyst", "1984-01", ""),
    reply("Acme", :declined, "1984-03", "1984-03"),
  ]

  expect graded(rehired, replies, Tolerances { harmless_months: 0, minor_months: 0 })
    .contains("; major difference, start major, end unconfirmed;")

  promoted: List<Job> = [
    job("Acme", "Analyst", "1980-01", "1980-02"),
    job("Acme", "Analyst", "1980-03", "1980-05"),
    job("Acme", "Analyst", "1980-06", "1980-06"),
  ]

  undated = record("Acme", "Analyst", "", "")
  roles: List<Reply> = [
    record("Acme", "Analyst", "1980-01", "1980-01"),
    undated,
    record("Acme", "Manager", "", "1980-03"),
    undated,
    undated,
  ]

  expect graded(promoted, roles, Tolerances { harmless_months: 0, minor_months: 0 })
    .starts_with("major difference, end major, title harmless;")
}

// This is the known fault in README.md. The refusal ought to add no difference.
test "a refusal may leave a job with the worse of two records that fit no job" {
  jobs: List<Job> = [job("Acme", "Tutor", "2016-01", "2016-01")]
  replies: List<Reply> = [
    record("Acme", "Tutor", "2015-11", "2015-12"),
    record("Acme", "Dean", "2016-02", "2017-12"),
  ]

  expect graded(jobs, replies)
    == "verified, start harmless, end harmless, continuity harmless, title harmless"
  expect graded(jobs, replies + [reply("Acme", :declined, "2016-01", "2016-08")])
    == "major difference, start harmless, end major, title minor"
}

test "an agency's record with one date isn't excused as of other years beside a second record" {
  from_2010 = record("Hays", "Clerk", "2010", "", client: "Acme")
  second = each(
    record("Adecco", "Clerk", "2011", "", client: "Acme"),
    record("Hays", "Clerk", "2005", "2006", client: "Acme"),
  )

  expect graded([clerk()], [from_2010, second])
    == "major difference, employer harmless, start major, end unconfirmed"
  expect graded([clerk()], [from_2010, record("Hays", "Clerk", "2005", "2006", client: "Globex")])
    == "unverified, employer harmless, start unconfirmed, end unconfirmed"
}

test "a record of other years isn't forced on a job while part of a refusal about it is open" {
  earlier = record("Acme", "Clerk", "2010-01", "2015-03")
  refusal = reply("Acme", :declined, "2010-01", "2016-12")
  report = compare(case_of([clerk_until_2022()], [earlier, refusal]))
  expect report.jobs[0].grade == :unverified
  expect report.unmatched == [Listed { index: 0, reply: earlier }]
}

test "the report says whether a year or a blank date puts a record in doubt" {
  jobs: List<Job> = [job("Acme", "Clerk", "2015-05", "2015-09")]
  in_years: List<Reply> = [record("Hays", "Clerk", "2015", "2017-11", client: "Acme")]
  expect grade_labels(jobs, in_years) == "unverified"
  expect row(jobs, in_years, 0, :employer) == "Acme via Hays | harmless: placed by an agency"
  expect row(jobs, in_years, 0, :end)
    == "2017-11 | unconfirmed: a date is only a year, so the record may not be about this job"

  no_end: List<Reply> = [record("Hays", "Clerk", "2010", "", client: "Acme")]
  expect grade_labels(jobs, no_end) == "unverified"
  expect row(jobs, no_end, 0, :start)
    == "2010 | unconfirmed: the record leaves a date out, and may not be about this job"
}
