// How a start or an end is graded.
import ./cases { Job }
import ./histories { clerk }
import ./reports { graded }
import ./samples { job, record }

test "dates are graded by how far apart they are, in either direction" {
  (end, expected) = each(
    ("2018-07", "verified, end harmless"),
    ("2018-05", "verified, end harmless"),
    ("2018-08", "minor difference, end minor"),
    ("2017-12", "minor difference, end minor"),
    ("2017-11", "major difference, end major"),
    ("2019", "major difference, end major"),
    ("present", "major difference, end major"),
  )

  expect graded([clerk()], [record("Acme", "Clerk", "2015-03", end)]) == expected
}

test "a current job agrees with an end after it was stated, but not one before" {
  current = job("Acme", "Clerk", "2015", "present")
  expect graded([current], [record("Acme", "Clerk", "2015", each("present", "2027-03"))])
    == "verified"
  expect graded([current], [record("Acme", "Clerk", "2015", "2026-09")])
    == "minor difference, end minor"
}

test "two dates that are as near give the same grade in either order" {
  early = record("Hays", "Clerk", "2015-03", "2017-06", client: "Acme")
  late = record("Hays", "Clerk", "2017-07", "2019-06", client: "Acme")
  expect graded([clerk()], [early, late]) == "unverified, employer harmless, end unconfirmed"
  expect graded([clerk()], [late, early]) == "unverified, employer harmless, end unconfirmed"
}

test "sharing a record with a blank date doesn't verify a date that the job's own contradicts" {
  jobs: List<Job> = [
    job("Acme", "Clerk", "2016-11", "2018-03", agency: "Hays"),
    job("Acme", "Manager", "2018-07", "2019-10"),
  ]

  (start, expected) = each(
    ("2018-07", "minor difference, end minor"),
    ("", "unverified, employer harmless, end unconfirmed, title harmless"),
  )

  expect graded(jobs, [
    record("Hays", "Clerk", "2016-11", "2018-06", client: "Acme"),
    record("Acme", "Analyst", start, "2018-09"),
    record("Acme", "Manager", "2018-10", "2019-10"),
  ]).split_text("; ")[0] == expected
}
