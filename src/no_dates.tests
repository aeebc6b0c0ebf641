// Records that give neither date.
import ./histories { clerk, promoted, taken_on }
import ./reports { graded }
import ./samples { job, record, reply }

test "a record with no dates still has its title compared" {
  expect graded([clerk()], [record("Acme", "Porter", "", "")])
    == "minor difference, start unconfirmed, end unconfirmed, title minor"
}

test "a role that's confirmed with no dates doesn't make the employer's others look too few" {
  expect graded([clerk()], [record("Acme", "Temp", "", ""), taken_on()])
    == "unverified, start unconfirmed, title harmless"
}

test "a record with no dates may be of a role in any job that has months left over" {
  expect graded(
    [clerk(), job("Acme", "Director", "2020-01", "2022-01")],
    [record("Acme", "Temp", "", ""), taken_on(), reply("Acme", :declined, "2020-01", "2022-01")],
  )
    == "unverified, start unconfirmed, title harmless; unverified, start unconfirmed, end unconfirmed, title unconfirmed"
}

test "a record with no dates doesn't keep a job from sharing one that has them" {
  expect graded(promoted(), [
    record("Acme", "Clerk", "", ""),
    record("Acme", "Manager", "2015-03", "2021-01"),
  ]) == "verified, end harmless, title harmless; verified, start harmless"
}

test "a record with no dates doesn't make one with a blank date surely that job's" {
  expect graded(
    [job("Acme", "Clerk", "2010-01", "2011-12"), job("Acme", "Manager", "2015-01", "2018-12")],
    [record("Acme", "Clerk", "", ""), record("Acme", "Clerk", "", "2015-06")],
  ) == "unverified, start unconfirmed, end unconfirmed; unverified, employer unconfirmed"
}

test "a job with a record that has no dates still gets a dated one that lies inside it" {
  expect graded(
    [job("Acme", "Clerk", "2015", "2015"), job("Acme", "Clerk", "2015-06", "2015-12")],
    [record("Acme", "Analyst", "", ""), record("Acme", "", "2015-10", "2015-12")],
  ).split_text("; ")[1] == "unverified, start unconfirmed, title unconfirmed"
}
