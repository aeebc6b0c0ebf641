// Records whose dates fit none of the stated jobs.
import ./findings { Grade }
import ./histories { clerk, clerk_until_2022 }
import ./references { Listed, compare }
import ./reports { graded }
import ./samples { case_of, record, reply }

test "an employer's only record is compared with the job, however far off its dates are" {
  far_off = record("Acme", "Clerk", "2010-01", "2011-01")
  expect graded([clerk()], [far_off]) == "major difference, start major, end major"
  expect graded([clerk()], [reply("Acme", :no_response), far_off])
    == "major difference, start major, end major"
}

test "a record of other years is unmatched if it may be of another stint" {
  far_off = record("Acme", "Clerk", "2010-01", "2011-01")
  (other, grade) = each(
    (record("Acme", "Clerk", "2015", "2018"), Grade.verified),
    (reply("Acme", :no_response, "2015", "2018"), Grade.unverified),
    (reply("Hays", :no_response, client: "Acme"), Grade.unverified),
  )

  report = compare(case_of([clerk()], [far_off, other]))
  expect report.jobs[0].grade == grade
  expect report.unmatched == [Listed { index: 0, reply: far_off }]
}

test "an agency's record of other years isn't the company's version" {
  expect graded([clerk()], [record("Hays", "Temp", "2010", "2011", client: "Acme")])
    == "unverified, employer unconfirmed"
}

test "a record of other years isn't forced on a job while part of a refusal about it is open" {
  earlier = record("Acme", "Clerk", "2010-01", "2015-03")
  refusal = reply("Acme", :declined, "2010-01", "2016-12")
  report = compare(case_of([clerk_until_2022()], [earlier, refusal]))
  expect report.jobs[0].grade == :unverified
  expect report.unmatched == [Listed { index: 0, reply: earlier }]
}
