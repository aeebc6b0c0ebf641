// Other names for a company, and an employer that has no record.
import ./cases { Reply, Tolerances }
import ./histories { clerk, promoted }
import ./reports { graded }
import ./samples { job, record, reply }

test "other names for the company and the title are harmless" {
  expect graded([clerk()], [record("Acme", "Clerk", "2015-03-31", "2018-06-01")]) == "verified"
  expect graded(
    [job("Facebook", "Developer", "2015", "2018")],
    [record("Meta Inc", "Programmer", "2015", "2018")],
  ) == "verified, employer harmless, title harmless"
}

test "the client chooses how much it weighs that an employer has no record" {
  denial: List<Reply> = [reply("Acme", :no_record)]
  expect graded([clerk()], denial) == "major difference, employer major"
  expect graded([clerk()], denial, Tolerances { no_record: :minor })
    == "minor difference, employer minor"
  expect graded([clerk()], denial, Tolerances { no_record: :unverified })
    == "unverified, employer unconfirmed"
}

test "having no record of one job isn't held against another that its dates meet" {
  placement = job("Acme", "Temp", "2015-01", "2018-02", agency: "Hays")
  (other, denial) = each(
    (job("Acme", "Clerk", "2020-01", "2022-01"), reply("Acme", :no_record, "2015-01", "")),
    (job("Acme", "Clerk", "2018", "2018"), reply("Acme", :no_record, "2015", "2018")),
    (job("Acme", "Clerk", "2012", "2024"), reply("Acme", :no_record, "2015-01", "2018-02")),
  )

  expect graded([placement, other], [denial])
    == "unverified, employer unconfirmed; unverified, employer unconfirmed"
}

test "having no record counts against each job if its dates don't single one out" {
  denial = each(reply("Acme", :no_record), reply("Acme", :no_record, "2015-03", "2021-01"))
  expect graded(promoted(), [denial])
    == "major difference, employer major; major difference, employer major"
}

test "an agency's record verifies a job that its client has no record of" {
  expect graded(
    [clerk()],
    [reply("Acme", :no_record), record("Hays", "Clerk", "2015", "2018", client: "Acme")],
  ) == "verified, employer harmless"
}
