import ./cases { Job, Reply }
import ./entries { Entries }
import ./samples { case_of, job, record, reply }

// Prints each job's replies, and then the unmatched ones.
fn pairs(jobs: List<Job>, replies: List<Reply>) -> Text {
  both = Entries.new(case_of(jobs, replies))
  paired = pair(both.jobs, both.replies, harmless_months: 1).paired
  "{paired} {unmatched(paired, replies.size)}"
}

test "replies are paired by company, under any of its names" {
  expect pairs(
    [job("Acme", "Clerk", "2015", "2018"), job("Facebook", "Clerk", "2018", "2020")],
    [
      record("Meta Inc", "Clerk", "2018", "2020"),
      record("Globex", "Clerk", "2015", "2018"),
      reply("ACME Ltd", :no_response),
    ],
  ) == "[[2], [0]] [1]"
}

test "with no jobs, every reply is unmatched" {
  expect pairs([], [reply("Acme", each(:confirmed, :no_record, :declined, :no_response))])
    == "[] [0]"
}

test "an agency's reply is paired if either side names both companies" {
  hays = record("Hays", "Clerk", "2015", "2018")
  hays_at_acme = record("Hays", "Clerk", "2015", "2018", client: "Acme")
  acme = job("Acme", "Clerk", "2015", "2018")
  acme_through_hays = job("Acme", "Clerk", "2015", "2018", agency: "Hays")
  expect pairs([acme], [hays_at_acme]) == "[[0]] []"
  expect pairs([acme_through_hays], [each(hays, hays_at_acme)]) == "[[0]] []"
  expect pairs([job("Hays", "Clerk", "2015", "2018")], [hays_at_acme]) == "[[0]] []"
  expect pairs([acme], [hays]) == "[[]] [0]"
}

test "an agency's placement with another client is another job" {
  expect pairs(
    [job("Acme", "Clerk", "2015", "2018", agency: "Hays")],
    [record("Hays", "Clerk", "2015", "2018", client: "Globex")],
  ) == "[[]] [0]"
}

test "a placement at the agency's own office isn't a job with its client" {
  expect pairs(
    [job("Acme", "Clerk", "2015", "2018", agency: "Hays")],
    [record("Adecco", "Porter", "2015", "2018", client: "Hays")],
  ) == "[[]] [0]"
}

test "one job takes the records of all its promotions, but not of an earlier stint" {
  expect pairs(
    [job("Acme", "Manager", "2015", "2021")],
    [
      record("Acme", "Manager", "2018-07", "2021-03"),
      record("Acme", "Intern", "2012-06", "2015-01"),
      record("Acme", "Clerk", "2015-02", "2018-06"),
    ],
  ) == "[[0, 2]] [1]"
}

test "two stints at one company are told apart by their dates" {
  expect pairs(
    [job("Acme", "Clerk", "2010", "2012"), job("Acme", "Clerk", "2018", "2020")],
    [
      record("Acme", "Clerk", "2018-03", "2020-01"),
      reply("Acme", :no_response, "2010", "2012"),
      reply("Acme", :declined),
    ],
  ) == "[[1, 2], [0, 2]] []"
}

test "where the dates can't tell two jobs apart, the title does, and then the later job wins" {
  jobs: List<Job> = [
    job("Acme", "Developer", "2010", "2012"),
    job("Acme", "Manager", "2018", "2020"),
  ]
  expect pairs(jobs, [record("Acme", "Programmer", "", "")]) == "[[0], []] []"
  expect pairs(jobs, [record("Acme", "Clerk", "", "")]) == "[[], [0]] []"
}

test "a record with one date isn't shared with the jobs on the side that it leaves blank" {
  jobs: List<Job> = [
    job("Acme", "Clerk", "2010", "2012"),
    job("Acme", "Analyst", "2012", "2015"),
    job("Acme", "Manager", "2015", "2020"),
  ]

  expect pairs(jobs, [record("Acme", "Analyst", "2010", "")]) == "[[0], [0], []] []"
  expect pairs(jobs, [record("Acme", "Analyst", "", "2020")]) == "[[], [0], [0]] []"
}

test "a record with one date isn't shared with a job that has its own from that employer" {
  expect pairs(
    [job("Acme", "Clerk", "2010", "2012"), job("Acme", "Manager", "2012", "2020")],
    [record("Acme", "Clerk", "2010", "2012"), record("Acme", "Manager", "2008", "")],
  ) == "[[0], [1]] []"
}

test "a record that suits two jobs as well goes to the later, whichever was stated first" {
  (earlier, later, dates) = each(
    (job("Acme", "Clerk", "2010", "2012"), job("Acme", "Porter", "2010", "2014"), ""),
    (job("Acme", "Clerk", "2010", "2012"), job("Acme", "Porter", "2010", "2012"), ""),
    (job("Acme", "Clerk", "2010", "2010"), job("Acme", "Clerk", "2020", "2020"), "2015"),
  )

  replies: List<Reply> = [record("Acme", "Manager", dates, dates)]
  expect pairs([earlier, later], replies) == "[[], [0]] []"
  expect pairs([later, earlier], replies) == "[[0], []] []"
}

test "a record inside a second job isn't that job's just for ending with it" {
  expect pairs(
    [job("Acme", "Clerk", "2015", "2020"), job("Acme", "Manager", "2017-01", "2018-06")],
    [record("Acme", "Clerk", "2018-01", "2018-06")],
  ) == "[[0], []] []"
}

test "a record with no dates only goes to one job" {
  expect pairs(
    [job("Acme", "Clerk", "2010", "2012"), job("Acme", "Manager", "2018", "2020")],
    [record("Acme", "Clerk", "2010", "2012"), record("Acme", "Manager", "", "")],
  ) == "[[0], [1]] []"
}
