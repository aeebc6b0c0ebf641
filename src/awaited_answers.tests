// What's left unconfirmed while someone hasn't answered, or has left a field out.
import ./cases { Job, Reply, Tolerances }
import ./histories { clerk, taken_on, temping }
import ./reports { graded }
import ./samples { job, record, reply }

test "a job with no answer is unverified" {
  expect graded([clerk()], []) == "unverified, employer unconfirmed"
  expect graded([clerk()], [reply("Acme", each(:declined, :no_response), "2016", "2017")])
    == "unverified, employer unconfirmed"
}

test "a field that the employer left out is unconfirmed" {
  dates_only: List<Reply> = [record("Acme", "", "2015", "2018")]
  expect graded([clerk()], dates_only) == "verified, title unconfirmed"
  expect graded([clerk()], dates_only, Tolerances { requires_title: true })
    == "unverified, title unconfirmed"
  expect graded([clerk()], [record("Acme", "Clerk", "2015", "")]) == "unverified, end unconfirmed"
  expect graded([clerk()], [record("Acme", "Clerk", "2017", "")])
    == "major difference, start major, end unconfirmed"
}

test "a field that one of several records leaves out isn't judged by the others" {
  expect graded([clerk()], [record("Acme", "Clerk", "", "2015-11"), taken_on()])
    == "unverified, start unconfirmed"
  expect graded(
    [clerk()],
    [record("Acme", "Porter", "2015-03", "2015-11"), record("Acme", "", "2015-12", "2018-06")],
  ) == "unverified, title unconfirmed"
}

test "a temp who was taken on is verified by the two employers together" {
  expect graded([clerk()], [temping(), taken_on()]) == "verified, employer harmless, title harmless"
}

test "a company's silence doesn't make the agency's months look too few" {
  expected = "unverified, employer harmless, end unconfirmed, title unconfirmed"
  expect graded([clerk()], [temping()]) == expected
  expect graded([clerk()], [temping(), reply("Acme", each(:declined, :no_response, :confirmed))])
    == expected
}

test "an agency's silence doesn't make the company's months look too few" {
  expect graded([clerk()], [taken_on(), reply("Hays", :no_response, client: "Acme")])
    == "unverified, start unconfirmed"
  expect graded([job("Acme", "Clerk", "2015-03", "2018-06", agency: "Hays")], [taken_on()])
    == "unverified, employer harmless, start unconfirmed"
}

test "a title may belong to months that nobody has answered for, however few they are" {
  temp = record("Hays", "Temp", "2015-03", "2018-03", client: "Acme")
  lenient = Tolerances { harmless_months: 3 }
  expect graded([clerk()], [temp, reply("Acme", :no_response)], lenient)
    == "unverified, employer harmless, end harmless, title unconfirmed"
  expect graded([clerk()], [temp, reply("Acme", :no_record)], lenient)
    == "minor difference, employer harmless, end harmless, title minor"
}

test "a break isn't a difference while a request about it is unanswered" {
  expect graded(
    [clerk()],
    [
      record("Acme", "Clerk", "2015-03", "2015-11"),
      reply("Hays", :no_response, client: "Acme"),
      record("Acme", "Clerk", "2017-01", "2018-06"),
    ],
  ) == "unverified, continuity unconfirmed"
}

test "having no record isn't a difference while another possible employer is silent" {
  expected = "unverified, employer unconfirmed"
  denial = reply("Acme", :no_record)
  expect graded([clerk()], [denial, reply("Hays", :no_response, client: "Acme")]) == expected
  expect graded([job("Acme", "Clerk", "2015", "2018", agency: "Hays")], [denial]) == expected
  expect graded([clerk()], [reply("Hays", :no_record, client: "Acme")]) == expected
  expect graded([clerk()], [reply("Acme", :no_response), denial])
    == "major difference, employer major"
}

test "silence only excuses the months that it could account for" {
  expect graded([clerk()], [taken_on(), reply("Acme", :no_response, "2015-03", "2015-11")])
    == "unverified, start unconfirmed"
  expect graded(
    [clerk()],
    [taken_on(), reply("Hays", :declined, "2018-01", "2018-06", client: "Acme")],
  ) == "major difference, start major"
  expect graded(
    [clerk()],
    [record("Acme", "Porter", "2012-01", "2018-06"), reply("Hays", :declined, client: "Acme")],
  ) == "major difference, start major, title minor"
}

test "an unanswered request counts even if it's mostly about earlier months" {
  expect graded(
    [clerk()],
    [taken_on(), reply("Hays", :no_response, "2014-01", "2015-11", client: "Acme")],
  ) == "unverified, start unconfirmed"
}

test "an unanswered request counts if its last month is one that the records leave out" {
  expect graded(
    [job("Acme", "Clerk", "2015-11", "2018-06")],
    [taken_on(), reply("Hays", :no_response, "2014-01", "2015-11", client: "Acme")],
    Tolerances { harmless_months: 0 },
  ) == "unverified, start unconfirmed"
}

test "a refusal that brings a job its neighbor's record gives it no difference" {
  jobs: List<Job> = [
    job("Acme", "Clerk", "2015-04", "2017-09"),
    job("Acme", "Manager", "2017-09", "2018-07"),
  ]

  kept = record("Acme", "", "2015-04", "2017-10")
  expect graded(jobs, [kept])
    == "verified, end harmless, title unconfirmed; unverified, employer unconfirmed"
  expect graded(jobs, [kept, reply("Hays", :declined, "2017-08", "2017-10", client: "Acme")])
    == "verified, end harmless, title unconfirmed; "
      + "unverified, start harmless, end unconfirmed, title unconfirmed"
}

test "once everyone has answered, missing months are a difference" {
  expect graded([clerk()], [temping(), reply("Acme", :no_record)])
    == "major difference, employer harmless, end major, title minor"
  expect graded([clerk()], [reply("Acme", :no_response), taken_on()])
    == "major difference, start major"
}
