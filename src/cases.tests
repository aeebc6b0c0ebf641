fn refusal(fields: Str) -> Text {
  _ = Case.from_json(`{"stated_on": "2027-01", ` + fields + "}") catch e { return "{e}" }
  "accepted"
}

fn job_refusal(fields: Str) -> Text { refusal(`"jobs": [{"title": "Clerk", ` + fields + "}]") }

test "a case needs only its date and its jobs" {
  case = Case.from_json(`{"stated_on": "2027-01-07", "jobs": []}`)
  expect case.replies.is_empty()
  expect case.tolerances == Tolerances {
    harmless_months: 1,
    minor_months: 6,
    different_title: :minor,
    no_record: :major,
    requires_title: false,
  }
}

test "a job can't end before it starts, but a year allows any of its months" {
  expect job_refusal(`"employer": "Acme", "start": "2019-12", "end": "2019"`) == "accepted"
  expect job_refusal(`"employer": "Acme", "start": "2019-12", "end": "2019-11"`)
    == `"jobs[0]": ends before it starts`
}

test "a mistake is refused, and its place is named" {
  expect job_refusal(`"employer": " ", "start": "2019", "end": "2019"`)
    == `"jobs[0].employer": can't be blank`
  expect job_refusal(`"employer": "Acme", "start": "May 2019", "end": "2019"`)
    .starts_with(`"jobs[0].start": must be a date`)
  expect refusal(
    `"jobs": [], "replies": [{"employer": "A", "outcome": "confirmed", "ende": "2019"}]`
  ).contains("ende")
  expect refusal(`"jobs": [], "tolerances": {"harmless_months": 7}`)
    == `"tolerances": harmless_months is above minor_months`
  expect refusal(`"jobs": [], "tolerances": {"harmless_months": -1}`).contains("harmless_months")
}

test "a blank title counts as not given" {
  reply = Reply { employer: "Acme", outcome: :confirmed, title: each("", " ", "-") }
  expect reply.given_title() is none
}

test "a case reads back from its JSON" (case: Case) {
  expect Case.from_json(json.encode(case)) == case
}
