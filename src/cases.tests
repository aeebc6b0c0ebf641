fn refusal(fields: Str) -> Text {
  _ = Case.from_json(`{"stated_on": "2027-01", ` + fields + "}") catch e { return "{e}" }
  "accepted"
}

fn job_refusal(fields: Str) -> Text { refusal(`"jobs": [{"title": "Clerk", ` + fields + "}]") }

test "a case needs only its date and its jobs" {
  case = Case.from_json(`{"stated_on": "2027-01-07", "jobs": []}`)
  expect case.replies.is_empty()
  expect case.tolerances == Tolerances {
    harmless_months: 1,
    minor_months: 6,
    different_title: :minor,
    no_record: :major,
    requires_title: false,
    title_months: 0,
  }
}

test "title_months is a whole number, 0 or more" {
  tolerances = `"jobs": [], "tolerances": {"title_months": `
  expect refusal(tolerances + each("0", "12", "9223372036854775807") + "}") == "accepted"
  expect refusal(tolerances + each("-1", "1.5", `"12"`, "true", "null", "[]") + "}")
    .starts_with(`"tolerances.title_months": `)
}

test "a job can't end before it starts, but a year allows any of its months" {
  expect job_refusal(`"employer": "Acme", "start": "2019-12", "end": "2019"`) == "accepted"
  expect job_refusal(`"employer": "Acme", "start": "2019-12", "end": "2019-11"`)
    == `"jobs[0]": ends before it starts`
}

test "a mistake is refused, and its place is named" {
  expect job_refusal(`"employer": " ", "start": "2019", "end": "2019"`)
    == `"jobs[0].employer": can't be blank`
  expect job_refusal(`"employer": "Acme", "start": "May 2019", "end": "2019"`)
    .starts_with(`"jobs[0].start": must be a date`)
  expect refusal(
    `"jobs": [], "replies": [{"employer": "A", "outcome": "confirmed", "ende": "2019"}]`
  ).contains("ende")
  expect refusal(`"jobs": [], "tolerances": {"harmless_months": 7}`)
    == `"tolerances": harmless_months is above minor_months`
  expect refusal(`"jobs": [], "tolerances": {"harmless_months": -1}`).contains("harmless_months")
}

fn screening_refusal(fields: Str, stated_on: Str = "2027-01") -> Text {
  source = `{"stated_on": "` + stated_on + `", "jobs": [], "screening": {` + fields + "}}"
  _ = Case.from_json(source) catch e { return "{e}" }
  "accepted"
}

fn explanation_refusal(fields: Str) -> Text {
  screening_refusal(`"months": 36, "explanations": [{` + fields + "}]")
}

test "screening needs only its months" {
  case = Case.from_json(`{"stated_on": "2027-01-07", "jobs": [], "screening": {"months": 36}}`)
  expect case.screening == Screening { months: 36, allowed_months: 1, explanations: [] }
}

test screening_refusal {
  `"months": 1, "allowed_months": 0`, "2027-01"     => "accepted"
  `"months": 600, "allowed_months": 601`, "2027-01" => "accepted"
  `"months": 0`, "2027-01"                          => `"screening.months": must be 1 to 600`
  `"months": 601`, "2027-01"                        => `"screening.months": must be 1 to 600`
  "", "2027-01"                                     => `"screening.months": is needed`
  `"months": 36, "allowed_months": -1`, "2027-01"   => `"screening.allowed_months": must be at least 0`
  `"months": 36`, "2027"                            => "stated_on needs a month for screening"
  `"months": 36`, "0002-12"                         => "accepted"
  `"months": 37`, "0002-12"                         => "the screening period starts before the year 0"
}

test "without screening, a case may be stated in just a year" {
  expect Case.from_json(`{"stated_on": "2027", "jobs": []}`).screening is none
}

test "an explanation needs a reason, and dates like a job's" {
  expect explanation_refusal(`"reason": "Travel", "start": "2025-06", "end": "2025"`) == "accepted"
  expect explanation_refusal(`"reason": "Ill", "start": "2025", "end": "present"`) == "accepted"
  expect explanation_refusal(`"reason": " ", "start": "2025", "end": "2025"`)
    == `"screening.explanations[0].reason": can't be blank`
  expect explanation_refusal(`"reason": "Travel", "start": "2025-06", "end": "2025-01"`)
    == `"screening.explanations[0]": ends before it starts`
  expect explanation_refusal(`"reason": "Travel", "start": "2025-06"`)
    == `"screening.explanations[0].end": is needed`
}

test "a blank title counts as not given" {
  reply = Reply { employer: "Acme", outcome: :confirmed, title: each("", " ", "-") }
  expect reply.given_title() is none
}

test "a case reads back from its JSON" (case: Case) {
  expect Case.from_json(json.encode(case)) == case
}
