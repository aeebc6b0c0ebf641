import json
import ./cases { Case, Screening }
import ./samples { case_of, explanation, record, reply }

test "a reply's line has what it gave, and nothing else" {
  (given, line) = each(
    (
      record("Hays", "Temp", "2015", "2016-02-29", client: "Acme"),
      "Acme via Hays, Temp, 2015 to 2016-02-29",
    ),
    (record("Acme", "Clerk", "2015-03", ""), "Acme, Clerk, from 2015-03"),
    (record("Acme", "-", "", "present"), "Acme, no title given, until present"),
    (reply("Acme", :no_record), "Acme, has no record"),
    (reply("Acme", :declined), "Acme, declined to answer"),
    (reply("Acme", :no_response, "2015", "2016"), "Acme, didn't respond, 2015 to 2016"),
  )

  expect reply_line(Listed { index: 2, reply: given }) == "  Reply 3: {line}"
}

test "a report that's read back from its JSON gives an explanation by its number" {
  asked = Screening { months: 1, explanations: [explanation("Travel", "2027", "present")] }
  report = references.compare(Case { ..case_of([], []), screening: asked })
  expect to_text(json.decode<Report>(json.encode(report))).lines()[1]
    == "  2027-01 to 2027-01  1 month  explained  explanation 1"
}
