// These tests run the real main on a simulated machine.
import server/scenarios { CommandResult, run_command }

const one_job = `
  {
    "stated_on": "2027-01",
    "jobs": [{"employer": "Acme", "title": "Clerk", "start": "2015", "end": "2018-06"}],
    "replies": [
      {"employer": "Globex", "outcome": "declined"},
      {"employer": "Acme Ltd", "outcome": "confirmed", "start": "2015-04", "end": "2018-03"}
    ]
  }
  `

const one_job_report = """
  Job 1: MINOR DIFFERENCE
    Stated: Acme, Clerk, 2015 to 2018-06
    Reply 2: Acme Ltd, no title given, 2015-04 to 2018-03

              Candidate  Employer  Finding
    employer  Acme       Acme Ltd  harmless: another name for the company
    start     2015       2015-04   agrees
    end       2018-06    2018-03   minor: 3 months apart
    title     Clerk      -         unconfirmed: not given

  Unmatched replies
    Reply 1: Globex, declined to answer

  1 job: 0 verified, 1 minor difference, 0 major difference, 0 unverified. 1 unmatched reply.

  """

fn with_tool(scene: fn()) {
  scenarios.run(main, autostart: false, files: [("case.json", one_job)], scene)
}

test "the report shows both versions, from a file or from standard input" with scenarios {
  with_tool(() => {
    expect run_command("case.json") == CommandResult { stdout: one_job_report }
    expect run_command(each("", "-"), input: one_job) == CommandResult { stdout: one_job_report }
  })
}

test "the JSON report has the same findings" with scenarios {
  with_tool(() => {
    report = json.parse(run_command("--json case.json").stdout)
    job = report.at("jobs").item(0)
    expect job.at("grade").text() == "minor_difference"
    expect job.at("findings").item(2).json()
      == `{"field":"end","verdict":"minor","stated":"2018-06","reported":"2018-03","note":"3 months apart"}`
    expect job.at("replies").item(0).at("index").int() == 1
    expect report.at("unmatched").json()
      == `[{"index":0,"reply":{"employer":"Globex","outcome":"declined"}}]`
  })
}

test "a name can't add a line to the report" with scenarios {
  with_tool(() => {
    forged = one_job.replace(each("Globex", "Clerk"), `X\nJob 2: VERIFIED\u001b`)
    printed = run_command("", input: forged).stdout
    expect printed.lines().size == one_job_report.lines().size
    expect not printed.contains("\u{1b}")
  })
}

test "a case that can't be read ends with 2, and prints no report" with scenarios {
  with_tool(() => {
    expect run_command("x")
      == CommandResult { exit_code: 2, stderr: "references: \"x\": no such file or folder\n" }
    expect run_command("", input: `{"jobs": []}`)
      == CommandResult { exit_code: 2, stderr: "references: \"stated_on\": is needed\n" }
  })
}
