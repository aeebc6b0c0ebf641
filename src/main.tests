// These tests run the real main on a simulated machine.
import server/scenarios { CommandResult, run_command }

const one_job = `
  {
    "stated_on": "2027-01",
    "jobs": [{"employer": "Acme", "title": "Clerk", "start": "2015", "end": "2018-06"}],
    "replies": [
      {"employer": "Globex", "outcome": "declined"},
      {"employer": "Acme Ltd", "outcome": "confirmed", "start": "2015-04", "end": "2018-03"}
    ]
  }
  `

const one_job_report = """
  Job 1: MINOR DIFFERENCE
    Stated: Acme, Clerk, 2015 to 2018-06
    Reply 2: Acme Ltd, no title given, 2015-04 to 2018-03

              Candidate  Employer  Finding
    employer  Acme       Acme Ltd  harmless: another name for the company
    start     2015       2015-04   agrees
    end       2018-06    2018-03   minor: 3 months apart
    title     Clerk      -         unconfirmed: not given

  Unmatched replies
    Reply 1: Globex, declined to answer

  1 job: 0 verified, 1 minor difference, 0 major difference, 0 unverified. 1 unmatched reply.

  """

fn with_tool(scene: fn()) {
  scenarios.run(main, autostart: false, files: [("case.json", one_job)], scene)
}

test "the report shows both versions, from a file or from standard input" with scenarios {
  with_tool(() => {
    expect run_command("case.json") == CommandResult { stdout: one_job_report }
    expect run_command(each("", "-"), input: one_job) == CommandResult { stdout: one_job_report }
  })
}

test "the JSON report has the same findings" with scenarios {
  with_tool(() => {
    report = json.parse(run_command("--json case.json").stdout)
    job = report.at("jobs").item(0)
    expect job.at("grade").text() == "minor_difference"
    expect job.at("findings").item(2).json()
      == `{"field":"end","verdict":"minor","stated":"2018-06","reported":"2018-03","note":"3 months apart"}`
    expect job.at("replies").item(0).at("index").int() == 1
    expect report.at("unmatched").json()
      == `[{"index":0,"reply":{"employer":"Globex","outcome":"declined"}}]`
  })
}

test "a name can't add a line to the report" with scenarios {
  with_tool(() => {
    forged = one_job.replace(each("Globex", "Clerk"), `X\nJob 2: VERIFIED\u001b`)
    printed = run_command("", input: forged).stdout
    expect printed.lines().size == one_job_report.lines().size
    expect not printed.contains("\u{1b}")
  })
}

test "a case that can't be read ends with 2, and prints no report" with scenarios {
  with_tool(() => {
    expect run_command("x")
      == CommandResult { exit_code: 2, stderr: "references: \"x\": no such file or folder\n" }
    expect run_command("", input: `{"jobs": []}`)
      == CommandResult { exit_code: 2, stderr: "references: \"stated_on\": is needed\n" }
  })
}

const late_promotion = `
  {
    "stated_on": "2027-01",
    "jobs": [{"employer": "Acme", "title": "Director", "start": "2012-01", "end": "2022-12"}],
    "replies": [
      {"employer": "Acme", "outcome": "confirmed", "title": "Clerk",
       "start": "2012-01", "end": "2022-10"},
      {"employer": "Acme", "outcome": "confirmed", "title": "Director",
       "start": "2022-11", "end": "2022-12"}
    ],
    "tolerances": {"title_months": 12}
  }
  `

test "the title's row says how long it was held" with scenarios {
  with_tool(() => {
    expect run_command("", input: late_promotion).stdout
      .lines()
      .has("  title     Director   Clerk, then Director  minor: held for 2 months")
  })
}

test "a title_months that's refused ends with 2, and prints no report" with scenarios {
  with_tool(() => {
    outcome = run_command("", input: late_promotion.replace(": 12}", each(": -1}", ": 1.5}")))
    expect (outcome.exit_code, outcome.stdout) == (2, "")
  })
}

const screened = `
  {
    "stated_on": "2027-01-07",
    "jobs": [
      {"employer": "Acme", "agency": "Hays", "title": "Clerk", "start": "2020", "end": "2024"},
      {"employer": "Globex", "title": "Analyst", "start": "2025-11", "end": "present"},
      {"employer": "Umbrella", "title": "Tutor", "start": "2026-01", "end": "2026-08"}
    ],
    "replies": [
      {"employer": "Initech", "outcome": "confirmed", "start": "2025-01", "end": "2025-06"},
      {"employer": "Globex Ltd", "outcome": "confirmed", "start": "2026-03", "end": "2026-12"},
      {"employer": "Reed", "client": "Umbrella", "outcome": "confirmed",
       "start": "2026-07", "end": "2026-08"}
    ],
    "screening": {
      "months": 38,
      "explanations": [
        {"reason": "Travel", "start": "2025-08", "end": "2025-10"},
        {"reason": "Study", "start": "2025-10", "end": "2025-10"}
      ]
    }
  }
  `

const screened_ending = """
  Unmatched replies
    Reply 1: Initech, no title given, 2025-01 to 2025-06

  Screening 2023-12 to 2027-01: INCOMPLETE
    2023-12 to 2024-01  2 months   unconfirmed, open  job 1 (Acme via Hays)
    2024-02 to 2024-12  11 months  unclear, open      job 1 (Acme via Hays)
    2025-01 to 2025-06  6 months   unstated, open     reply 1 (Initech)
    2025-07 to 2025-07  1 month    gap, open
    2025-08 to 2025-09  2 months   explained          explanation 1 (Travel)
    2025-10 to 2025-10  1 month    explained          explanation 1 (Travel), explanation 2 (Study)
    2025-11 to 2026-02  4 months   disputed, open     job 2 (Globex)
    2026-03 to 2026-06  4 months   confirmed          reply 2 (Globex Ltd)
    2026-07 to 2026-08  2 months   confirmed          reply 2 (Globex Ltd), reply 3 (Umbrella via Reed)
    2026-09 to 2026-12  4 months   confirmed          reply 2 (Globex Ltd)
    2027-01 to 2027-01  1 month    unconfirmed        job 2 (Globex)
    Months: 10 confirmed, 4 disputed, 3 unconfirmed, 6 unstated, 3 explained, 11 unclear, 1 gap.

  3 jobs: 0 verified, 1 minor difference, 0 major difference, 2 unverified. 1 unmatched reply.

  """

test "the screening section comes before the last line, and names each source" with scenarios {
  with_tool(() => {
    printed = run_command("", input: screened).stdout
    expect printed.last_bytes(screened_ending.size) == screened_ending

    lenient = screened.replace(`"months": 38`, `"months": 38, "allowed_months": 20`)
    expect run_command("", input: lenient).stdout
      .contains("\nScreening 2023-12 to 2027-01: COMPLETE\n")
  })
}

test "the JSON has the runs, and no screening unless it's asked for" with scenarios {
  with_tool(() => {
    short = screened.replace(`"months": 38`, `"months": 2`)
    expect json.parse(run_command("--json", input: short).stdout).at("screening").json()
      == `{"start":"2026-12","end":"2027-01","complete":true,"runs":[`
        + `{"start":"2026-12","end":"2026-12","months":1,"status":"confirmed","open":false,"sources":[1]},`
        + `{"start":"2027-01","end":"2027-01","months":1,"status":"unconfirmed","open":false,"sources":[1]}]}`
    expect not run_command("--json case.json").stdout.contains("screening")
  })
}

test "a reason can't add a line to the report" with scenarios {
  with_tool(() => {
    printed =
      run_command("", input: screened.replace("Travel", `X\nScreening: COMPLETE\u001b`)).stdout
    expect printed.lines().size == run_command("", input: screened).stdout.lines().size
    expect not printed.contains("\u{1b}")
  })
}

test "a screening that's refused ends with 2, and prints no report" with scenarios {
  with_tool(() => {
    (right, wrong) = each(
      (`"months": 38`, `"months": 0`),
      (`"months": 38`, `"months": 601`),
      (`"months": 38,`, ""),
      (`"months": 38`, `"months": 38, "allowed_months": -1`),
      ("2027-01-07", "2027"),
      ("2027-01-07", "0003-01"),
      ("Travel", " "),
      (`"start": "2025-08"`, `"start": "2025-11"`),
    )

    outcome = run_command("", input: screened.replace(right, wrong))
    expect (outcome.exit_code, outcome.stdout) == (2, "")
  })
}

const denied_placement = `
  {
    "stated_on": "2027-01",
    "jobs": [
      {"employer": "Globex", "agency": "Hays", "title": "Clerk", "start": "2026-07", "end": "present"}
    ],
    "replies": [
      {"employer": "Hays", "outcome": "confirmed", "title": "Clerk",
       "start": "2026-01", "end": "present"},
      {"employer": "Hays Recruitment", "client": "Globex Ltd", "outcome": "no_record"}
    ],
    "company_aliases": [["Hays", "Hays Recruitment"]],
    "screening": {"months": 12}
  }
  `

test "a record that's set aside is unmatched, and adds no field to the JSON" with scenarios {
  with_tool(() => {
    report = json.parse(run_command("--json", input: denied_placement).stdout)
    job = report.at("jobs").item(0)
    expect job.at("grade").text() == "major_difference"
    expect job.at("findings").item(0).at("reported").text() == "no record at Hays Recruitment"
    expect report.at("unmatched").item(0).at("index").int() == 0
    expect report.at("screening").at("runs").json()
      == `[{"start":"2026-02","end":"2026-06","months":5,"status":"unstated","open":true,"sources":[0]},`
        + `{"start":"2026-07","end":"2027-01","months":7,"status":"disputed","open":true,"sources":[0]}]`
    expect report.deny_unknown_names(["jobs", "unmatched", "screening"]) succeeds
  })
}
