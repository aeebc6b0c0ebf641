// Lays a Report out for a person to read.
import printf
import unicode
import ./cases { Reply }
import ./findings { Finding, Grade }
import ./references { JobReport, Listed, Report }
import ./screening { Run, Timeline }
import ./screening_evidence { Status }

// Jobs, replies and explanations are numbered from 1, in the order that the case gives them.
pub fn to_text(report: Report) -> Text {
  var lines = List<Text>()
  for index, job in report.jobs {
    lines.append(job_lines(index + 1, job))
    lines.push("")
  }

  if not report.unmatched.is_empty() {
    lines.push("Unmatched replies")
    lines.append(report.unmatched.map(listed => reply_line(listed)))
    lines.push("")
  }

  if report.screening is some(timeline) {
    lines.append(screening_lines(timeline, report))
    lines.push("")
  }

  lines.push(summary(report))

  // Names come from outside, and a line break in one could forge a grade.
  lines.map(line => printf.replace_control_chars(line) + "\n").join("")
}

fn job_lines(number: Int, job: JobReport) -> List<Text> {
  var lines: List<Text> = [
    "Job {number}: {job.grade.label.upper_ascii()}",
    "  Stated: {job.stated.company()}, {job.stated.title}, {job.stated.start} to {job.stated.end}",
  ]

  lines.append(job.replies.map(listed => reply_line(listed)))
  lines.push("")

  var rows: List<List<Text>> = [["", "Candidate", "Employer", "Finding"]]
  rows.append(job.findings.map(finding => finding_row(finding)))
  for line in unicode.format_table(rows, []).lines() { lines.push("  {line}") }

  lines
}

fn finding_row(finding: Finding) -> List<Text> {
  note = if finding.note is some(text) { ": {text}" } else { "" }
  [finding.field.name, finding.stated, finding.reported else "-", "{finding.verdict.name}{note}"]
}

fn reply_line(listed: Listed) -> Text {
  reply = listed.reply
  answer = match reply.outcome {
    :confirmed => reply.given_title() else "no title given"
    :no_record => "has no record"
    :declined => "declined to answer"
    :no_response => "didn't respond"
  }

  "  Reply {listed.index + 1}: {reply.company()}, {answer}{dates_of(reply)}"
}

fn dates_of(reply: Reply) -> Text {
  match (reply.start, reply.end) {
    (some(start), some(end)) => ", {start} to {end}"
    (some(start), none) => ", from {start}"
    (none, some(end)) => ", until {end}"
    (none, none) => ""
  }
}

fn screening_lines(timeline: Timeline, report: Report) -> List<Text> {
  verdict = if timeline.complete { "COMPLETE" } else { "INCOMPLETE" }
  var lines: List<Text> = ["Screening {timeline.start} to {timeline.end}: {verdict}"]

  var companies = Map<Size, Text>()
  for listed in report.jobs.flat_map(job => job.replies) + report.unmatched {
    companies[listed.index] = listed.reply.company()
  }

  rows = timeline.runs.map(run => run_row(run, source => match run.status {
    :confirmed | :unstated => "reply {source + 1} ({companies[source]})"
    :disputed | :unconfirmed | :unclear =>
      "job {source + 1} ({report.jobs[source].stated.company()})"
    :explained => explanation_name(source, timeline)
    :gap => panic("a gap has no sources")
  }))

  for line in unicode.format_table(rows, []).lines() { lines.push("  {line}") }

  counts = Status.all.map(status => {
    "{timeline.runs.filter(run => run.status == status).sum(run => run.months)} {status.name}"
  })

  lines.push("  Months: {counts.join(", ")}.")
  lines
}

fn run_row(run: Run, name_of: fn(Size) -> Text) -> List<Text> {
  var row: List<Text> = [
    "{run.start} to {run.end}",
    run.months.with_noun("month", "months"),
    run.status.name + if run.open { ", open" } else { "" },
  ]

  if not run.sources.is_empty() {
    row.push(run.sources.map(source => name_of(source)).join(", "))
  }

  row
}

// A report that was read back from its JSON has no reasons.
fn explanation_name(at: Size, timeline: Timeline) -> Text {
  reason = if timeline.explanations.get(at) is some(one) { " ({one.reason})" } else { "" }
  "explanation {at + 1}{reason}"
}

fn summary(report: Report) -> Text {
  counts = Grade.all.map(
    grade => "{report.jobs.count(job => job.grade == grade).with_commas()} {grade.label}"
  )
  unmatched = report.unmatched.size.with_noun("unmatched reply", "unmatched replies")
  "{report.jobs.size.with_noun("job", "jobs")}: {counts.join(", ")}. {unmatched}."
}
