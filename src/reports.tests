// Short ways to look at a case's report in tests.
import ./cases { Case, Job, Reply, Tolerances }
import ./findings { Field, Grade }
import ./printing
import ./references { Report, compare }
import ./samples { case_of }

pub fn grades(case: Case) -> List<Grade> { compare(case).jobs.map(one => one.grade) }

pub fn grade_labels(jobs: List<Job>, replies: List<Reply>) -> Text {
  grades(case_of(jobs, replies)).map(grade => grade.label).join("; ")
}

// Prints each job's grade, followed by the findings that don't simply agree.
pub fn graded(
  jobs: List<Job>,
  replies: List<Reply>,
  tolerances: Tolerances = Tolerances {},
) -> Text {
  report = compare(Case { ..case_of(jobs, replies), tolerances })
  report.jobs
    .map(each_job => {
      notable = each_job.findings.filter(finding => finding.verdict != :agrees)
      "{each_job.grade.label}"
        + notable.map(one => ", {one.field.name} {one.verdict.name}").join("")
    })
    .join("; ")
}

// Why a job's unconfirmed findings were left so.
pub fn reasons(jobs: List<Job>, replies: List<Reply>, at: Size) -> List<Text> {
  compare(case_of(jobs, replies)).jobs[at].findings
    .filter(finding => finding.verdict == :unconfirmed)
    .map(finding => "{finding.field.name}: {finding.note else ""}")
}

// The employer's version of one part of a job, and what was found of it.
pub fn row(jobs: List<Job>, replies: List<Reply>, at: Size, field: Field) -> Text {
  found = compare(case_of(jobs, replies)).jobs[at].findings
  one = found.first_where(finding => finding.field == field) else panic("no such finding")
  "{one.reported else "-"} | {one.verdict.name}: {one.note else ""}"
}

fn weight(grade: Grade) -> Int {
  match grade {
    :verified | :unverified => 0
    :minor_difference => 1
    :major_difference => 2
  }
}

// How bad each job's difference is, from 0 for none to 2 for a major one.
pub fn weights(case: Case) -> List<Int> { compare(case).jobs.map(one => weight(one.grade)) }

// Shows the whole report if it fails.
pub fn expect_of(report: Report, holds: Bool) {
  shown = if holds { "" } else { printing.to_text(report) }
  expect shown == ""
}

pub fn expect_no_difference(case: Case) {
  report = compare(case)
  expect_of(report, report.jobs.all(one => weight(one.grade) == 0))
}
