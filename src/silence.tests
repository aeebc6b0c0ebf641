// One job, one request about it that went unanswered, and any answers from the same employer.
import ./cases { Case, Job, Reply, Tolerances }
import ./findings { Finding }
import ./references { compare }
import ./reports { expect_of }
import ./samples { Length, Title, case_of, date, job, record, reply }

type Offset = Int where -6 <= it <= 40
type Harmless = Int where 0 <= it <= 3

// The job starts in this month, and the other dates are counted from it.
const origin = 2015 * 12

data Span { first: Offset, months: Length }

fn Span.start(self) -> Text { date(origin + @first, false) }
fn Span.end(self) -> Text { date(origin + @first + @months - 1, false) }
fn Span.has(self, month: Int) -> Bool { @first <= month < @first + @months }

// An answer with no title says "no record".
data Answer { span: Span, title: Title? }

fn Answer.reply(self) -> Reply {
  title = @title else return reply("Acme", :no_record, @span.start(), @span.end())
  record("Acme", title.name, @span.start(), @span.end())
}

data Inquiry { months: Length, asked: Span, answers: List<Answer>, harmless_months: Harmless }

fn Inquiry.refusal(self) -> Reply { reply("Acme", :declined, @asked.start(), @asked.end()) }

fn Inquiry.case(self, more: List<Reply>) -> Case {
  whole = Span { first: 0, months: @months }
  jobs: List<Job> = [job("Acme", "clerk", whole.start(), whole.end())]
  Case {
    ..case_of(jobs, @answers.map(answer => answer.reply()) + more),
    tolerances: Tolerances { harmless_months: @harmless_months },
  }
}

test "no month that was refused is held against a job, unless it's answered or all were asked" (
  inquiry: Inquiry,
) {
  refused = List.filled_by(inquiry.months, month => month).filter(month => inquiry.asked.has(month))
  if inquiry.months - refused.size <= inquiry.harmless_months { return }

  // A request that only has the month of a changeover may not be about this job.
  if refused.size <= 1 { return }
  report = compare(inquiry.case([inquiry.refusal()]))
  for month in refused {
    if inquiry.answers.any(answer => answer.span.has(month)) { continue }
    is_denied = report.jobs[0].findings.any(finding => finding.denies(origin + month))
    expect_of(report, not is_denied)
  }
}

fn differences(case: Case) -> List<Finding> {
  compare(case).jobs[0].findings.filter(finding => finding.verdict.is_discrepancy)
}

test "a request hides no difference once it has an answer with its dates" (
  inquiry: Inquiry,
  title: Title?,
) {
  answer = Answer { span: inquiry.asked, title }.reply()
  answered = inquiry.case([answer])
  reminded = inquiry.case([answer, inquiry.refusal()])

  // A request may change which job gets a record that fits none (a known fault in README.md).
  if [answered, reminded].any(case => not compare(case).unmatched.is_empty()) { return }
  expect differences(reminded) == differences(answered)
}
