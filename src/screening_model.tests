// Checks screening on generated cases against a slow model, which is written from README.md's
// words. It tries every reading of a year, and takes a difference from the words that are shown.
import ./cases { Case, Explanation, Job, Outcome, Reply, Screening, Tolerances }
import ./dates
import ./findings { Finding }
import ./references { JobReport, Report, compare }
import ./samples { Company, Title, case_of, date, explanation, job, record }
import ./screening_evidence { Status }

// Every case is stated on 2027-03, and its dates fall on both sides of that.
const present = 2027 * 12 + 2
type MonthsAgo = Int where -3 <= it <= 40
type Length = Int where 1 <= it <= 30
type Allowed = Int where 0 <= it <= 5
type EndForm = month | year | present

data Span { ago: MonthsAgo, months: Length, starts_in_year: Bool, end_form: EndForm }

fn Span.start(self) -> Text { date(present - @ago, @starts_in_year) }

fn Span.end(self) -> Text {
  if @end_form == :present { return "present" }
  date(present - @ago + @months - 1, @end_form == :year)
}

data Post { company: Company, has_agency: Bool, title: Title, span: Span }

fn Post.job(self) -> Job {
  job(@company.name, @title.name, @span.start(), @span.end(), if @has_agency { "Hays" } else { "" })
}

// Most answers are records with both dates, since only those cover a month.
type Answer = full(Post) | pair(Post, Span) | no_start(Post) | no_end(Post) | other(Post, Outcome)

fn Post.record(self, start: Str, end: Str) -> Reply {
  (employer, client) = if @has_agency { ("Hays", @company.name) } else { (@company.name, "") }
  record(employer, @title.name, start, end, client)
}

fn Post.full_record(self) -> Reply { @record(@span.start(), @span.end()) }

fn Answer.replies(self) -> List<Reply> {
  match self {
    :full(post) => [post.full_record()]
    :pair(post, span) => [post.full_record(), Post { ..post, span }.full_record()]
    :no_start(post) => [post.record("", post.span.end())]
    :no_end(post) => [post.record(post.span.start(), "")]
    :other(post, outcome) => [Reply { ..post.full_record(), outcome }]
  }
}

type Posts = List<Post> where it.size <= 4
type Answers = List<Answer> where it.size <= 4
type Spans = List<Span> where it.size <= 3

data Draft { posts: Posts, answers: Answers, away: Spans, months: Length, allowed: Allowed }

fn Draft.case(self) -> Case {
  Case {
    ..case_of(@posts.map(post => post.job()), @answers.flat_map(answer => answer.replies())),
    stated_on: dates.Date.read(date(present, false)) else panic("not a date"),
    screening: Screening {
      months: @months + 10,
      allowed_months: @allowed,
      explanations: @away.map(span => explanation("Travel", span.start(), span.end())),
    },
  }
}

// The months that a written date may stand for.
fn readings(written: Str) -> List<Int> {
  if written == "present" { return [present] }
  parts = written.split('-').map(part => part.to_int() else panic("not a date"))
  if parts is [year] { return List.filled_by(12, at => year * 12 + at) }
  [parts[0] * 12 + parts[1] - 1]
}

data Covers { may: Bool = false, surely: Bool = false }

fn covers(start: Str, end: Str, month: Int) -> Covers {
  var takes_in = List<Bool>()
  for first in readings(start) {
    for last in readings(end) {
      if first <= last { takes_in.push(first <= month <= last) }
    }
  }

  Covers { may: takes_in.has(true), surely: takes_in.has(true) and not takes_in.has(false) }
}

fn job_covers(one: JobReport, month: Int) -> Covers {
  covers("{one.stated.start}", "{one.stated.end}", month)
}

fn reply_covers(reply: Reply, month: Int) -> Covers {
  (:confirmed, some(start), some(end)) = (reply.outcome, reply.start, reply.end)
    else return Covers {}
  covers("{start}", "{end}", month)
}

fn denies(finding: Finding, month: Int) -> Bool {
  if finding.verdict is not :minor | :major { return false }
  shown = finding.reported else panic("a difference has two versions")
  match finding.field {
    :employer => shown.starts_with("no record at ")
    :start => readings(shown).all(start => start > month)
    :end => readings(shown).all(end => end < month)
    :continuity => {
      ends = shown.trim_prefix("no record for ").split_text(" to ")
      covers(ends[0], ends[ends.size - 1], month).may
    }
    :title => false
  }
}

fn model_month(report: Report, explanations: [Explanation], month: Int) -> (Status, List<Int>) {
  var fits = List<(Status, Int)>()
  for at, one in report.jobs {
    ours = job_covers(one, month)
    for listed in one.replies {
      theirs = reply_covers(listed.reply, month)
      if ours.may and theirs.may and (ours.surely or theirs.surely) {
        fits.push_unique((:confirmed, listed.index))
      }
    }

    if ours.surely and one.findings.any(found => denies(found, month)) {
      fits.push((:disputed, at))
    }

    if ours.surely { fits.push((:unconfirmed, at)) }
    if ours.may { fits.push((:unclear, at)) }
  }

  for listed in report.unmatched {
    if reply_covers(listed.reply, month).surely { fits.push((:unstated, listed.index)) }
  }

  for at, one in explanations {
    if covers("{one.start}", "{one.end}", month).may { fits.push((:explained, at)) }
  }

  for status in [Status.confirmed, :disputed, :unconfirmed, :unstated, :explained, :unclear] {
    sources = fits.filter(fit => fit.0 == status).map(fit => fit.1).sorted()
    if not sources.is_empty() { return (status, sources) }
  }

  (:gap, [])
}

fn model_runs(report: Report, asked: Screening) -> List<Text> {
  months = List.filled_by(asked.months, at => {
    month = present - asked.months + 1 + at
    (status, sources) = model_month(report, asked.explanations, month)
    (date(month, false), status, sources)
  })

  var lines = List<Text>()
  for stretch in months.chunks_by(month => month.1 is :confirmed | :explained) {
    is_open = stretch[0].1 is not :confirmed | :explained and stretch.size > asked.allowed_months
    for run in stretch.chunks_by(month => (month.1, month.2)) {
      (start, status, sources) = run[0]
      lines.push("{start} {run[run.size - 1].0} {run.size} {status.name} {is_open} {sources}")
    }
  }

  lines
}

fn expect_as_modeled(case: Case) {
  report = compare(case)
  (some(asked), some(timeline)) = (case.screening, report.screening) else panic("no screening")
  expected = model_runs(report, asked)
  expect timeline.runs.map(run => {
    "{run.start} {run.end} {run.months} {run.status.name} {run.open} {run.sources}"
  }) == expected

  expect timeline.complete == not expected.any(line => line.contains("true"))
  expect "{timeline.start} {timeline.end}" == "{date(present - asked.months + 1, false)} 2027-03"
}

test "the runs are those of the model" (draft: Draft) { expect_as_modeled(draft.case()) }

test "the runs are those of the model where one job has several records" (
  post: Post,
  spans: Spans,
  is_strict: Bool,
) {
  // Short records in a long job leave breaks, and starts and ends that differ.
  long = Post { ..post, span: Span { ..post.span, ago: 30, months: 30 } }
  answers = spans.map(span => {
    Answer.full(Post { ..post, span: Span { ..span, months: span.months.ceil_div(3) } })
  })

  case = Draft { posts: [long], answers, away: [], months: 30, allowed: 1 }.case()
  expect_as_modeled(Case {
    ..case,
    tolerances: Tolerances { harmless_months: if is_strict { 0 } else { 3 } },
  })
}

test "screening changes no pairing, finding or grade" (draft: Draft) {
  case = draft.case()
  expect compare(Case { ..case, screening: none }) == Report { ..compare(case), screening: none }
}
