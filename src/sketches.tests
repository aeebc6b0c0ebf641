// Rules that hold of any case at all. These jobs and replies needn't fit each other, and are drawn
// from few enough years that they meet.
import random
import ./cases { Case, Job, Outcome, Reply, Tolerances }
import ./dates { Date }
import ./findings { Finding }
import ./printing
import ./references { Report, compare }
import ./reports { expect_no_difference, grades, weights }
import ./samples {
  Company, Length, Title, case_of, date, job, job_in_years, record, reply, reply_in_years,
}
import ./tenure_model { expect_only_titles_to_worsen }
import ./titles { listed_apart }

type Offset = Int where 0 <= it <= 60

data Sketch {
  company: Company,
  has_agency: Bool,
  title: Title,
  first: Offset,
  months: Length,
  in_years: Bool,
}

data ReplySketch {
  about: Sketch,
  outcome: Outcome,
  has_title: Bool,
  has_start: Bool,
  has_end: Bool,
}

fn Sketch.start(self) -> Text { date(2015 * 12 + @first, @in_years) }
fn Sketch.end(self) -> Text { date(2015 * 12 + @first + @months - 1, @in_years) }

fn Sketch.job(self) -> Job {
  job(@company.name, @title.name, @start(), @end(), if @has_agency { "Hays" } else { "" })
}

fn ReplySketch.reply(self) -> Reply {
  company = @about.company.name
  (employer, client) = if @about.has_agency { ("Hays", company) } else { (company, "") }
  title = if @has_title { @about.title.name } else { "" }
  start = if @has_start { @about.start() } else { "" }
  end = if @has_end { @about.end() } else { "" }
  Reply { ..record(employer, title, start, end, client), outcome: @outcome }
}

fn sketched(jobs: [Sketch], replies: [ReplySketch]) -> Case {
  case_of(jobs.map(one => one.job()), replies.map(one => one.reply()))
}

fn expect_no_worse(after: Case, before: Case) {
  earlier = weights(before)
  for at, one in weights(after) { expect one <= earlier[at] }
}

test "one more silence never makes a grade worse" (
  jobs: List<Sketch>,
  replies: List<ReplySketch>,
  request: ReplySketch,
  is_refusal: Bool,
) {
  silence = ReplySketch { ..request, outcome: if is_refusal { :declined } else { :no_response } }
  expect_no_worse(sketched(jobs, replies + [silence]), sketched(jobs, replies))
}

test "a silence never makes a grade worse where one job meets the next" (
  a: Sketch,
  b: Sketch,
  answer: ReplySketch,
) {
  first = Sketch { ..a, company: :acme, first: 0 }
  jobs: List<Sketch> = [first, Sketch { ..b, company: :acme, first: a.months - 1 }]

  // The record ends anywhere, and the other legal employer was asked about the same months.
  for months in 1..=40 {
    about = Sketch { ..answer.about, company: :acme, first: 0, months }
    kept = ReplySketch { ..answer, about, outcome: :confirmed }
    asked = Sketch { ..about, has_agency: not about.has_agency }
    silence = ReplySketch { ..answer, about: asked, outcome: :declined }
    expect_no_worse(sketched(jobs, [kept, silence]), sketched(jobs, [kept]))
  }
}

// Whether this is a request that only takes in the whole job if so many months are harmless. Any
// answer may then settle it.
fn may_become_whole(request: ReplySketch, stated: Sketch, harmless_months: Int) -> Bool {
  stated_on = case_of([], []).stated_on
  months = stated.job().period(stated_on).possible()
  left_out = months.count() - months.overlap(request.reply().period(stated_on).possible())
  request.outcome.is_silence
    and request.about.company == stated.company
    and 1 < left_out <= harmless_months
}

test "a wider tolerance never makes a difference worse" (
  jobs: List<Sketch>,
  replies: List<ReplySketch>,
  extra: Length,
) {
  wider = Tolerances { harmless_months: 1 + extra, minor_months: 6 + extra }
  kept = replies.filter(one => not jobs.any(stated => may_become_whole(one, stated, 1 + extra)))

  // A difference in titles could hide one in dates that got worse.
  for answers in [kept, kept.map(one => ReplySketch { ..one, has_title: false })] {
    case = sketched(jobs, answers)
    lenient = Case { ..case, tolerances: wider }
    (before, after) = (weights(case), weights(lenient))

    // "No record" of a second job only counts once its records are near enough to match another.
    for at, one in compare(lenient).jobs {
      is_denied_beside_records = one.findings.size > 1 and one.findings[0].verdict.is_discrepancy
      expect after[at] <= before[at] or is_denied_beside_records
    }
  }
}

test "a higher title_months only ever makes titles worse" (
  jobs: List<Sketch>,
  replies: List<ReplySketch>,
  title_months: Offset,
  more: Length,
) {
  expect_only_titles_to_worsen(sketched(jobs, replies), title_months, more)
}

test "neither a silence nor the order of the replies makes a title too brief" (
  jobs: List<Sketch>,
  replies: List<ReplySketch>,
  request: ReplySketch,
  title_months: Length,
) {
  case = Case { ..sketched(jobs, replies), tolerances: Tolerances { title_months } }
  silence = ReplySketch { ..request, outcome: :declined }.reply()
  expect_no_worse(Case { ..case, replies: case.replies + [silence] }, case)
  expect weights(Case { ..case, replies: case.replies.reversed() }) == weights(case)
}

test "the order of the replies doesn't change a grade" (
  jobs: List<Sketch>,
  replies: List<ReplySketch>,
) {
  expect grades(sketched(jobs, replies.reversed())) == grades(sketched(jobs, replies))
}

// Jobs that are stated alike in every way may swap their reports, so those are counted.
fn expect_same_reports(jobs: [Sketch], reordered: [Sketch], replies: [ReplySketch]) {
  before = compare(sketched(jobs, replies))
  after = compare(sketched(reordered, replies))
  expect after.unmatched == before.unmatched
  for one in before.jobs {
    expect after.jobs.count(other => other == one) == before.jobs.count(other => other == one)
  }
}

test "the order of the stated jobs doesn't change their reports" (
  jobs: List<Sketch>,
  replies: List<ReplySketch>,
  seed: u64,
) {
  var shuffled = copy jobs, rng = random.new(seed)
  rng.shuffle(edit shuffled)
  expect_same_reports(jobs, shuffled, replies)
}

test "the order of two jobs that start together doesn't change their reports" (
  a: Sketch,
  b: Sketch,
  replies: List<ReplySketch>,
) {
  twin = Sketch { ..b, company: a.company, first: a.first }
  expect_same_reports([a, twin], [twin, a], replies)
}

test "replies about one company don't touch a job at another" (
  jobs: List<Sketch>,
  replies: List<ReplySketch>,
) {
  everything = compare(sketched(jobs, replies))
  only_acme = compare(sketched(jobs, replies.filter(one => one.about.company == :acme)))
  for at, one in jobs {
    if one.company == :acme {
      expect everything.jobs[at].findings == only_acme.jobs[at].findings
    }
  }
}

// With one job and one reply, a year can't change which job a record goes to.
test "giving dates as only years adds no difference to a job with one reply" (
  stated: Sketch,
  answer: ReplySketch,
) {
  set_time_limit(120s)

  // The dates on "no record" aren't an employer's. They just say which job was asked about.
  if answer.outcome == :no_record { return }
  one_job = Sketch { ..stated, company: :acme, in_years: false }.job()
  for first in 0..=60 by 3 {
    about = Sketch { ..answer.about, company: :acme, first, in_years: false }
    one_reply = ReplySketch { ..answer, about }.reply()
    if weights(case_of([one_job], [one_reply])) != [0] { continue }
    for choice in 1..16 {
      is_year = [1, 2, 4, 8].map(bit => (choice & bit) != 0)
      expect_no_difference(
        case_of(
          [job_in_years(one_job, is_year[0], is_year[1])],
          [reply_in_years(one_reply, is_year[2], is_year[3])],
        )
      )
    }
  }
}

type Withheld =
  | n_a
  | none_
  | unknown
  | not_given
  | not_provided
  | not_disclosed
  | not_available
  | not_applicable
  | withheld
  | confidential

table Mark | written: Str {
  nothing  | ""
  space    | " "
  dot      | "."
  slash    | "/"
  dash     | "–"
  bracket  | "("
  hash     | "#"
  and_sign | "&"
}

// The words, with a mark before each of the first letters, and some of those in capitals.
fn Withheld.written(self, styles: [(Mark, Bool)]) -> Text {
  var text = ""
  for at, letter in @name.replace("_", "").char_list() {
    (mark, is_capital) = styles.get(at) else (Mark.nothing, false)
    text.add(mark.written + if is_capital { "{letter}".upper_ascii() } else { "{letter}" })
  }

  text
}

test "a withheld title gives the report that a blank one would, whatever it's equivalent to" (
  jobs: List<Sketch>,
  replies: List<ReplySketch>,
  words: Withheld,
  styles: List<(Mark, Bool)>,
  equivalent: Title,
  requires_title: Bool,
) {
  title = words.written(styles)
  blank = Case {
    ..sketched(jobs, replies),
    equivalent_titles: [[title, "{equivalent.name}"]],
    tolerances: Tolerances { requires_title },
  }

  var withheld = copy blank
  for edit one in withheld.replies {
    if one.title is none { one.title = title }
  }

  (report, expected) = (compare(withheld), compare(blank))
  expect printing.to_text(report) == printing.to_text(expected)
  for listed in report.jobs.flat_map(one => one.replies) + report.unmatched {
    expect listed.reply == withheld.replies[listed.index]
  }
}

fn expect_lists(finding: Finding, separator: Str, expected: List<Text>) {
  shown = (finding.reported else "").split_text(separator).map(part => "{part}")
  expect shown.sorted() == Set.of(expected).keys().sorted()
}

// A break's months have to be just one run that no record has, and the job does.
fn expect_break(reported: Str, stated: Sketch, records: [ReplySketch]) {
  dates = reported.trim_prefix("no record for ").split_text(" to ")
  months = dates.map(text => (Date.read(text) else panic("not a date")).months().first)
  (first, last) = (months[0], months[months.size - 1])
  stated_on = case_of([], []).stated_on
  claimed = stated.job().period(stated_on).certain()
  spans = records
    .filter(one => one.has_start or one.has_end)
    .map(one => one.reply().period(stated_on).possible())
  expect claimed.first <= first <= last <= claimed.last
  expect spans.all(span => span.last < first or last < span.first)
  expect first == claimed.first or spans.any(span => span.last == first - 1)
  expect last == claimed.last or spans.any(span => span.first == last + 1)
}

fn Sketch.company_text(self) -> Text {
  @company.name + if @has_agency { " via Hays" } else { "" }
}

fn expect_versions(finding: Finding, stated: Sketch, records: [ReplySketch]) {
  expect finding.stated == match finding.field {
    :employer => stated.company_text()
    :start => stated.start()
    :end => stated.end()
    :continuity => "no break"
    :title => "{stated.title.name}"
  }

  reported = finding.reported else return
  match finding.field {
    :employer => expect_lists(finding, ", ", records.map(one => one.about.company_text()))
    :start => expect records.any(one => one.has_start and one.about.start() == reported)
    :end => expect records.any(one => one.has_end and one.about.end() == reported)
    :continuity => expect_break(reported, stated, records)
    :title => {
      titles = records.filter(one => one.has_title).map(one => "{one.about.title.name}")

      // The next job's record isn't this one's version.
      is_apart = finding.note == "{listed_apart}"
      expect_lists(finding, ", then ", titles.filter(one => not is_apart or reported.contains(one)))
    }
  }
}

test "each finding shows what the two sides wrote" (
  jobs: List<Sketch>,
  replies: List<ReplySketch>,
) {
  // Shorter records leave more breaks.
  confirmed = replies.map(one => ReplySketch {
    ..one,
    outcome: :confirmed,
    about: Sketch { ..one.about, months: one.about.months.ceil_div(4) },
  })

  for answers in [replies, confirmed] {
    for at, one in compare(sketched(jobs, answers)).jobs {
      records = one.replies
        .map(listed => answers[listed.index])
        .filter(answer => answer.outcome == :confirmed)
      if records.is_empty() { continue }
      for finding in one.findings { expect_versions(finding, jobs[at], records) }
    }
  }
}

test "the printed report has each grade, and each finding's two versions side by side" (
  jobs: List<Sketch>,
  replies: List<ReplySketch>,
) {
  report = compare(sketched(jobs, replies))
  lines = printing.to_text(report).lines()
  var expected = List<List<Text>>()
  for at, one in report.jobs {
    expected.push(["Job {at + 1}: {one.grade.name.replace("_", " ").upper_ascii()}"])
    for finding in one.findings {
      expected.push([
        finding.field.name,
        finding.stated,
        finding.reported else "-",
        finding.verdict.name,
      ])
    }
  }

  // Cells are at least two spaces apart, and a note follows the verdict after a colon.
  rows = lines
    .map(
      line => line.split_text("  ").filter(cell => not cell.is_blank()).map(cell => "{cell.trim()}")
    )
    .filter(cells => cells.size == 4 or cells is [first] and first.starts_with("Job "))
    .map(cells => if cells is [field, ours, theirs, verdict] {
      [field, ours, theirs, "{verdict.cut(':').0}"]
    } else {
      cells
    })

  expect rows == expected
  expect lines.count(line => line.starts_with("  Reply "))
    == report.jobs.sum(one => one.replies.size) + report.unmatched.size
}

// A job through Hays among others, Hays's records that name no client, and any other replies.
data Placement {
  placed: Sketch,
  others: List<Sketch>,
  books: List<ReplySketch>,
  replies: List<ReplySketch>,
  is_dated: Bool,
  title_months: Offset,
}

fn Placement.jobs(self) -> List<Sketch> { [Sketch { ..@placed, has_agency: true }] + @others }

fn Placement.denial(self) -> Reply {
  (start, end) = if @is_dated { (@placed.start(), @placed.end()) } else { ("", "") }
  reply("Hays", :no_record, start, end, client: @placed.company.name)
}

fn Placement.records(self) -> List<Reply> {
  @books.map(one => Reply { ..one.reply(), employer: "Hays", client: none, outcome: :confirmed })
}

fn Placement.report(self, more: List<Reply>) -> Report {
  case = sketched(@jobs(), @replies)
  tolerances = Tolerances { title_months: @title_months }
  compare(Case { ..case, replies: case.replies + more, tolerances })
}

test "a placement that the agency denies is reported as if it had no records without a client" (
  placement: Placement,
) {
  denial: List<Reply> = [placement.denial()]
  report = placement.report(denial + placement.records())
  expected = placement.report(denial).jobs[0]
  expect report.jobs[0].replies == expected.replies

  // They still count for the agency's other jobs, which may share this one's other records.
  has_records = expected.replies.any(one => one.reply.outcome == :confirmed)
  if has_records and placement.others.any(other => other.has_agency) { return }
  expect report.jobs[0] == expected
}

test "a job at another company stays verified if a placement is denied" (placement: Placement) {
  // One record takes in all the jobs, or there are several.
  jobs = placement.jobs()
  first = jobs.min_by(one => one.first) else return
  last = jobs.max_by(one => one.first + one.months) else return
  whole: List<Reply> = [record("Hays", last.title.name, first.start(), last.end())]
  for records in [whole, placement.records()] {
    before = compare(case_of(jobs.map(one => one.job()), records))
    after = compare(case_of(jobs.map(one => one.job()), records + [placement.denial()]))
    for at, one in jobs {
      if one.company != placement.placed.company and before.jobs[at].grade == :verified {
        expect after.jobs[at] == before.jobs[at]
      }
    }
  }
}
