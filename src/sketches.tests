// Rules that hold of any case at all. These jobs and replies needn't fit each other, and are drawn
// from few enough years that they meet.
import random
import ./cases { Case, Job, Outcome, Reply, Tolerances }
import ./references { compare }
import ./samples {
  Company, Length, Title, case_of, date, expect_no_difference, job, job_in_years, record,
  reply_in_years, weights,
}

type Offset = Int where 0 <= it <= 60

data Sketch {
  company: Company,
  has_agency: Bool,
  title: Title,
  first: Offset,
  months: Length,
  in_years: Bool,
}

data ReplySketch {
  about: Sketch,
  outcome: Outcome,
  has_title: Bool,
  has_start: Bool,
  has_end: Bool,
}

fn Sketch.start(self) -> Text { date(2015 * 12 + @first, @in_years) }
fn Sketch.end(self) -> Text { date(2015 * 12 + @first + @months - 1, @in_years) }

fn Sketch.job(self) -> Job {
  job(@company.name, @title.name, @start(), @end(), if @has_agency { "Hays" } else { "" })
}

fn ReplySketch.reply(self) -> Reply {
  company = @about.company.name
  (employer, client) = if @about.has_agency { ("Hays", company) } else { (company, "") }
  title = if @has_title { @about.title.name } else { "" }
  start = if @has_start { @about.start() } else { "" }
  end = if @has_end { @about.end() } else { "" }
  Reply { ..record(employer, title, start, end, client), outcome: @outcome }
}

fn sketched(jobs: [Sketch], replies: [ReplySketch]) -> Case {
  case_of(jobs.map(one => one.job()), replies.map(one => one.reply()))
}

fn expect_no_worse(after: Case, before: Case) {
  earlier = weights(before)
  for at, one in weights(after) { expect one <= earlier[at] }
}

test "one more silence never makes a grade worse" (
  jobs: List<Sketch>,
  replies: List<ReplySketch>,
  request: ReplySketch,
  is_refusal: Bool,
) {
  silence = ReplySketch { ..request, outcome: if is_refusal { :declined } else { :no_response } }
  expect_no_worse(sketched(jobs, replies + [silence]), sketched(jobs, replies))
}

test "a wider tolerance never makes a difference in dates worse" (
  jobs: List<Sketch>,
  replies: List<ReplySketch>,
  extra: Length,
) {
  // Titles are left out, since a gap that the client calls harmless no longer excuses one.
  case = sketched(jobs, replies.map(one => ReplySketch { ..one, has_title: false }))
  wider = Tolerances { harmless_months: 1 + extra, minor_months: 6 + extra }
  expect_no_worse(Case { ..case, tolerances: wider }, case)
}

test "the order of the replies doesn't change a grade" (
  jobs: List<Sketch>,
  replies: List<ReplySketch>,
) {
  expect compare(sketched(jobs, replies.reversed())).jobs.map(one => one.grade)
    == compare(sketched(jobs, replies)).jobs.map(one => one.grade)
}

// Jobs that are stated alike in every way may swap their reports, so those are counted.
fn expect_same_reports(jobs: [Sketch], reordered: [Sketch], replies: [ReplySketch]) {
  before = compare(sketched(jobs, replies))
  after = compare(sketched(reordered, replies))
  expect after.unmatched == before.unmatched
  for one in before.jobs {
    expect after.jobs.count(other => other == one) == before.jobs.count(other => other == one)
  }
}

test "the order of the stated jobs doesn't change their reports" (
  jobs: List<Sketch>,
  replies: List<ReplySketch>,
  seed: u64,
) {
  var shuffled = copy jobs, rng = random.new(seed)
  rng.shuffle(edit shuffled)
  expect_same_reports(jobs, shuffled, replies)
}

test "the order of two jobs that start together doesn't change their reports" (
  a: Sketch,
  b: Sketch,
  replies: List<ReplySketch>,
) {
  twin = Sketch { ..b, company: a.company, first: a.first }
  expect_same_reports([a, twin], [twin, a], replies)
}

test "replies about one company don't touch a job at another" (
  jobs: List<Sketch>,
  replies: List<ReplySketch>,
) {
  everything = compare(sketched(jobs, replies))
  only_acme = compare(sketched(jobs, replies.filter(one => one.about.company == :acme)))
  for at, one in jobs {
    if one.company == :acme {
      expect everything.jobs[at].findings == only_acme.jobs[at].findings
    }
  }
}

// With one job and one reply, a year can't change which job a record goes to.
test "giving dates as only years adds no difference to a job with one reply" (
  stated: Sketch,
  answer: ReplySketch,
) {
  set_time_limit(120s)

  // The dates on "no record" aren't an employer's. They just say which job was asked about.
  if answer.outcome == :no_record { return }
  one_job = Sketch { ..stated, company: :acme, in_years: false }.job()
  for first in 0..=60 by 3 {
    about = Sketch { ..answer.about, company: :acme, first, in_years: false }
    one_reply = ReplySketch { ..answer, about }.reply()
    if weights(case_of([one_job], [one_reply])) != [0] { continue }
    for choice in 1..16 {
      is_year = [1, 2, 4, 8].map(bit => (choice & bit) != 0)
      expect_no_difference(
        case_of(
          [job_in_years(one_job, is_year[0], is_year[1])],
          [reply_in_years(one_reply, is_year[2], is_year[3])],
        )
      )
    }
  }
}
