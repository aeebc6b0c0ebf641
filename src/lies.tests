// Generated careers in which the candidate misstates one thing, which has to be found. Every
// employer answers, in months, so most cases have several replies.
import ./careers { Answer, Career, Move, Role, Span, Truth }
import ./cases { Case, Job, Reply, TitleGrade, Tolerances }
import ./findings { Field, Grade, Verdict }
import ./references { Report, compare }
import ./reports { expect_of }
import ./samples { Length, case_of, date, job_in_years, reply_in_years }

type Slack = Int where 0 <= it <= 8

data Client { harmless: Slack, more_for_minor: Slack, different_title: TitleGrade }

fn Client.tolerances(self) -> Tolerances {
  Tolerances {
    harmless_months: @harmless,
    minor_months: @harmless + @more_for_minor,
    different_title: @different_title,
  }
}

fn Client.verdict(self, months: Length) -> Verdict {
  if months <= @harmless { return :harmless }
  if months <= @harmless + @more_for_minor { :minor } else { :major }
}

// The career with at least `room` months between stints. Each agency is named in its job, so that
// no company is still awaited.
fn answered(career: [Role], room: Length) -> Truth {
  Truth.of(career.map(role => {
    move: Move = match role.move {
      :new_job(company, gap) => :new_job(company, max(gap, room))
      :promotion(_) => role.move
    }

    agency = if role.agency is some(:in_reply) { :in_both } else { role.agency }
    Role { ..role, move, agency, answer: :full, states_years: false }
  }))
}

// A misstatement, and the verdict that it should get.
data Lie { case: Case, job: Int, field: Field, verdict: Verdict }

fn Lie.new(told: Truth, client: Client, job: Int, field: Field, verdict: Verdict) -> Lie {
  Lie { case: Case { ..told.told(), tolerances: client.tolerances() }, job, field, verdict }
}

fn Lie.expect_found(self, report: Report) {
  findings = report.jobs[@job].findings
  is_found = findings.any(one => one.field == @field and one.verdict == @verdict)
  expect_of(report, is_found)
}

fn Lie.expect_found_if_paired(self, record: Int) {
  report = compare(@case)
  if report.jobs[@job].replies.any(one => one.index == record) {
    @expect_found(report)
  } else {
    expect report.jobs[@job].grade == :unverified
  }
}

// A blank may send the record to other jobs, or leave it with a date that suits one which has no
// other record from that employer. Then this job just mustn't be verified. Otherwise it's no
// excuse.
fn Lie.expect_found_despite(self, record: Int, blank: Answer) {
  complete = compare(@case)
  @expect_found(complete)

  var case = copy @case
  if blank == :no_start {
    case.replies[record].start = none
  } else {
    case.replies[record].end = none
  }

  partial = compare(case)
  reply = case.replies[record]
  suits_another = partial.jobs.any(one => {
    apart = one.stated.period(case.stated_on).distance(reply.period(case.stated_on))
    one.stated != case.jobs[@job]
      and apart <= case.tolerances.harmless_months
      and one.replies.all(other => other.index == record or other.reply.employer != reply.employer)
  })

  if pairing_of(partial) == pairing_of(complete) and not suits_another {
    @expect_found(partial)
  } else if @verdict.is_discrepancy {
    expect partial.jobs[@job].grade != :verified
  }
}

fn pairing_of(report: Report) -> List<List<Size>> {
  report.jobs.map(job => job.replies.map(one => one.index))
}

fn Span.months(self) -> Int { @last - @first + 1 }

// Whether a record of several stated jobs takes in neither most of this one nor a year of it. It
// may then go to just the others.
fn may_drop_out(job: Span, record: Span, added: Length) -> Bool {
  record.months() > job.months() and job.months() < 12 and job.months() <= added
}

test "a padded end is found, even if its record has no start" (
  career: Career,
  added: Length,
  client: Client,
) {
  truth = answered(career, room: added)
  for at, job in truth.jobs {
    if truth.jobs.any(next => next.first == job.last + 1) { continue }
    record = truth.records.find_where(one => one.last == job.last) else panic("no record")
    var told = copy truth
    told.jobs[at].last += added
    lie = Lie(told, client, at, :end, client.verdict(added))
    if may_drop_out(job, truth.records[record], added) {
      lie.expect_found_if_paired(record)
    } else {
      lie.expect_found_despite(record, :no_start)
    }
  }
}

test "a padded start is found, even if its record has no end" (
  career: Career,
  added: Length,
  client: Client,
) {
  truth = answered(career, room: added)
  for at, job in truth.jobs {
    if truth.jobs.any(before => before.last + 1 == job.first) { continue }
    record = truth.records.find_where(one => one.first == job.first) else panic("no record")
    var told = copy truth
    told.jobs[at].first -= added
    lie = Lie(told, client, at, :start, client.verdict(added))
    if may_drop_out(job, truth.records[record], added) {
      lie.expect_found_if_paired(record)
    } else {
      lie.expect_found_despite(record, :no_end)
    }
  }
}

test "a hidden break is found" (career: Career, client: Client) {
  truth = answered(career, room: 1)
  for at in 1..truth.jobs.size {
    (before, after) = (truth.jobs[at - 1], truth.jobs[at])
    gap = Length.of(after.first - before.last - 1) else continue
    if before.company != after.company { continue }
    var told = copy truth
    told.jobs[at].first = before.first
    told.jobs[at].names_agency = before.names_agency or after.names_agency
    _ = told.jobs.remove(at - 1)
    lie = Lie(told, client, at - 1, :continuity, client.verdict(gap))

    // A record that's shared with another job may not be paired with this one.
    has_own_records = truth.records.any(one => one.first == before.first)
      and truth.records.any(one => one.last == after.last)
    if has_own_records {
      lie.expect_found(compare(lie.case))
    } else if lie.verdict.is_discrepancy {
      expect compare(lie.case).jobs[at - 1].grade != :verified
    }
  }
}

test "a false title is found, even if its record leaves a date out" (
  career: Career,
  client: Client,
) {
  truth = answered(career, room: 1)
  verdict: Verdict = if client.different_title == :major { :major } else { :minor }
  for at, job in truth.jobs {
    // A record only has the last title of the jobs that share it.
    record = truth.records.find_where(one => one.last == job.last) else continue
    var lie = Lie(truth, client, at, :title, verdict)
    lie.case.jobs[at].title = "director"
    for blank in [Answer.no_start, :no_end] { lie.expect_found_despite(record, blank) }
  }
}

test "a false title on a job with its own record isn't verified by years in the others" (
  career: Career,
) {
  truth = answered(career, room: 1)
  for at, job in truth.jobs {
    own = truth.records.find_where(one => one.last == job.last and one.first >= job.first)
      else continue
    var case = truth.told()
    case.jobs[at].title = "director"
    for other, edit one in case.jobs {
      if other != at { one = job_in_years(one, true, true) }
    }

    for other, edit one in case.replies {
      if other != own { one = reply_in_years(one, true, true) }
    }

    expect compare(case).jobs[at].grade != :verified
  }
}

test "a second job that's invented inside a real one isn't verified" (
  career: Career,
  late: Slack,
  early: Slack,
) {
  truth = answered(career, room: 1)
  for real in truth.jobs {
    // If the record runs on into the next job, any title may be from before that promotion.
    if not truth.records.any(one => one.last == real.last) { continue }
    invented = Span { ..real, first: real.first + late, last: real.last - early }
    if invented.months() < 2 { continue }
    var case = truth.told()
    case.jobs.push(Job { ..invented.job(), title: "director" })
    expect compare(case).jobs[truth.jobs.size].grade != :verified
  }
}

test "misstating the last job leaves the earlier ones that share its record verified" (
  career: Career,
  added: Length,
) {
  truth = answered(career, room: 1)
  last = truth.jobs.size - 1
  record = truth.records.last() else return
  var told = copy truth
  told.jobs[last].last += added
  var case = told.told()
  case.jobs[last].title = "director"
  report = compare(case)

  // Padding may cost the last job the record, which then runs past the end of the one before.
  if report.jobs[last].replies.is_empty() { return }
  for at in 0..last {
    if truth.jobs[at].first >= record.first { expect report.jobs[at].grade == :verified }
  }
}

test "a promotion that's dated too early is found, whoever the two employers are" (
  career: Career,
  added: Length,
  client: Client,
) {
  truth = answered(career, room: 1)
  for at in 1..truth.jobs.size {
    (before, after) = (truth.jobs[at - 1], truth.jobs[at])
    has_own_records = [before, after].all(
      job => truth.records.any(one => (one.first, one.last) == (job.first, job.last))
    )
    is_promotion = before.last + 1 == after.first and before.role.title != after.role.title
    if not is_promotion or not has_own_records or added >= before.months() { continue }
    var told = copy truth
    told.jobs[at - 1].last -= added
    told.jobs[at].first -= added
    lie = Lie(told, client, at, :start, client.verdict(added))
    lie.expect_found(compare(lie.case))
  }
}

type MonthOfYear = Int where 0 <= it <= 11

// The candidate says that they were promoted in a year that their first job may lie wholly in.
data Promotion {
  earlier_years: Slack,
  started: MonthOfYear,
  claimed: MonthOfYear,
  late: Length,
  held: Length,
  years: [Bool; 4],
}

test "a promotion that's dated over a year too early is found, whichever stated dates are years" (
  one: Promotion,
) {
  year = 2000 * 12
  first = year - one.earlier_years / 4 * 12 + min(one.started, one.claimed)
  (claimed, promoted) = (year + one.claimed + 1, year + 36 + one.late)
  last = promoted + one.held + 12
  jobs: List<Job> = [
    samples.job("Acme", "Clerk", date(first, one.years[0]), date(claimed - 1, one.years[1])),
    samples.job("Acme", "Director", date(claimed, one.years[2]), date(last, one.years[3])),
  ]

  replies: List<Reply> = [
    samples.record("Acme", "Clerk", date(first, false), date(promoted - 1, false)),
    samples.record("Acme", "Director", date(promoted, false), date(last, false)),
  ]

  expect compare(case_of(jobs, replies)).jobs.map(stated => stated.grade)
    == [Grade.major_difference, :major_difference]
}

// The employer lists two roles apart, and the candidate gives the first a title of their own.
data Retitling {
  started: MonthOfYear,
  before: Length,
  after: Length,
  is_second_false: Bool,
  stated_years: [Bool; 4],
  given_years: [Bool; 4],
}

test "a false title is shown if the next job has a record of its own, whichever dates are years" (
  one: Retitling,
  client: Client,
) {
  first = 2000 * 12 + one.started
  promoted = first + one.before
  months = [first, promoted - 1, promoted, promoted + one.after.ceil_div(4) - 1]
  ours = List.filled_by(4, at => date(months[at], one.stated_years[at]))
  theirs = List.filled_by(4, at => date(months[at], one.given_years[at]))
  jobs: List<Job> = [
    samples.job("Acme", "Director", ours[0], ours[1]),
    samples.job("Acme", if one.is_second_false { "President" } else { "VP" }, ours[2], ours[3]),
  ]

  replies: List<Reply> = [
    samples.record("Acme", "Clerk", theirs[0], theirs[1]),
    samples.record("Acme", "VP", theirs[2], theirs[3]),
  ]

  report = compare(Case { ..case_of(jobs, replies), tolerances: client.tolerances() })
  expect report.jobs[0].grade != :verified
  if report.jobs[0].replies.any(listed => listed.index == 0) {
    expect report.jobs[0].findings.last()?.reported is some(titles) and titles.contains("Clerk")
  }
}
