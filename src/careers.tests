// Generated careers, where the truth is known.
import ./cases { Case, Job, Reply, Tolerances }
import ./dates { Date, Months }
import ./findings { Grade }
import ./references { JobReport, compare }
import ./reports { expect_no_difference, expect_of, weights }
import ./samples {
  Company, Length, Title, case_of, date, job, job_in_years, record, reply, reply_in_years,
}
import ./titles { listed_apart }

// How a role follows the one before. After a promotion, the company stays the same.
pub type Move = promotion(Listing) | new_job(Company, gap: Length)

// Who lists a promotion apart from the role before it.
pub type Listing = by_employer | by_both | by_candidate

// Who tells that an agency placed the candidate with the company.
pub type Placement = in_reply | in_job | in_both

pub type Answer =
  | full
  | years_only
  | no_title
  | no_start
  | no_end
  | no_dates
  | declined
  | no_response

pub data Role {
  move: Move,
  title: Title,
  months: Length,
  agency: Placement?,
  answer: Answer,
  states_years: Bool,
}

pub type Career = List<Role> where it.size <= 6

// The roles that make up one stated job or one record. It goes by the last of them.
pub data Span {
  company: Company,
  first: Int,
  last: Int,
  role: Role,
  names_agency: Bool,
  names_client: Bool,
}

pub data Truth { jobs: List<Span>, records: List<Span> }

pub fn Truth.of(career: [Role]) -> Truth {
  var jobs = List<Span>(), records = List<Span>(), company = Company.acme, next = 1980 * 12
  for role in career {
    if role.move is :new_job(employer, gap) {
      company = employer
      next += gap
    }

    span = Span {
      company,
      first: next,
      last: next + role.months - 1,
      role,
      names_agency: role.agency is some(:in_job | :in_both),
      names_client: role.agency is some(:in_reply | :in_both),
    }

    next = span.last + 1

    // The two sides split a career at the same promotions, or one splits it further. If each lists
    // a promotion that the other doesn't, that can't be told from one that's misdated (README.md).
    var joins_job = false, joins_record = false
    if (role.move, jobs.last(), records.last()) is (:promotion(listing), some(stated), some(kept)) {
      has_same_payer = (kept.role.agency is none) == (role.agency is none)
      joins_job = listing == :by_employer and kept.first >= stated.first
      joins_record = listing == :by_candidate and kept.first <= stated.first and has_same_payer
    }

    add(edit jobs, span, joins_job)
    add(edit records, span, joins_record)
  }

  Truth { jobs, records }
}

fn add(edit spans: List<Span>, span: Span, joins: Bool) {
  if joins and spans.pop() is some(before) {
    spans.push(Span {
      ..span,
      first: before.first,
      names_agency: span.names_agency or before.names_agency,
      names_client: span.names_client or before.names_client,
    })
  } else {
    spans.push(span)
  }
}

pub fn Span.job(self) -> Job {
  start = date(@first, @role.states_years)
  end = date(@last, @role.states_years)
  job(@company.name, @role.title.name, start, end, if @names_agency { "Hays" } else { "" })
}

pub fn Span.reply(self) -> Reply {
  employer = if @role.agency is none { @company.name } else { "Hays" }
  client = if @names_client { @company.name } else { "" }
  title = @role.title.name
  start = date(@first, @role.answer == :years_only)
  end = date(@last, @role.answer == :years_only)
  match @role.answer {
    :full | :years_only => record(employer, title, start, end, client)
    :no_title => record(employer, "", start, end, client)
    :no_start => record(employer, title, "", end, client)
    :no_end => record(employer, title, start, "", client)
    :no_dates => record(employer, title, "", "", client)
    :declined => reply(employer, :declined, start, end, client)
    :no_response => reply(employer, :no_response, start, end, client)
  }
}

// The candidate and the employers all tell the truth, as far as they say anything.
pub fn Truth.told(self) -> Case {
  Case {
    ..case_of(@jobs.map(span => span.job()), @records.map(span => span.reply())),
    tolerances: Tolerances { harmless_months: 0, minor_months: 0 },
  }
}

// A known fault in README.md: several records have a blank date, and this job has one of those that
// isn't its own, or lacks one that is.
fn Truth.is_misled(self, at: Size, one: JobReport) -> Bool {
  var blanks = 0, has_strayed = false
  for index, span in @records {
    if span.role.answer is not :no_start | :no_end | :no_dates { continue }
    blanks += 1
    is_its_own = span.overlap(@jobs[at]) > 0
    if is_its_own != one.replies.any(listed => listed.index == index) { has_strayed = true }
  }

  blanks > 1 and has_strayed
}

fn Truth.expect_no_difference(self, case: Case) {
  report = compare(case)
  for at, one in report.jobs {
    is_accused = one.grade is :minor_difference | :major_difference and not @is_misled(at, one)
    expect_of(report, not is_accused)
  }
}

test "an honest candidate has no difference to answer" (career: Career) {
  truth = Truth.of(career)
  truth.expect_no_difference(truth.told())
}

test "a title that was held for the whole of each job is no difference, whatever is asked" (
  career: Career,
  title_months: Length,
) {
  // The candidate lists every promotion that changes their title.
  var roles = List<Role>()
  for role in career {
    keeps_title = role.move is :promotion(:by_employer)
    roles.push(
      if keeps_title and roles.last() is some(last) {
        Role { ..role, title: last.title }
      } else {
        role
      }
    )
  }

  truth = Truth.of(roles)
  case = truth.told()
  asked = Case { ..case, tolerances: Tolerances { ..case.tolerances, title_months } }
  expect weights(asked) == weights(case)
  for at, one in compare(asked).jobs {
    if truth.is_misled(at, one) { continue }
    expect not one.findings.any(found => found.field == :title and found.verdict.is_discrepancy)
  }
}

// Which of one job's or one reply's dates are given as just a year.
data Blur { is_reply: Bool, at: Size, start: Bool, end: Bool }

test "an honest candidate has no difference, whichever dates are only years" (
  career: Career,
  blurs: List<Blur>,
) {
  truth = Truth.of(career)
  var case = truth.told()
  if case.jobs.is_empty() { return }
  for blur in blurs {
    if blur.is_reply {
      at = blur.at % case.replies.size
      case.replies[at] = reply_in_years(case.replies[at], blur.start, blur.end)
    } else {
      at = blur.at % case.jobs.size
      case.jobs[at] = job_in_years(case.jobs[at], blur.start, blur.end)
    }

    truth.expect_no_difference(case)
  }
}

// Whether the job's record runs on into the next, and its years take in a record of some other job.
// That can't be told from an employer that lists it apart, under another title.
fn Truth.may_seem_retitled(self, stated: Span) -> Bool {
  (first, last) = (stated.first / 12, stated.last / 12)
  stated.role.states_years
    and @records.any(one => one.first <= stated.last < one.last)
    and @records.any(
      one => one.overlap(stated) <= 0 and first <= one.first / 12 and one.last / 12 <= last
    )
}

test "an honest candidate is verified if every reply is complete" (career: Career) {
  truth = Truth.of(career.map(role => Role { ..role, answer: :full }))
  report = compare(truth.told())
  for at, one in report.jobs {
    is_retitled =
      one.findings.last()?.note == "{listed_apart}" and truth.may_seem_retitled(truth.jobs[at])
    expect one.grade == if is_retitled { :unverified } else { :verified }
  }

  expect report.unmatched.is_empty()
}

test "an honest history in months is verified, whatever the client calls harmless" (
  career: Career,
  months: Length,
) {
  truth = Truth.of(career.map(role => Role { ..role, answer: :full, states_years: false }))
  tolerances = Tolerances { harmless_months: months, minor_months: months }
  expect compare(Case { ..truth.told(), tolerances }).jobs.all(one => one.grade == :verified)
}

// Whether the reply confirms this month by the dates that it gives.
fn vouches_for(answer: Reply, month: Int, stated_on: Date) -> Bool {
  var given = List<Months>()
  if answer.start is some(start) { given.push(start.months()) }
  if answer.end is some(end) { given.push(end.months(stated_on)) }
  answer.outcome == :confirmed
    and given.any(months => months.first <= month)
    and given.any(months => month <= months.last)
}

test "every month of a verified job is confirmed by dates that were given" (career: Career) {
  case = Truth.of(career).told()
  for one in compare(case).jobs.filter(each_job => each_job.grade == :verified) {
    months = one.stated.period(case.stated_on).certain()
    for month in months.first..=months.last {
      expect one.replies.any(listed => vouches_for(listed.reply, month, case.stated_on))
    }
  }
}

test "a start that's put back by years is found" (career: Career) {
  truth = Truth.of(career.map(role => Role { ..role, answer: :full, agency: none }))
  var case = truth.told()
  if case.jobs.is_empty() { return }
  case.jobs[0].start = :year(1975)
  grades = compare(case).jobs.map(one => one.grade)

  // If another job is only stated in years, the first one's record may seem to be that job's.
  if grades[0] == :unverified and career.any(role => role.states_years) { return }

  // A shared record with under a year of the first job may no longer take in most of it. Its start
  // is then held against the next job.
  first = truth.jobs[0]
  is_short = first.last - first.first + 1 < 12 and truth.records[0].last > first.last
  expect grades[0] == :major_difference
    or (is_short and grades[..2] == [Grade.unverified, :major_difference])
}

data Posting { title: Title, months: Length, is_answered: Bool, is_asked_by_dates: Bool }

test "an honest temp has no difference, whichever clients the agency answers about" (
  postings: List<Posting>,
) {
  last = postings.last() else return
  first = 1980 * 12
  var replies = List<Reply>(), next = first
  for at, posting in postings {
    (start, end) = (date(next, false), date(next + posting.months - 1, false))
    next += posting.months
    client = "Client {at}"
    replies.push(
      if posting.is_answered {
        record("Hays", posting.title.name, start, end, client)
      } else if posting.is_asked_by_dates {
        reply("Hays", :no_response, start, end, client)
      } else {
        reply("Hays", :no_response, client: client)
      }
    )
  }

  stated = job("Hays", last.title.name, date(first, false), date(next - 1, false))
  expect_no_difference(case_of([stated], replies))
}

test "an honest candidate has no difference if companies only disown their temps" (career: Career) {
  // Each role is a job of its own, in months, and names its agency if it had one.
  truth = Truth.of(career.map(role => Role {
    ..role,
    move: if role.move is :promotion(_) { :promotion(:by_both) } else { role.move },
    agency: role.agency.map(_ => Placement.in_both),
    states_years: false,
  }))

  denials = truth.records.filter(span => span.names_agency).map(span => {
    start = if span.role.answer == :no_start { "" } else { date(span.first, false) }
    end = if span.role.answer == :no_end { "" } else { date(span.last, false) }
    reply(span.company.name, :no_record, start, end)
  })

  expect_no_difference(Case { ..truth.told(), replies: denials })
}

// One of several jobs at a company, which may have been held at once.
data Post { first: Length, months: Length, answer: Answer }

fn Post.span(self, title: Title) -> Span {
  role = Role {
    move: :promotion(:by_both),
    title,
    months: @months,
    agency: none,
    answer: @answer,
    states_years: false,
  }

  first = 1980 * 12 + @first
  last = first + @months - 1
  Span { company: :acme, first, last, role, names_agency: false, names_client: false }
}

test "an honest candidate with two jobs at once has no difference" (
  a: Post,
  b: Post,
  asks_both: Bool,
) {
  jobs: List<Span> = [a.span(:clerk), b.span(:analyst)]

  // A record in years may take in all of a job just before or after its own. With no request about
  // that job, it looks like an employer's one record of both, which denies the promotion.
  may_deny = a.answer == :years_only and jobs[0].overlap(jobs[1]) <= 1
  records: List<Span> = if asks_both or may_deny { jobs } else { [jobs[0]] }
  expect_no_difference(Truth { jobs, records }.told())
}

// The months that both jobs have.
fn Span.overlap(self, other: Span) -> Int { min(@last, other.last) - max(@first, other.first) + 1 }

// Whether and how Acme answered about a job.
type Coverage = in_months | in_years | declined | not_asked

test "answers about other jobs leave one that was held with each of them unverified" (
  posts: [(Post, Coverage); 3],
) {
  var jobs = List<Span>(), records = List<Span>(), confirmed = List<Span>()
  for at, (post, coverage) in posts {
    answer: Answer = match coverage {
      :in_months | :not_asked => :full
      :in_years => :years_only
      :declined => :declined
    }

    span = Post { ..post, answer }.span(Title.all[at])
    jobs.push(span)
    if coverage != :not_asked { records.push(span) }
    if coverage is :in_months | :in_years { confirmed.push(span) }
  }

  report = compare(Truth { jobs, records }.told())
  for at, span in jobs {
    if confirmed.has(span) {
      expect report.jobs[at].grade == :verified
    } else if confirmed.all(other => other.overlap(span) > 1) {
      expect report.jobs[at].grade == :unverified
    }
  }
}

// A promotion, and a move to or from an agency's payroll. The candidate only lists the first, and
// the records only show the second.
data Changes {
  before: Length,
  between: Length,
  after: Length,
  is_promoted_first: Bool,
  starts_with_agency: Bool,
  placement: Placement,
  states_years: Bool,
}

fn Changes.truth(self, early: Answer, late: Answer) -> Truth {
  first = 1980 * 12
  (one, two) = (first + @before, first + @before + @between)
  (promoted, moved) = if @is_promoted_first { (one, two) } else { (two, one) }
  last = two + @after - 1
  Truth {
    jobs: [
      @span(first, promoted - 1, promoted, moved, :full),
      @span(promoted, last, promoted, moved, :full),
    ],
    records: [
      @span(first, moved - 1, promoted, moved, early),
      @span(moved, last, promoted, moved, late),
    ],
  }
}

fn Changes.span(self, first: Int, last: Int, promoted: Int, moved: Int, answer: Answer) -> Span {
  has_agency = if @starts_with_agency { first < moved } else { last >= moved }
  role = Role {
    move: :promotion(:by_both),
    title: if last < promoted { :clerk } else { :manager },
    months: 1,
    agency: if has_agency { @placement } else { none },
    answer,
    states_years: @states_years,
  }

  Span {
    company: :acme,
    first,
    last,
    role,
    names_agency: has_agency and @placement != :in_reply,
    names_client: has_agency and @placement != :in_job,
  }
}

test "an honest candidate has no difference if a promotion and a change of payroll cross" (
  changes: Changes,
  early: Answer,
  late: Answer,
) {
  expect_no_difference(changes.truth(early, late).told())

  // In years, a record with the later title can't be told from one that contradicts the earlier.
  in_months = Changes { ..changes, states_years: false }
  expect compare(in_months.truth(:full, :full).told()).jobs.all(one => one.grade == :verified)
}
