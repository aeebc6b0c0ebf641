// Jobs and replies with their names and dates worked out once, ready to be compared.
import ./cases { Case, Job, Reply }
import ./dates { Months, Period }
import ./names { ComparableName, Synonyms }
import ./rules

// `payer` is the legal employer. It only differs from `workplace` if there's an agency.
pub data Stated {
  job: Job,
  payer: ComparableName,
  workplace: ComparableName,
  title: ComparableName,
  period: Period,
  wording: Text,
}

pub data Received {
  reply: Reply,
  sender: ComparableName,
  workplace: ComparableName,
  title: ComparableName?,
  period: Period,
}

pub data Entries { jobs: List<Stated>, replies: List<Received> }

// Whether these are the case's jobs and replies, in order.
pub spec fn are_of(case: Case, jobs: [Stated], replies: [Received]) -> Bool {
  jobs.size == case.jobs.size
    and replies.size == case.replies.size
    and (every at, one in jobs { one.job == case.jobs[at] and one.is_as_written(case) })
    and (every at, one in replies { one.reply == case.replies[at] and one.is_as_written(case) })
}

pub spec fn Stated.is_as_written(self, case: Case) -> Bool {
  @period == @job.period(case.stated_on) and @has_names_of(case)
}

spec fn Stated.has_names_of(self, case: Case) -> Bool {
  opaque
  @payer.stands_for(:company, case.company_groups(), @job.agency else @job.employer)
    and @workplace.stands_for(:company, case.company_groups(), @job.employer)
    and @title.stands_for(:title, case.title_groups(), @job.title)
}

pub spec fn Received.is_as_written(self, case: Case) -> Bool {
  @period == @reply.period(case.stated_on)
    and (@title is none) == (@reply.given_title() is none)
    and @has_names_of(case)
}

spec fn Received.has_names_of(self, case: Case) -> Bool {
  opaque
  @sender.stands_for(:company, case.company_groups(), @reply.employer)
    and @workplace.stands_for(:company, case.company_groups(), @reply.client else @reply.employer)
    and match (@title, @reply.given_title()) {
      (some(title), some(written)) => title.stands_for(:title, case.title_groups(), written)
      (none, none) => true
      else => false
    }
}

pub fn Entries.new(case: Case) -> Entries {
  claim are_of(case, result.jobs, result.replies)

  companies = Synonyms.new(:company, case.company_groups())
  titles = Synonyms.new(:title, case.title_groups())
  Entries {
    jobs: case.jobs.map(job => Stated.new(job, case, companies, titles)),
    replies: case.replies.map(reply => Received.new(reply, case, companies, titles)),
  }
}

fn Stated.new(job: Job, case: Case, companies: Synonyms, titles: Synonyms) -> Stated {
  proved require companies.are_from(:company, case.company_groups()),
    titles.are_from(:title, case.title_groups())
  claim result.job == job and result.is_as_written(case)

  Stated {
    job,
    payer: companies.name(job.agency else job.employer),
    workplace: companies.name(job.employer),
    title: titles.name(job.title),
    period: job.period(case.stated_on),
    wording: "{job.start} to {job.end}, {job.title}, {job.company()}",
  }
}

fn Received.new(reply: Reply, case: Case, companies: Synonyms, titles: Synonyms) -> Received {
  proved require companies.are_from(:company, case.company_groups()),
    titles.are_from(:title, case.title_groups())
  claim result.reply == reply and result.is_as_written(case)

  Received {
    reply,
    sender: companies.name(reply.employer),
    workplace: companies.name(reply.client else reply.employer),
    title: reply.given_title().map(title => titles.name(title)),
    period: reply.period(case.stated_on),
  }
}

// Puts jobs in order of time, and then of their wording, so that a tie between two never depends on
// which was stated first.
pub fn Stated.recency(self) -> (Int, Int, Str) { (@period.start.first, @period.end.last, @wording) }

// The months that the job may have had, with "present" as the month in which that was stated.
// The top of dates.stet says when to use this.
pub fn Stated.months_so_far(self) -> Months {
  last = if @job.end is :present { @period.end.first } else { @period.end.last }
  Months { first: @period.start.first, last }
}

// Whether these are different jobs, and were held at once.
pub fn Stated.is_held_with(self, other: Stated) -> Bool {
  @period.is_held_with(other.period) and @job != other.job
}

// A record is a reply that confirms employment.
pub fn Received.is_record(self) -> Bool { @reply.outcome == :confirmed }

pub fn Received.is_record_from(self, sender: ComparableName) -> Bool {
  @is_record() and @sender.matches(sender)
}

pub fn Received.has_dates(self) -> Bool { @reply.start is not none or @reply.end is not none }

pub fn Received.is_dated_record(self) -> Bool { @is_record() and @has_dates() }

pub fn Received.has_both_dates(self) -> Bool { @reply.start is not none and @reply.end is not none }

pub fn Received.has_one_date(self) -> Bool { (@reply.start is none) != (@reply.end is none) }

// The months that a reply with dates speaks of. With one date, they're just that date's.
pub fn Received.given_months(self) -> Months {
  if @reply.end is none { return @period.start }
  if @reply.start is none { @period.end } else { @period.possible() }
}

// The reply's period, with the job's stated date in place of one that was left blank.
pub fn Received.period_in(self, stated: Stated) -> Period {
  Period {
    start: if @reply.start is none { stated.period.start } else { @period.start },
    end: if @reply.end is none { stated.period.end } else { @period.end },
  }
}

// Either side may name just the agency or just the company. But if both name the same agency and
// different clients, those are different jobs.
pub fn Received.is_about(self, stated: Stated) -> Bool {
  @workplace.matches(stated.workplace)
    or @sender.matches(stated.workplace)
    or (@sender.matches(stated.payer) and @workplace.matches(stated.payer))
}

// Whether this is the job's agency saying that it never placed the candidate with that company.
pub fn Received.denies_placement(self, stated: Stated) -> Bool {
  @reply.outcome == :no_record
    and @reply.client is not none
    and @sender.matches(stated.payer)
    and @workplace.matches(stated.workplace)
}

// Whether this is a record from the job's agency that names no client.
pub fn Received.is_only_on_books(self, stated: Stated) -> Bool {
  @is_record()
    and @is_about(stated)
    and not @workplace.matches(stated.workplace)
    and not @sender.matches(stated.workplace)
}

pub proof fn is_about_as_written(received: Received, stated: Stated, case: Case) {
  require received.is_as_written(case), stated.is_as_written(case)
  claim received.is_about(stated) == rules.is_about(received.reply, stated.job, case)
  claim received.sender.matches(stated.workplace)
    == rules.is_one_company(received.reply.employer, stated.job.employer, case)
  claim received.workplace.matches(stated.workplace) == rules.is_one_company(
    received.reply.client else received.reply.employer,
    stated.job.employer,
    case,
  )

  groups = case.company_groups()
  (reply, job) = (received.reply, stated.job)
  names.matches_mean_the_same(
    :company,
    groups,
    received.workplace,
    reply.client else reply.employer,
    stated.workplace,
    job.employer,
  )
  names.matches_mean_the_same(
    :company, groups, received.sender, reply.employer, stated.workplace, job.employer,
  )
  names.matches_mean_the_same(
    :company,
    groups,
    received.workplace,
    reply.client else reply.employer,
    stated.payer,
    job.agency else job.employer,
  )
  names.matches_mean_the_same(
    :company,
    groups,
    received.sender,
    reply.employer,
    stated.payer,
    job.agency else job.employer,
  )
}

pub fn Received.may_describe(self, stated: Stated) -> Bool {
  @is_about(stated) and @period.coincides_with(stated.period)
}

// Whether this is a record, and each date that it gives may fall within the job.
pub fn Received.lies_inside(self, stated: Stated) -> Bool {
  months = stated.period.possible()
  @is_dated_record()
    and months.overlap(@period.start) > 0
    and months.overlap(@period.end) > 0
    and @is_about(stated)
}

// Whether a blank or a year leaves it open that this is about other months than the job's.
pub fn Received.may_miss(self, stated: Stated) -> Bool {
  if @has_one_date() {
    return @given_months().within(stated.period.certain()) != @given_months()
  }

  (@period.has_year() or stated.period.has_year()) and not @period.must_coincide_with(stated.period)
}

// Whether this is from the employer that the request went to, and they name no different clients.
pub fn Received.may_answer(self, request: Received) -> Bool {
  name_clients = @reply.client is not none and request.reply.client is not none
  @sender.matches(request.sender) and (not name_clients or @workplace.matches(request.workplace))
}

// Whether this is the answer to an earlier request, or to part of it, as when an employer replies
// after a reminder. If their dates may be of different roles, it isn't.
pub fn Received.settles(self, request: Received) -> Bool {
  if not @may_answer(request) { return false }
  if not request.has_dates() { return true }
  if not @has_dates() { return not @is_record() }

  // Two roles in one year may both be dated "2019 to 2019".
  if @period == request.period {
    return not @period.has_year() or @period.possible().count() > 12
  }

  @period.certain().overlap(request.period.certain()) > 1 and @period.coincides_with(request.period)
}

pub fn Received.has_dates_of(self, stated: Stated) -> Bool { @period.distance(stated.period) == 0 }

pub fn Received.has_title_of(self, stated: Stated) -> Bool {
  @title is some(title) and title.matches(stated.title)
}

pub proof fn has_title_as_written(received: Received, stated: Stated, case: Case) {
  require received.is_as_written(case), stated.is_as_written(case)
  claim if received.is_record() {
    received.has_title_of(stated) == rules.has_title(received.reply, stated.job, case)
  }

  if (received.title, received.reply.given_title()) is (some(title), some(written)) {
    names.matches_mean_the_same(
      :title,
      case.title_groups(),
      title,
      written,
      stated.title,
      stated.job.title,
    )
  }
}

pub proof fn is_from_payer_as_written(received: Received, stated: Stated, case: Case) {
  require received.is_as_written(case), stated.is_as_written(case)
  claim received.sender.matches(stated.payer) == rules.is_one_company(
    received.reply.employer,
    stated.job.agency else stated.job.employer,
    case,
  )

  names.matches_mean_the_same(
    :company,
    case.company_groups(),
    received.sender,
    received.reply.employer,
    stated.payer,
    stated.job.agency else stated.job.employer,
  )
}
