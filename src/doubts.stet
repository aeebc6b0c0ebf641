// Keeps a date that's vague, or was left blank, from being held against the candidate.
//
// A record with one date meets every job on its blank side, and a year meets every job in it. So a
// record may be paired with a job that it isn't about. What differs from that job is no discrepancy
// if the record could be about others. That's so of one with no dates that several jobs have.
import ./cases { Tolerances }
import ./dates { Period }
import ./entries { Received, Stated }
import ./indexing { positions }
import ./pairing

// `paired` has the positions of each job's replies, and `matched` those of the records that match
// it.
pub data Pairs { jobs: [Stated], replies: [Received], paired: [List<Size>], matched: [List<Size>] }

type Edge = start | end

// Says why the job's differences can't be relied on, if each of its records may be about something
// else.
pub fn Pairs.excuse(self, job: Size, tolerances: Tolerances) -> Text? {
  proved require job < @jobs.size and @paired.size == @jobs.size
  proved require every at in @paired[job] { at < @replies.size }
  claim if @paired[job].any(at => is_exact(@replies[at], @jobs[job])) { result is none }

  // Beside a record with a date, one with none can't show that this is the right job.
  dated = @paired[job].filter(at => @replies[at].is_dated_record())
  records = if dated.is_empty() {
    @paired[job].filter(at => @replies[at].is_record())
  } else {
    dated
  }

  if records.is_empty() or not records.all(at => @is_in_doubt(at, job, tolerances)) { return none }
  if records.any(at => not @replies[at].has_both_dates()) {
    "the record leaves a date out, and may not be about this job"
  } else {
    "a date is only a year, so the record may not be about this job"
  }
}

// A record may be shared with the next job just because someone hasn't answered for the rest of
// that one. Says so if the job would have no reply at all without such requests.
pub fn Pairs.silence_excuse(self, job: Size, harmless_months: Size) -> Text? {
  proved require job < @jobs.size and @paired.size == @jobs.size
  proved require every at in @paired[job] { at < @replies.size }
  claim if @paired[job].all(at => @replies[at].is_record()) { result is none }

  replies = @paired[job].map(at => @replies[at])
  request = try replies.first_where(one => one.reply.outcome.is_silence)
  answers = replies.filter(one => not one.reply.outcome.is_silence)
  if not pairing.are_all_elsewhere(answers, job, @jobs, harmless_months) { return none }
  "{request.reply.employer} hasn't answered, so the record may not be about this job"
}

// Whether this is a record, and neither it nor the job has a blank date or a year.
pub spec fn is_exact(one: Received, stated: Stated) -> Bool {
  one.is_record()
    and one.has_dates()
    and not one.has_one_date()
    and not one.period.has_year()
    and not stated.period.has_year()
}

fn Pairs.is_in_doubt(self, at: Size, job: Size, tolerances: Tolerances) -> Bool {
  claim if is_exact(@replies[at], @jobs[job]) { not result }

  record = @replies[at]
  may_miss = record.may_miss(@jobs[job])
  if not record.has_dates() and @paired.count(indexes => indexes.has(at)) > 1 { return true }
  if not may_miss and not record.has_one_date() { return false }
  @may_be_unstated(record, job)
    or (may_miss and @may_be_a_role_in_another(at, job, tolerances.harmless_months))
    or @may_fit(at, tolerances)
}

// Pairing only forces a record of other years on a job if it's from the legal employer.
fn Pairs.may_be_unstated(self, record: Received, job: Size) -> Bool {
  @is_awaited(job, record)
    and @paired[job].count(at => @replies[at].is_record()) == 1
    and not @jobs.any(stated => record.is_about(stated) and record.sender.matches(stated.payer))
    and @replies.count(one => one.is_record_from(record.sender) and one.is_about(@jobs[job])) == 1
}

// Whether the record lies inside another job, whose other months some other reply may be about.
fn Pairs.may_be_a_role_in_another(self, at: Size, job: Size, harmless_months: Size) -> Bool {
  (record, all) = (@replies[at], positions(@replies.size))
  for other, stated in @jobs {
    if other == job or not record.lies_inside(stated) { continue }
    if pairing.denies_promotion(record, @jobs[job], stated, all, @jobs, @replies, harmless_months) {
      continue
    }

    for index, received in @replies {
      if index != at and received.may_describe(stated) { return true }
    }
  }

  false
}

// Whether the job surely has some other record from this one's sender.
fn Pairs.has_another(self, job: Size, at: Size) -> Bool {
  @paired[job].any(index => {
    other = @replies[index]
    index != at and other.is_record_from(@replies[at].sender) and not other.may_miss(@jobs[job])
  })
}

// Whether the job's legal employer is someone else, who hasn't answered and so could account for
// any months or title that the record lacks.
fn Pairs.is_awaited(self, job: Size, record: Received) -> Bool {
  payer = @jobs[job].payer
  not record.sender.matches(payer) and not @paired[job].any(at => {
    not @replies[at].reply.outcome.is_silence and @replies[at].sender.matches(payer)
  })
}

// Whether the record could be of a run of jobs that has its dates at the ends, and its title last.
fn Pairs.may_fit(self, at: Size, tolerances: Tolerances) -> Bool {
  record = @replies[at]
  titled = @prospects(
    at,
    job => record.title is none or record.has_title_of(@jobs[job]) or @is_awaited(job, record),
  )
  if titled.is_empty() { return false }
  firsts = @prospects(at, job => @fits_date(record, :start, job, tolerances))
  earliest = firsts.map(period => period.start.first).min() else return false
  lasts = @prospects(at, job => @fits_date(record, :end, job, tolerances))
  titled.any(period => {
    earliest <= period.start.last and lasts.any(last => last.end.overlap(period.end) > 0)
  })
}

// The periods of the jobs that the record could be of, among those that `fits` picks.
fn Pairs.prospects(self, at: Size, fits: fn(Size) -> Bool) -> List<Period> {
  var periods = List<Period>()
  for job, stated in @jobs {
    if fits(job) and @replies[at].is_about(stated) and not @has_another(job, at) {
      periods.push(stated.period)
    }
  }

  periods
}

fn Pairs.fits_date(self, record: Received, edge: Edge, job: Size, tolerances: Tolerances) -> Bool {
  period = @jobs[job].period
  (given, stated) = if edge == :start {
    (record.period.start, period.start)
  } else {
    (record.period.end, period.end)
  }

  given.distance(stated) <= tolerances.harmless_months
    or (given.overlap(period.possible()) > 0 and @is_awaited(job, record))
}
