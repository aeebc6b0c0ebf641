// Keeps a date that's vague, or was left blank, from being held against the candidate.
//
// A record with one date meets every job on its blank side, and a year meets every job in it. So a
// record may be paired with a job that it isn't about. What differs from that job is no discrepancy
// if the record could be about others. That's so of one with no dates that several jobs have.
import ./cases { Tolerances }
import ./dates { Edge, Period }
import ./entries { Received, Stated }
import ./findings { Finding }
import ./indexing { positions }
import ./pairs { Pairs }

// Leaves the job's differences unconfirmed if its records may not be about it. A difference about
// the employer stands, since that comes from "no record".
pub fn withdraw(
  take found: List<Finding>,
  pairs: Pairs,
  job: Size,
  tolerances: Tolerances,
) -> List<Finding> {
  proved require pairs.has_job(job)
  claim result.size == found.size
    and every at, was in found { result[at].is_same_or_withdrawn(was) }
  claim if pairs.paired[job].all(at => pairs.replies[at].is_record())
      and pairs.paired[job].any(at => is_exact(pairs.replies[at], pairs.jobs[job])) {
    result == found
  }

  if not found.any(finding => finding.verdict.is_discrepancy) { return found }
  doubt = vague_records(pairs, job, tolerances)
    else brought_by_request(pairs, job, tolerances.harmless_months)
  found.map(finding => if finding.field == :employer { finding } else { finding.unless(doubt) })
}

// Says why the job's differences can't be relied on, if each of its records may be about something
// else.
fn vague_records(pairs: Pairs, job: Size, tolerances: Tolerances) -> Text? {
  proved require pairs.has_job(job)
  claim if pairs.paired[job].any(at => is_exact(pairs.replies[at], pairs.jobs[job])) {
    result is none
  }

  // Beside a record with a date, one with none can't show that this is the right job.
  dated = pairs.paired[job].filter(at => pairs.replies[at].is_dated_record())
  records = if dated.is_empty() { pairs.records_of(job) } else { dated }
  if records.is_empty() or not records.all(at => is_in_doubt(pairs, at, job, tolerances)) {
    return none
  }

  if records.any(at => not pairs.replies[at].has_both_dates()) {
    "the record leaves a date out, and may not be about this job"
  } else {
    "a date is only a year, so the record may not be about this job"
  }
}

// A record may be shared with the next job just because someone hasn't answered for the rest of
// that one. Says so if the job would have no reply at all without such requests.
fn brought_by_request(pairs: Pairs, job: Size, harmless_months: Size) -> Text? {
  proved require pairs.has_job(job)
  claim if pairs.paired[job].all(at => pairs.replies[at].is_record()) { result is none }

  request = try pairs.paired[job].first_where(at => pairs.replies[at].reply.outcome.is_silence)
  answers = pairs.paired[job].filter(at => not pairs.replies[at].reply.outcome.is_silence)
  if not pairs.pairer(harmless_months).are_all_elsewhere(job, answers) { return none }
  employer = pairs.replies[request].reply.employer
  "{employer} hasn't answered, so the record may not be about this job"
}

// Whether this is a record, and neither it nor the job has a blank date or a year.
pub spec fn is_exact(one: Received, stated: Stated) -> Bool {
  one.is_record()
    and one.has_dates()
    and not one.has_one_date()
    and not one.period.has_year()
    and not stated.period.has_year()
}

fn is_in_doubt(pairs: Pairs, at: Size, job: Size, tolerances: Tolerances) -> Bool {
  claim if is_exact(pairs.replies[at], pairs.jobs[job]) { not result }

  record = pairs.replies[at]
  may_miss = record.may_miss(pairs.jobs[job])
  if not record.has_dates() and pairs.paired.count(indexes => indexes.has(at)) > 1 { return true }
  if not may_miss and not record.has_one_date() { return false }
  may_be_unstated(pairs, record, job)
    or (may_miss and may_be_a_role_in_another(pairs, at, job, tolerances.harmless_months))
    or may_fit(pairs, at, tolerances)
}

// Pairing only forces a record of other years on a job if it's from the legal employer.
fn may_be_unstated(pairs: Pairs, record: Received, job: Size) -> Bool {
  is_awaited(pairs, job, record)
    and pairs.paired[job].count(at => pairs.replies[at].is_record()) == 1
    and not pairs.jobs.any(
      stated => record.is_about(stated) and record.sender.matches(stated.payer)
    )
    and pairs.replies.count(
      one => one.is_record_from(record.sender) and one.is_about(pairs.jobs[job])
    ) == 1
}

// Whether the record lies inside another job, whose other months some other reply may be about.
fn may_be_a_role_in_another(pairs: Pairs, at: Size, job: Size, harmless_months: Size) -> Bool {
  (record, all) = (pairs.replies[at], positions(pairs.replies.size))
  pairer = pairs.pairer(harmless_months)
  for other, stated in pairs.jobs {
    if other == job or not record.lies_inside(stated) { continue }
    if pairer.denies_promotion(record, pairs.jobs[job], stated, all) { continue }
    for index, received in pairs.replies {
      if index != at and received.may_describe(stated) { return true }
    }
  }

  false
}

// Whether the job surely has some other record from this one's sender.
fn has_another(pairs: Pairs, job: Size, at: Size) -> Bool {
  pairs.paired[job].any(index => {
    other = pairs.replies[index]
    index != at
      and other.is_record_from(pairs.replies[at].sender)
      and not other.may_miss(pairs.jobs[job])
  })
}

// Whether the job's legal employer is someone else, who hasn't answered and so could account for
// any months or title that the record lacks.
fn is_awaited(pairs: Pairs, job: Size, record: Received) -> Bool {
  payer = pairs.jobs[job].payer
  not record.sender.matches(payer) and not pairs.paired[job].any(at => {
    not pairs.replies[at].reply.outcome.is_silence and pairs.replies[at].sender.matches(payer)
  })
}

// Whether the record could be of a run of jobs that has its dates at the ends, and its title last.
fn may_fit(pairs: Pairs, at: Size, tolerances: Tolerances) -> Bool {
  record = pairs.replies[at]
  titled = prospects(
    pairs,
    at,
    job => record.title is none
      or record.has_title_of(pairs.jobs[job])
      or is_awaited(pairs, job, record),
  )
  if titled.is_empty() { return false }
  firsts = prospects(pairs, at, job => fits_date(pairs, record, :start, job, tolerances))
  earliest = firsts.map(period => period.start.first).min() else return false
  lasts = prospects(pairs, at, job => fits_date(pairs, record, :end, job, tolerances))
  titled.any(period => {
    earliest <= period.start.last and lasts.any(last => last.end.overlap(period.end) > 0)
  })
}

// The periods of the jobs that the record could be of, among those that `fits` picks.
fn prospects(pairs: Pairs, at: Size, fits: fn(Size) -> Bool) -> List<Period> {
  var periods = List<Period>()
  for job, stated in pairs.jobs {
    if fits(job) and pairs.replies[at].is_about(stated) and not has_another(pairs, job, at) {
      periods.push(stated.period)
    }
  }

  periods
}

fn fits_date(
  pairs: Pairs,
  record: Received,
  edge: Edge,
  job: Size,
  tolerances: Tolerances,
) -> Bool {
  period = pairs.jobs[job].period
  given = record.period.at(edge)
  given.distance(period.at(edge)) <= tolerances.harmless_months
    or (given.overlap(period.possible()) > 0 and is_awaited(pairs, job, record))
}
