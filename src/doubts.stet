// Keeps a date that's vague, or was left blank, from being held against the candidate.
//
// A record with one date meets every job on its blank side, and a year meets every job in it. So a
// record may be paired with a job that it isn't about. What differs from that job is no discrepancy
// if the record could be about others.
import ./cases { Tolerances }
import ./dates { Months }
import ./entries { Received, Stated }

// `paired` has the positions of each job's replies.
pub data Pairs { jobs: [Stated], replies: [Received], paired: [List<Size>] }

// A job at the record's company. `is_awaited` if its legal employer is someone else, who hasn't
// answered and so could account for any months or title that the record lacks.
data Prospect { stated: Stated, is_awaited: Bool }

// Says why the job's differences can't be relied on, if each of its records may be about something
// else.
pub fn Pairs.excuse(self, job: Size, tolerances: Tolerances) -> Text? {
  proved require job < @jobs.size and @paired.size == @jobs.size
  proved require every at in @paired[job] { at < @replies.size }
  claim if @paired[job].any(at => is_exact(@replies[at], @jobs[job])) { result is none }

  records = @paired[job].filter(at => @replies[at].is_record())
  if records.is_empty() or not records.all(at => @is_in_doubt(at, job, tolerances)) { return none }
  if records.any(at => @replies[at].has_one_date()) {
    "the record leaves a date out, and may not be about this job"
  } else {
    "a date is only a year, so the record may not be about this job"
  }
}

// Whether this is a record, and neither it nor the job has a blank date or a year.
pub spec fn is_exact(one: Received, stated: Stated) -> Bool {
  one.is_record()
    and one.has_dates()
    and not one.has_one_date()
    and not one.period.has_year()
    and not stated.period.has_year()
}

fn Pairs.is_in_doubt(self, at: Size, job: Size, tolerances: Tolerances) -> Bool {
  claim if is_exact(@replies[at], @jobs[job]) { not result }

  record = @replies[at]
  may_miss = record.may_miss(@jobs[job])
  if not may_miss and not record.has_one_date() { return false }
  @may_be_unstated(record, job)
    or may_fit(record, @prospects(at), tolerances)
    or (may_miss and @may_be_a_role_in_another(at, job))
}

// Pairing only forces a record of other years on a job if it's from the legal employer.
fn Pairs.may_be_unstated(self, record: Received, job: Size) -> Bool {
  @is_awaited(job, record)
    and @paired[job].count(at => @replies[at].is_record()) == 1
    and not @jobs.any(stated => record.is_about(stated) and record.sender.matches(stated.payer))
    and @replies.count(one => one.is_record_from(record.sender) and one.is_about(@jobs[job])) == 1
}

// Whether the record lies inside another job, whose other months some other reply may be about.
fn Pairs.may_be_a_role_in_another(self, at: Size, job: Size) -> Bool {
  for other, stated in @jobs {
    if other == job or not @replies[at].lies_inside(stated) { continue }
    for index, received in @replies {
      if index != at and received.may_describe(stated) { return true }
    }
  }

  false
}

// The jobs that the record could be of. They leave out any for which its sender has another record.
fn Pairs.prospects(self, at: Size) -> List<Prospect> {
  record = @replies[at]
  var prospects = List<Prospect>()
  for job, stated in @jobs {
    if not record.is_about(stated) { continue }
    has_another = @paired[job].any(index => {
      other = @replies[index]
      index != at and other.is_record_from(record.sender) and not other.may_miss(stated)
    })

    if not has_another {
      prospects.push(Prospect { stated, is_awaited: @is_awaited(job, record) })
    }
  }

  prospects
}

fn Pairs.is_awaited(self, job: Size, record: Received) -> Bool {
  payer = @jobs[job].payer
  not record.sender.matches(payer) and not @paired[job].any(at => {
    not @replies[at].reply.outcome.is_silence and @replies[at].sender.matches(payer)
  })
}

// Whether the record could be of a run of jobs that has its dates at the ends, and its title last.
fn may_fit(record: Received, prospects: [Prospect], tolerances: Tolerances) -> Bool {
  starts = prospects
    .filter(one => one.fits_date(record.period.start, one.stated.period.start, tolerances))
    .map(one => one.stated.period.start.first)
  earliest = starts.min() else return false
  ends = prospects
    .filter(one => one.fits_date(record.period.end, one.stated.period.end, tolerances))
    .map(one => one.stated.period.end)
  prospects.filter(one => one.fits_title(record)).any(last => {
    period = last.stated.period
    earliest <= period.start.last and ends.any(end => end.overlap(period.end) > 0)
  })
}

fn Prospect.fits_date(self, given: Months, stated: Months, tolerances: Tolerances) -> Bool {
  given.distance(stated) <= tolerances.harmless_months
    or (@is_awaited and given.overlap(@stated.period.possible()) > 0)
}

fn Prospect.fits_title(self, record: Received) -> Bool {
  record.title is none or record.has_title_of(@stated) or @is_awaited
}
