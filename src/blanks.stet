// Keeps a date that was left blank from being held against the candidate.
//
// A record with one date meets every job on its blank side, so it may be paired with one that it
// isn't about. What differs from that job is no discrepancy if the record could be about others.
import ./cases { Tolerances }
import ./entries { Received, Stated }

// A job at the record's company. `is_awaited` if its legal employer is someone else, who hasn't
// answered and so could account for any months or title that the record lacks.
data Prospect { stated: Stated, is_awaited: Bool }

// Says why the job's differences can't be relied on, if they all come from an employer's only
// record, and the date that it leaves out could clear them.
pub fn excuse(
  job: Size,
  jobs: [Stated],
  replies: [Received],
  paired: [List<Size>],
  tolerances: Tolerances,
) -> Text? {
  [at] = paired[job].filter(index => replies[index].is_record()) else return none
  record = replies[at]
  if not record.has_one_date() { return none }
  from_sender = replies.count(one => {
    one.is_record() and one.sender.matches(record.sender) and one.is_about(jobs[job])
  })

  if from_sender > 1 { return none }

  var prospects = List<Prospect>()
  for index, stated in jobs {
    if not record.is_about(stated) { continue }
    prospects.push(Prospect {
      stated,
      is_awaited: is_awaited(stated, record, paired[index], replies),
    })
  }

  // Pairing only forces a record of other years on a job if it's from the legal employer.
  may_be_unstated = is_awaited(jobs[job], record, paired[job], replies)
    and not prospects.any(one => record.sender.matches(one.stated.payer))
  if not may_be_unstated and not may_fit(record, prospects, tolerances) { return none }
  "the record leaves a date out, and may not be about this job"
}

fn is_awaited(stated: Stated, record: Received, own: [Size], replies: [Received]) -> Bool {
  not record.sender.matches(stated.payer) and not own.any(at => {
    not replies[at].reply.outcome.is_silence and replies[at].sender.matches(stated.payer)
  })
}

// Whether the record could be of a run of jobs that has its date at one end, and its title last.
fn may_fit(record: Received, prospects: [Prospect], tolerances: Tolerances) -> Bool {
  dated = prospects.filter(one => fits_date(record, one, tolerances))
  prospects.filter(one => fits_title(record, one)).any(last => {
    dated.any(one => {
      if record.reply.end is none {
        one.stated.period.start.first <= last.stated.period.start.first
      } else {
        one.stated.period.end.overlap(last.stated.period.end) > 0
      }
    })
  })
}

fn fits_date(record: Received, job: Prospect, tolerances: Tolerances) -> Bool {
  period = job.stated.period
  record.period.distance(period) <= tolerances.harmless_months
    or (job.is_awaited and record.given_months().overlap(period.possible()) > 0)
}

fn fits_title(record: Received, job: Prospect) -> Bool {
  record.title is none or record.has_title_of(job.stated) or job.is_awaited
}
