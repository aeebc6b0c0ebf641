// A case's jobs and replies, once it's known which belong together. Jobs are graded from this.
import ./dates { Period }
import ./entries { Received, Stated }
import ./pairing { Pairer }
import ./rules

pub data Pairs {
  jobs: [Stated],
  replies: [Received],
  // The positions of each job's replies, and each reply's home, from pairing.stet.
  paired: [List<Size>],
  homes: [Size?],
  // The positions of the records that match each job, from matching.stet.
  matched: [List<Size>],
}

// Whether the job and each of its replies can be looked up.
pub spec fn Pairs.has_job(self, job: Size) -> Bool {
  job < @jobs.size
    and @paired.size == @jobs.size
    and every index in @paired[job] { index < @replies.size }
}

pub fn Pairs.replies_of(self, job: Size) -> List<Received> {
  @paired[job].map(index => @replies[index])
}

// The positions of the job's records.
pub fn Pairs.records_of(self, job: Size) -> List<Size> {
  @paired[job].filter(index => @replies[index].is_record())
}

// Whether some job other than this one has the reply.
pub fn Pairs.is_shared(self, index: Size, job: Size) -> Bool {
  claim result == rules.is_shared(index, job, @paired)

  for other, indexes in @paired {
    if other != job and indexes.has(index) { return true }
  }

  false
}

// The time that a record is taken to be about when it's shared.
pub fn Pairs.presumed_period(self, index: Size) -> Period {
  spec given = @replies[index]
  claim if given.reply.start is not none { result.start == given.period.start }
  claim if given.reply.end is not none { result.end == given.period.end }

  record = @replies[index]
  if record.has_one_date() and @homes[index] is some(home) { return record.period_in(@jobs[home]) }
  record.period
}

// For asking how else the replies might have been paired.
pub fn Pairs.pairer(self, harmless_months: Size) -> Pairer {
  Pairer { jobs: @jobs, replies: @replies, homes: @homes, harmless_months }
}
