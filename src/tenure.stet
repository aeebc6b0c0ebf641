// Works out whether a job's title was held for as long as the client asks.
//
// Years are read as favorably as they allow. So the title has every month that it may cover, and
// other titles have just those that they surely do.
import ./cases { Case, Tolerances }
import ./dates { Cover, Months }
import ./doubts { Pairs }
import ./entries { Received }

// A title that was held too briefly, and for how many of the job's months.
pub data Shortfall { months: Size }

// Returns none unless a record has the job's title, and it was held too briefly.
pub fn shortfall(job: Size, pairs: Pairs, case: Case) -> Shortfall? {
  stated = pairs.jobs[job]
  records = pairs.paired[job].map(index => pairs.replies[index]).filter(one => one.is_record())
  titled = records.filter(one => one.has_title_of(stated))
  if case.tolerances.title_months == 0 or titled.is_empty() { return none }

  others = pairs.paired[job].filter(index => is_under_another_title(index, job, pairs))
  time = Time {
    job: stated.job.cover(case.stated_on),
    under_others: others.map(index => pairs.replies[index].reply.cover(case.stated_on).sure),
  }

  held = possible_months(titled, case)
  if not time.is_too_brief(held, case.tolerances) { return none }
  Shortfall { months: time.job.possible.count_in(held) }
}

// A record that runs on into the next job may give only the last title.
fn is_under_another_title(index: Size, job: Size, pairs: Pairs) -> Bool {
  (record, stated) = (pairs.replies[index], pairs.jobs[job])
  if not record.is_record() or record.title is none or record.has_title_of(stated) { return false }
  for other, next in pairs.jobs {
    if other != job and next.period.follows(stated.period) and pairs.paired[other].has(index) {
      return false
    }
  }

  true
}

fn possible_months(records: [Received], case: Case) -> List<Months> {
  records.map(one => one.reply.cover(case.stated_on).possible)
}

// A job's months, and those that its records put under other titles.
data Time { job: Cover, under_others: List<Months> }

// Whether the title is a difference if it was held in just these months.
fn Time.is_too_brief(self, held: [Months], tolerances: Tolerances) -> Bool {
  remaining = @job.sure.count_in(held + @under_others) - @job.sure.count_in(held)
  @job.possible.count_in(held) < tolerances.title_months and remaining > tolerances.harmless_months
}
