// Works out whether a job's title was held for as long as the client asks.
//
// Years are read as favorably as they allow. So the title has every month that it may cover, and
// other titles have just those that they surely do.
import ./cases { Case, Tolerances }
import ./dates { Cover, Months }
import ./doubts { Pairs }
import ./entries { Received }
import ./sharing { Shared }
import ./silence { Pending }

// A title that was held too briefly, and for how many of the job's months. It has an excuse if a
// missing answer could clear it.
pub data Shortfall { months: Size, excuse: Text? }

// Returns none unless a record has the job's title, and it was held too briefly.
pub fn shortfall(job: Size, pairs: Pairs, shared: Shared, case: Case) -> Shortfall? {
  stated = pairs.jobs[job]
  replies = pairs.paired[job].map(index => pairs.replies[index])
  records = replies.filter(one => one.is_record())
  titled = records.filter(one => one.has_title_of(stated))
  if case.tolerances.title_months == 0 or titled.is_empty() { return none }

  others = pairs.paired[job].filter(index => is_under_another_title(index, job, pairs))
  time = Time {
    job: stated.job.cover(case.stated_on),
    under_others: others.map(index => pairs.replies[index].reply.cover(case.stated_on).sure),
  }

  // A blank date confirms nothing, so only the records with both can clear the title.
  confirmed = possible_months(titled.filter(one => one.has_both_dates()), case)
  if not time.is_too_brief(confirmed, case.tolerances) { return none }

  // A record with no dates is like an open request if it may have the title. That's so even if it
  // went to another job, since a blank or a year can hide the months that this one lacks.
  undated = pairs.replies.filter(one => is_undated(one) and one.is_about(stated))
  relevant = replies.filter(one => not is_undated(one))
    + undated.filter(one => one.title is none or one.has_title_of(stated))
  waiting = silence.pending(stated, relevant, shared.months)
  held = possible_months(titled, case)
  Shortfall {
    months: time.job.possible.count_in(held),
    excuse: time.excuse(held, records, waiting, case),
  }
}

// A record that runs on into the next job may give only the last title.
fn is_under_another_title(index: Size, job: Size, pairs: Pairs) -> Bool {
  (record, stated) = (pairs.replies[index], pairs.jobs[job])
  if not record.is_record() or record.title is none or record.has_title_of(stated) { return false }
  for other, next in pairs.jobs {
    if other != job and next.period.follows(stated.period) and pairs.paired[other].has(index) {
      return false
    }
  }

  true
}

fn is_undated(one: Received) -> Bool { one.is_record() and not one.has_dates() }

fn possible_months(records: [Received], case: Case) -> List<Months> {
  records.map(one => one.reply.cover(case.stated_on).possible)
}

// A job's months, and those that its records put under other titles.
data Time { job: Cover, under_others: List<Months> }

// Whether the title is a difference if it was held in just these months.
fn Time.is_too_brief(self, held: [Months], tolerances: Tolerances) -> Bool {
  remaining = @job.sure.count_in(held + @under_others) - @job.sure.count_in(held)
  @job.possible.count_in(held) < tolerances.title_months and remaining > tolerances.harmless_months
}

// Says what's missing, if the title needn't be a difference once that's known.
fn Time.excuse(self, held: [Months], records: [Received], waiting: [Pending], case: Case) -> Text? {
  tolerances = case.tolerances
  if not @is_too_brief(held, tolerances) { return "its record leaves a date out" }

  with_blanks = held + possible_months(records.filter(one => one.title is none), case)
  if not @is_too_brief(with_blanks, tolerances) { return "another record leaves the title out" }

  with_requests = with_blanks + waiting.filter(one => one.is_dated).map(one => one.months)
  if not @is_too_brief(with_requests, tolerances) {
    return silence.dated_excuse(waiting, @job.possible)
  }

  // An answer that wasn't asked for by dates could be about any month that no record has.
  answered = records.map(one => one.reply.cover(case.stated_on).sure)
  lacking = @job.possible.count() - @job.possible.count_in(with_requests + answered)
  if @job.possible.count_in(with_requests) + lacking < tolerances.title_months { return none }
  silence.excuse(waiting.filter(one => not one.is_dated), @job.possible)
}
