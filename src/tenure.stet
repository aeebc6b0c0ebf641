// Works out whether a job's title was held for as long as the client asks.
//
// Years are read as favorably as they allow. So the title has every month that it may cover, and
// other titles have just those that they surely do.
import ./cases { Case, Reply, Tolerances }
import ./dates { Cover, Months }
import ./entries { Received, Stated }
import ./pairs { Pairs }
import ./rules
import ./sharing { Shared }
import ./silence { Pending }

// A title that was held too briefly, and for how many of the job's months. It has an excuse if a
// missing answer could clear it, or if only a blank could make it too brief.
pub data Shortfall { months: Size, excuse: Text? }

// Which records count toward a title: those that have it and both dates, all that have it, or
// those that give no title as well.
pub type Counting = both_dates | any_dates | or_no_title

// Returns none unless a record has the job's title, and it was held too briefly or may have been.
pub fn shortfall(job: Size, pairs: Pairs, shared: Shared, case: Case) -> Shortfall? {
  proved require is_of(job, pairs, case)
  claim is_as_ruled(result, job, pairs, case)

  if case.tolerances.title_months == 0 { return none }
  held = months_held(:any_dates, job, pairs, case)
  if held.is_empty() { return none }

  // A blank date confirms nothing, so only the records with both can clear the title.
  time = Time {
    job: case.jobs[job].cover(case.stated_on),
    others: months_under_others(job, pairs, case),
  }

  months = time.job.possible.count_in(held)
  dated = months_held(:both_dates, job, pairs, case)
  if not time.is_too_brief(dated, case.tolerances) {
    worst = Time { ..time, others: months_open_to_others(job, pairs, case) }
    if not worst.is_too_brief(dated, case.tolerances) { return none }
    lacks_title = pairs.paired[job].any(index => {
      pairs.replies[index].is_record() and pairs.replies[index].title is none
    })

    blank = if lacks_title { "the title" } else { "a date" }
    return Shortfall { months, excuse: "another record leaves {blank} out" }
  }

  with_blanks = months_held(:or_no_title, job, pairs, case)
  excuse: Text? = if not time.is_too_brief(held, case.tolerances) {
    "its record leaves a date out"
  } else if not time.is_too_brief(with_blanks, case.tolerances) {
    "another record leaves the title out"
  } else {
    answered = pairs.records_of(job).map(index => case.replies[index].cover(case.stated_on).sure)
    waiting = awaited(job, pairs, shared, case.tolerances.harmless_months)
    time.clearing_answer(with_blanks, answered, waiting, case.tolerances)
  }

  Shortfall { months, excuse }
}

fn months_held(counting: Counting, job: Size, pairs: Pairs, case: Case) -> List<Months> {
  proved require is_of(job, pairs, case)
  claim result == rules.months_held(counting, job, case.jobs[job], case, pairs.paired)
  claim if counting == :any_dates { result.is_empty() != has_title(job, pairs, case) }
  claim if has_nothing_missing(job, pairs) { result == months_with_title(job, pairs, case) }

  proof titles_are_as_written(job, pairs, case)
  prove rules.positions_for(job, case, pairs.paired) == pairs.paired[job]
  prove every index in pairs.paired[job] {
    counts(pairs.replies[index], counting, pairs.jobs[job])
      == rules.counts(case.replies[index], counting, case.jobs[job], case)
  }

  prove if has_nothing_missing(job, pairs) {
    every index in pairs.paired[job] {
      counts(pairs.replies[index], counting, pairs.jobs[job])
        == pairs.replies[index].has_title_of(pairs.jobs[job])
    }
  }

  pairs.paired[job]
    .filter(index => counts(pairs.replies[index], counting, pairs.jobs[job]))
    .map(index => case.replies[index].cover(case.stated_on).possible)
}

fn counts(one: Received, counting: Counting, stated: Stated) -> Bool {
  one.is_record() and match counting {
    :both_dates => one.has_title_of(stated) and one.has_both_dates()
    :any_dates => one.has_title_of(stated)
    :or_no_title => one.has_title_of(stated) or one.title is none
  }
}

fn months_under_others(job: Size, pairs: Pairs, case: Case) -> List<Months> {
  proved require is_of(job, pairs, case)
  claim result == rules.months_under_others(job, case.jobs[job], case, pairs.paired)

  prove rules.positions_for(job, case, pairs.paired) == pairs.paired[job]
  pairs.paired[job]
    .filter(index => is_under_other_title(index, job, pairs, case))
    .map(index => case.replies[index].cover(case.stated_on).sure)
}

// A record that's shared with a job that follows isn't, since it may give only the last title.
fn is_under_other_title(index: Size, job: Size, pairs: Pairs, case: Case) -> Bool {
  proved require is_of(job, pairs, case) and index < pairs.replies.size
  claim result == rules.is_under_other_title(index, job, case.jobs[job], case, pairs.paired)

  one = pairs.replies[index]
  proof entries.has_title_as_written(one, pairs.jobs[job], case)
  one.is_record()
    and not counts(one, :or_no_title, pairs.jobs[job])
    and not is_followed(index, job, pairs)
}

// The months that could be under other titles once the blanks were filled in.
fn months_open_to_others(job: Size, pairs: Pairs, case: Case) -> List<Months> {
  proved require is_of(job, pairs, case)
  claim result == rules.months_open_to_others(job, case.jobs[job], case, pairs.paired)

  proof titles_are_as_written(job, pairs, case)
  prove rules.positions_for(job, case, pairs.paired) == pairs.paired[job]
  pairs.paired[job]
    .filter(index => {
      one = pairs.replies[index]
      one.is_record()
        and not one.has_title_of(pairs.jobs[job])
        and not stays_followed(index, job, pairs, case)
    })
    .map(index => widest_cover(case.replies[index], case))
}

fn widest_cover(reply: Reply, case: Case) -> Months {
  claim result == rules.widest_cover(reply, case)

  Cover { possible, sure } = reply.cover(case.stated_on)
  if reply.start is not none and reply.end is not none { sure } else { possible }
}

// Whether a record is shared with a job that follows, and no blank date may be the reason. Once
// that job's records all had their dates, it might do without one that isn't plainly its own.
fn stays_followed(index: Size, job: Size, pairs: Pairs, case: Case) -> Bool {
  proved require is_of(job, pairs, case) and index < pairs.replies.size
  claim result == rules.stays_followed(index, job, case.jobs[job], case, pairs.paired)

  record = pairs.replies[index]
  if not record.is_record() or not record.has_both_dates() { return false }
  for other, next in pairs.jobs {
    if other == job or not pairs.paired[other].has(index) { continue }
    if not next.period.follows(pairs.jobs[job].period) { continue }
    proof entries.has_title_as_written(record, next, case)
    is_its_own = record.has_title_of(next) and record.period.coincides_with(next.period)
    if is_its_own or not has_blank_date(pairs.paired[other], case) { return true }
  }

  false
}

fn has_blank_date(indexes: [Size], case: Case) -> Bool {
  claim result == rules.has_blank_date(indexes, case)

  indexes.any(index => {
    case.replies.get(index) is some(reply)
      and reply.outcome == :confirmed
      and (reply.start is none or reply.end is none)
  })
}

fn is_followed(index: Size, job: Size, pairs: Pairs) -> Bool {
  proved require job < pairs.jobs.size and pairs.paired.size == pairs.jobs.size
  claim result == sharing.is_followed(index, job, pairs)

  for other, next in pairs.jobs {
    if other != job
        and pairs.paired[other].has(index)
        and next.period.follows(pairs.jobs[job].period) {
      return true
    }
  }

  false
}

// A record with no dates is like an open request if it may have the title. That's so even if it
// went to another job, since a blank or a year can hide the months that this one lacks.
fn awaited(job: Size, pairs: Pairs, shared: Shared, harmless_months: Size) -> List<Pending> {
  proved require pairs.has_job(job)
  claim if is_all_answered(job, pairs) { result.is_empty() }

  stated = pairs.jobs[job]
  own = pairs.replies_of(job).filter(one => not is_undated(one))
  is_placement_denied = own.any(one => one.denies_placement(stated))
  undated = pairs.replies.filter(one => {
    is_undated(one)
      and one.is_about(stated)
      and counts(one, :or_no_title, stated)
      and not (is_placement_denied and one.is_only_on_books(stated))
  })

  prove if is_all_answered(job, pairs) { silence.all_answered(stated, own + undated) }
  silence.pending(stated, own + undated, harmless_months, shared.has_overlap)
}

fn is_undated(one: Received) -> Bool { one.is_record() and not one.has_dates() }

// A job's months, and those that its records put under other titles.
data Time { job: Cover, others: List<Months> }

// Whether the title is a difference if it was held in just these months.
fn Time.is_too_brief(self, held: [Months], tolerances: Tolerances) -> Bool {
  claim result == rules.is_brief(@job, held, @others, tolerances)

  proof dates.more_ranges_add_their_own_months(@job.sure.first, @job.sure.last + 1, held, @others)
  remaining = @job.sure.count_in(held + @others) - @job.sure.count_in(held)
  @job.possible.count_in(held) < tolerances.title_months and remaining > tolerances.harmless_months
}

// Says whose answer could clear the title, if anyone's could. `answered` has the months that the
// job's records surely cover.
fn Time.clearing_answer(
  self,
  held: [Months],
  answered: [Months],
  waiting: [Pending],
  tolerances: Tolerances,
) -> Text? {
  claim if waiting.is_empty() { result is none }

  with_requests = held + waiting.filter(one => one.is_dated).map(one => one.months)
  if not @is_too_brief(with_requests, tolerances) {
    return silence.dated_excuse(waiting, @job.possible)
  }

  // An answer that wasn't asked for by dates could be about any month that no record has.
  lacking = @job.possible.count() - @job.possible.count_in(with_requests + answered)
  if @job.possible.count_in(with_requests) + lacking < tolerances.title_months { return none }
  silence.excuse(waiting.filter(one => not one.is_dated), @job.possible)
}

pub spec fn is_of(job: Size, pairs: Pairs, case: Case) -> Bool {
  entries.are_of(case, pairs.jobs, pairs.replies) and pairs.has_job(job)
}

// Whether this is the job's shortfall, in the words of rules.stet.
pub spec fn is_as_ruled(found: Shortfall?, job: Size, pairs: Pairs, case: Case) -> Bool {
  if not is_of(job, pairs, case) { return false }
  is_measured = case.tolerances.title_months > 0 and has_title(job, pairs, case)
  is_short =
    is_measured and rules.is_too_brief(:both_dates, job, case.jobs[job], case, pairs.paired)
  may_be_short = is_measured and rules.may_be_too_brief(job, case.jobs[job], case, pairs.paired)
  brief = found else return not is_short and not may_be_short
  if not is_short { return may_be_short and brief.excuse is not none }
  if brief.excuse is none {
    rules.is_too_brief(:or_no_title, job, case.jobs[job], case, pairs.paired)
  } else {
    not has_nothing_missing(job, pairs)
  }
}

pub spec fn has_title(job: Size, pairs: Pairs, case: Case) -> Bool {
  pairs.paired[job].any(index => rules.has_title(case.replies[index], case.jobs[job], case))
}

pub spec fn is_all_answered(job: Size, pairs: Pairs) -> Bool {
  silence.all_answered(pairs.jobs[job], pairs.paired[job].map(index => pairs.replies[index]))
    and pairs.replies.all(one => one.has_dates() or not one.is_record())
}

pub spec fn has_nothing_missing(job: Size, pairs: Pairs) -> Bool {
  is_all_answered(job, pairs)
    and pairs.paired[job].all(index => pairs.replies[index].title is not none)
}

spec fn months_with_title(job: Size, pairs: Pairs, case: Case) -> [Months] {
  pairs.paired[job]
    .filter(index => pairs.replies[index].has_title_of(pairs.jobs[job]))
    .map(index => case.replies[index].cover(case.stated_on).possible)
}

pub proof fn titles_are_as_written(job: Size, pairs: Pairs, case: Case) {
  require is_of(job, pairs, case)
  claim every index in pairs.paired[job] {
    (pairs.replies[index].is_record() and pairs.replies[index].has_title_of(pairs.jobs[job]))
      == rules.has_title(case.replies[index], case.jobs[job], case)
  } by {
    entries.has_title_as_written(pairs.replies[index], pairs.jobs[job], case)
  }
}
