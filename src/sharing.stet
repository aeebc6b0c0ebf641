// A candidate may list each promotion as a job where the employer keeps one record. That record
// then only has the first job's start, and the last job's end and title.
import ./dates { Period }
import ./entries { Received, Stated }
import ./indexing { positions }
import ./pairing
import ./rules

// The parts of a job that its records don't speak of, because they give another job's.
pub data Shared {
  start: Bool = false,
  end: Bool = false,
  title: Bool = false,
  // Whether it shares a record with a job that follows it.
  promotion: Bool = false,
  // The same four, counting only the records that have both dates.
  dated_start: Bool = false,
  dated_end: Bool = false,
  dated_title: Bool = false,
  dated_promotion: Bool = false,
  // Whether a record that's plainly this job's gives the title that it ended with, or may do.
  has_own_title: Bool = false,
  // The titles on its own records, if the employer lists a job that follows it apart from those.
  listed_titles: List<Text> = [],
  // Whether it shares a record with a job that may have been held at the same time.
  months: Bool = false,
}

// Takes note that `record`, which is about the time `given`, is paired with both `stated` and
// `other`. A date that falls outside the record still has to be compared with it.
pub fn Shared.add(edit self, record: Received, given: Period, stated: Stated, other: Stated) {
  ours = stated.period
  theirs = other.period
  had_started = record.reply.start is not none and given.start.first <= ours.start.last
  if had_started and theirs.start.first < ours.start.first {
    @start = true
    if record.has_both_dates() { @dated_start = true }
  }

  had_not_ended = record.reply.end is not none and given.end.last >= ours.end.first
  if had_not_ended and theirs.end.last > ours.end.last {
    @end = true
    if record.has_both_dates() { @dated_end = true }
  }

  if theirs.follows(ours) {
    @promotion = true
    if record.has_both_dates() { @dated_promotion = true }
  }

  if ours.possible().overlap(theirs.possible()) > 1 { @months = true }
}

// Whether the title on a record that both jobs have is meant for `other`. A record gives the last
// title, so one from an earlier job doesn't confirm a promotion.
fn is_title_for(other: Stated, record: Received, given: Period, stated: Stated) -> Bool {
  ours = stated.period
  theirs = other.period
  may_end_last = theirs.end.last >= ours.end.first
  is_nearer_the_end = given.end.distance(theirs.end) < given.end.distance(ours.end)
  runs_on_into_other =
    ours.start.last < theirs.start.first and ours.end.last < min(given.end.first, theirs.end.last)
  may_end_last and (is_nearer_the_end or runs_on_into_other or record.has_title_of(other))
}

pub fn shared_parts(
  job: Size,
  jobs: [Stated],
  replies: [Received],
  paired: [List<Size>],
  harmless_months: Size,
) -> Shared {
  proved require job < jobs.size and paired.size == jobs.size
  proved require every index in paired[job] { index < replies.size }
  claim if result.dated_start {
    paired[job].any(index => starts_in_earlier_job(index, job, jobs, replies, paired))
  }

  claim if result.dated_end {
    paired[job].any(index => ends_in_later_job(index, job, jobs, replies, paired))
  }

  claim if result.start or result.end or result.title {
    paired[job].any(index => replies[index].is_record() and rules.is_shared(index, job, paired))
  }

  claim if result.dated_title {
    paired[job].any(
      index => rules.gives_both_dates(replies[index].reply) and rules.is_shared(index, job, paired)
    )
  }

  claim if result.promotion {
    paired[job].any(index => replies[index].is_record() and is_followed(index, job, jobs, paired))
  }

  claim if result.dated_promotion {
    paired[job].any(
      index => rules.gives_both_dates(replies[index].reply)
        and is_followed(index, job, jobs, paired)
    )
  }

  claim result.has_own_title or not paired[job].any(index => {
    has_last_title(replies[index], jobs[job], harmless_months)
      and not rules.is_shared(index, job, paired)
  })

  stated = jobs[job]
  var shared = Shared {}
  for index in paired[job] {
    record = replies[index]
    if not record.is_record() { continue }
    given = pairing.presumed_period(record, jobs)
    others = List
      .filled_by(jobs.size, other => other)
      .filter(other => other != job and paired[other].has(index))
    for other in others { shared.add(record, given, stated, jobs[other]) }

    is_anothers = others.any(other => is_title_for(jobs[other], record, given, stated))
    if is_anothers {
      shared.title = true
      if record.has_both_dates() { shared.dated_title = true }
    }

    describes_another = others.any(other => record.may_describe(jobs[other]))
    is_own = not describes_another or is_plainly_for(stated.period, given, is_anothers)
    if is_own and has_last_title(record, stated, harmless_months) { shared.has_own_title = true }

    // A record with no dates may be of the last role, if it's no other job's.
    is_contrary = record.title is not none and not record.has_title_of(stated)
    if is_contrary and not record.has_dates() and others.is_empty() { shared.has_own_title = true }
  }

  if shared.promotion {
    shared.listed_titles = titles_listed_apart(job, jobs, replies, paired, harmless_months)
  }

  shared
}

// A year can put one job's record inside the next. That's no promotion within one record if each
// job has a titled record with its dates, one after the other. Returns the earlier titles.
fn titles_listed_apart(
  job: Size,
  jobs: [Stated],
  replies: [Received],
  paired: [List<Size>],
  harmless_months: Size,
) -> List<Text> {
  stated = jobs[job]
  records = paired[job].filter(index => replies[index].is_record())
  others = positions(jobs.size)
    .filter(other => other != job and records.any(index => paired[other].has(index)))
  listed = records.filter(index => {
    record = replies[index]
    if not lists_job(record, stated, harmless_months) { return false }
    nexts = others.filter(next => {
      jobs[next].period.follows(stated.period)
        and paired[next].any(
          at => at != index
            and lists_job(replies[at], jobs[next], harmless_months)
            and replies[at].period.follows(record.period)
        )
    })

    // Where three jobs end in one year, the title may show that the record is the third one's.
    not nexts.is_empty() and not others.any(third => {
      paired[third].has(index)
        and not jobs[third].is_held_with(stated)
        and record.has_title_of(jobs[third])
        and nexts.any(next => next != third)
    })
  })

  listed.filter_map(index => replies[index].reply.given_title().map(title => "{title}"))
}

// Whether this is a record that gives a title, and the job's two dates.
fn lists_job(one: Received, stated: Stated, harmless_months: Size) -> Bool {
  one.is_record()
    and one.title is not none
    and one.has_both_dates()
    and one.period.starts_with(stated.period, harmless_months)
    and one.period.ends_with(stated.period, harmless_months)
}

// Whether a record that describes another job too is plainly this one's. If its title suits the
// other, it has to lie within this one, and end in the same month.
fn is_plainly_for(ours: Period, given: Period, is_anothers: Bool) -> Bool {
  if given.has_year() or ours.has_year() { return false }
  not is_anothers or (given.start.first >= ours.start.first and given.end.distance(ours.end) == 0)
}

// Whether this is a record that ends with the job, and gives a title.
fn has_last_title(one: Received, stated: Stated, harmless_months: Size) -> Bool {
  one.is_record()
    and one.title is not none
    and one.reply.end is not none
    and one.period.ends_with(stated.period, harmless_months)
}

pub spec fn starts_in_earlier_job(
  index: Size,
  job: Size,
  jobs: [Stated],
  replies: [Received],
  paired: [List<Size>],
) -> Bool {
  record = replies[index]
  ours = jobs[job].period.start
  rules.gives_both_dates(record.reply)
    and record.period.start.first <= ours.last
    and any other, indexes in paired {
      indexes.has(index) and jobs[other].period.start.first < ours.first
    }
}

pub spec fn ends_in_later_job(
  index: Size,
  job: Size,
  jobs: [Stated],
  replies: [Received],
  paired: [List<Size>],
) -> Bool {
  record = replies[index]
  ours = jobs[job].period.end
  rules.gives_both_dates(record.reply)
    and record.period.end.last >= ours.first
    and any other, indexes in paired {
      indexes.has(index) and jobs[other].period.end.last > ours.last
    }
}

pub spec fn is_followed(index: Size, job: Size, jobs: [Stated], paired: [List<Size>]) -> Bool {
  any other, indexes in paired {
    other != job and indexes.has(index) and jobs[other].period.follows(jobs[job].period)
  }
}
