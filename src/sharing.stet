// A candidate may list each promotion as a job where the employer keeps one record. That record
// then only has the first job's start, and the last job's end and title.
import ./dates { Period }
import ./entries { Received, Stated }
import ./indexing { positions }
import ./pairs { Pairs }
import ./rules

// The parts of a job that its records don't speak of, because they give another job's.
pub data Shared {
  start: Basis,
  end: Basis,
  title: WhoseTitle,
  // Whether it shares a record with a job that may have been held at the same time.
  has_overlap: Bool,
}

// The best kind of record that shows something. One with a blank date may not reach the job at all,
// so it counts for less.
pub type Basis = nothing | blank_date | both_dates

// Whose title a job's records give. It's `mixed` if a shared record's is another job's, but one
// that's plainly this job's gives the title that it ended with, or may do.
pub type WhoseTitle = own | mixed | anothers(OtherTitle)

pub data OtherTitle {
  // What shows that the title is another job's.
  basis: Basis,
  // What the job shares with one that follows it.
  promotion: Basis,
  // The titles on its own records, if the employer lists a job that follows it apart from those.
  listed_apart: List<Text>,
}

// One of a job's records, the time that it's taken to be about, and the other jobs that have it.
data Link { index: Size, given: Period, others: List<Size> }

pub fn shared_parts(job: Size, pairs: Pairs, harmless_months: Size) -> Shared {
  proved require pairs.has_job(job)
  claim is_of(result, job, pairs, harmless_months)

  links = links_of(job, pairs)
  ours = pairs.jobs[job].period
  Shared {
    start: basis_of(links, pairs, link => link.has_earlier_start(ours, pairs)),
    end: basis_of(links, pairs, link => link.has_later_end(ours, pairs)),
    title: whose_title(links, job, pairs, harmless_months),
    has_overlap: links.any(link => link.has_overlap(ours, pairs)),
  }
}

fn links_of(job: Size, pairs: Pairs) -> List<Link> {
  proved require pairs.has_job(job)
  claim are_links_of(result, job, pairs)

  pairs.records_of(job).map(index => Link {
    index,
    given: pairs.presumed_period(index),
    others: positions(pairs.jobs.size)
      .filter(other => other != job and pairs.paired[other].has(index)),
  })
}

fn basis_of(links: [Link], pairs: Pairs, shows: fn(Link) -> Bool) -> Basis {
  if links.any(link => link.has_both_dates(pairs) and shows(link)) { return :both_dates }
  if links.any(link => not link.has_both_dates(pairs) and shows(link)) { return :blank_date }
  :nothing
}

fn Link.has_both_dates(self, pairs: Pairs) -> Bool { pairs.replies[@index].has_both_dates() }

// A start that falls before the record's still has to be compared with it.
fn Link.has_earlier_start(self, ours: Period, pairs: Pairs) -> Bool {
  pairs.replies[@index].reply.start is not none
    and @given.start.first <= ours.start.last
    and @others.any(other => pairs.jobs[other].period.start.first < ours.start.first)
}

fn Link.has_later_end(self, ours: Period, pairs: Pairs) -> Bool {
  pairs.replies[@index].reply.end is not none
    and @given.end.last >= ours.end.first
    and @others.any(other => pairs.jobs[other].period.end.last > ours.end.last)
}

fn Link.has_promotion(self, ours: Period, pairs: Pairs) -> Bool {
  @others.any(other => pairs.jobs[other].period.follows(ours))
}

fn Link.has_overlap(self, ours: Period, pairs: Pairs) -> Bool {
  @others.any(other => ours.possible().overlap(pairs.jobs[other].period.possible()) > 1)
}

fn whose_title(links: [Link], job: Size, pairs: Pairs, harmless_months: Size) -> WhoseTitle {
  proved require pairs.has_job(job) and are_links_of(links, job, pairs)
  claim is_title_of(result, job, pairs, harmless_months)

  stated = pairs.jobs[job]
  basis = basis_of(links, pairs, link => link.has_anothers_title(stated, pairs))
  if basis == :nothing { return :own }
  if links.any(link => link.has_own_title(stated, pairs, harmless_months)) { return :mixed }

  promotion = basis_of(links, pairs, link => link.has_promotion(stated.period, pairs))
  listed_apart: List<Text> = if promotion == :nothing {
    []
  } else {
    titles_listed_apart(job, pairs, harmless_months)
  }

  :anothers(OtherTitle { basis, promotion, listed_apart })
}

fn Link.has_anothers_title(self, stated: Stated, pairs: Pairs) -> Bool {
  @others.any(other => is_title_for(pairs.jobs[other], pairs.replies[@index], @given, stated))
}

// Whether the record is plainly this job's, and gives the title that it ended with, or may do.
fn Link.has_own_title(self, stated: Stated, pairs: Pairs, harmless_months: Size) -> Bool {
  record = pairs.replies[@index]

  // A record with no dates may be of the last role, if it's no other job's.
  if not record.has_dates() {
    return @others.is_empty() and record.title is not none and not record.has_title_of(stated)
  }

  has_last_title(record, stated, harmless_months)
    and (not @others.any(other => record.may_describe(pairs.jobs[other]))
      or is_plainly_for(stated.period, @given, @has_anothers_title(stated, pairs)))
}

// Whether the title on a record that both jobs have is meant for `other`. A record gives the last
// title, so one from an earlier job doesn't confirm a promotion.
fn is_title_for(other: Stated, record: Received, given: Period, stated: Stated) -> Bool {
  ours = stated.period
  theirs = other.period
  may_end_last = theirs.end.last >= ours.end.first
  is_nearer_the_end = given.end.distance(theirs.end) < given.end.distance(ours.end)
  runs_on_into_other =
    ours.start.last < theirs.start.first and ours.end.last < min(given.end.first, theirs.end.last)
  may_end_last and (is_nearer_the_end or runs_on_into_other or record.has_title_of(other))
}

// Whether a record that describes another job too is plainly this one's. If its title suits the
// other, it has to lie within this one, and end in the same month.
fn is_plainly_for(ours: Period, given: Period, is_anothers: Bool) -> Bool {
  if given.has_year() or ours.has_year() { return false }
  not is_anothers or (given.start.first >= ours.start.first and given.end.distance(ours.end) == 0)
}

// Whether this is a record that ends with the job, and gives a title.
fn has_last_title(one: Received, stated: Stated, harmless_months: Size) -> Bool {
  one.is_record()
    and one.title is not none
    and one.reply.end is not none
    and one.period.ends_with(stated.period, harmless_months)
}

// A year can put one job's record inside the next. That's no promotion within one record if each
// job has a titled record with its dates, one after the other. Returns the earlier titles.
fn titles_listed_apart(job: Size, pairs: Pairs, harmless_months: Size) -> List<Text> {
  Pairs { jobs, replies, paired, .. } = pairs
  stated = jobs[job]
  records = pairs.records_of(job)
  others = positions(jobs.size)
    .filter(other => other != job and records.any(index => paired[other].has(index)))
  listed = records.filter(index => {
    record = replies[index]
    if not lists_job(record, stated, harmless_months) { return false }
    nexts = others.filter(next => {
      jobs[next].period.follows(stated.period)
        and paired[next].any(
          at => at != index
            and lists_job(replies[at], jobs[next], harmless_months)
            and replies[at].period.follows(record.period)
        )
    })

    // Where three jobs end in one year, the title may show that the record is the third one's.
    not nexts.is_empty() and not others.any(third => {
      paired[third].has(index)
        and not jobs[third].is_held_with(stated)
        and record.has_title_of(jobs[third])
        and nexts.any(next => next != third)
    })
  })

  listed.filter_map(index => replies[index].reply.given_title().map(title => "{title}"))
}

// Whether this is a record that gives a title, and the job's two dates.
fn lists_job(one: Received, stated: Stated, harmless_months: Size) -> Bool {
  one.is_record()
    and one.title is not none
    and one.has_both_dates()
    and one.period.starts_with(stated.period, harmless_months)
    and one.period.ends_with(stated.period, harmless_months)
}

// Whether each part is only said to be shared if one of the job's records shows that.
pub spec fn is_of(shared: Shared, job: Size, pairs: Pairs, harmless_months: Size) -> Bool {
  indexes = pairs.paired[job]
  (if shared.start != :nothing or shared.end != :nothing { shares_a_record(job, pairs) })
    and (if shared.start == :both_dates {
      indexes.any(at => starts_in_earlier_job(at, job, pairs))
    })
    and (if shared.end == :both_dates { indexes.any(at => ends_in_later_job(at, job, pairs)) })
    and is_title_of(shared.title, job, pairs, harmless_months)
}

spec fn is_title_of(title: WhoseTitle, job: Size, pairs: Pairs, harmless_months: Size) -> Bool {
  Pairs { jobs, replies, paired, .. } = pairs
  match title {
    :own => true
    :mixed => shares_a_record(job, pairs)
    :anothers(other) => shares_a_record(job, pairs)
      and (if other.basis == :both_dates {
        paired[job].any(
          at => rules.gives_both_dates(replies[at].reply) and rules.is_shared(at, job, paired)
        )
      })
      and (if other.promotion != :nothing {
        paired[job].any(at => replies[at].is_record() and is_followed(at, job, pairs))
      })
      and (if other.promotion == :both_dates {
        paired[job].any(
          at => rules.gives_both_dates(replies[at].reply) and is_followed(at, job, pairs)
        )
      })
      and every at in paired[job] {
        if has_last_title(replies[at], jobs[job], harmless_months) {
          rules.is_shared(at, job, paired)
        }
      }
  }
}

spec fn shares_a_record(job: Size, pairs: Pairs) -> Bool {
  pairs.paired[job].any(
    at => pairs.replies[at].is_record() and rules.is_shared(at, job, pairs.paired)
  )
}

spec fn are_links_of(links: [Link], job: Size, pairs: Pairs) -> Bool {
  links.all(link => link.is_of(job, pairs)) and every at in pairs.paired[job] {
    if pairs.replies[at].is_record() { links.any(link => link.index == at) }
  }
}

spec fn Link.is_of(self, job: Size, pairs: Pairs) -> Bool {
  if not pairs.paired[job].has(@index) { return false }
  record = pairs.replies[@index]
  record.is_record()
    and (if record.reply.start is not none { @given.start == record.period.start })
    and (if record.reply.end is not none { @given.end == record.period.end })
    and @others.all(other => other != job and rules.is_paired(@index, other, pairs.paired))
}

spec fn starts_in_earlier_job(index: Size, job: Size, pairs: Pairs) -> Bool {
  record = pairs.replies[index]
  ours = pairs.jobs[job].period.start
  rules.gives_both_dates(record.reply)
    and record.period.start.first <= ours.last
    and any other, indexes in pairs.paired {
      indexes.has(index) and pairs.jobs[other].period.start.first < ours.first
    }
}

spec fn ends_in_later_job(index: Size, job: Size, pairs: Pairs) -> Bool {
  record = pairs.replies[index]
  ours = pairs.jobs[job].period.end
  rules.gives_both_dates(record.reply)
    and record.period.end.last >= ours.first
    and any other, indexes in pairs.paired {
      indexes.has(index) and pairs.jobs[other].period.end.last > ours.last
    }
}

pub spec fn is_followed(index: Size, job: Size, pairs: Pairs) -> Bool {
  any other, indexes in pairs.paired {
    other != job and indexes.has(index) and pairs.jobs[other].period.follows(pairs.jobs[job].period)
  }
}
