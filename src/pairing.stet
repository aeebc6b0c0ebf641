// Decides which replies belong to which stated jobs.
import ./dates { Months }
import ./entries { Received, Stated }
import ./indexing { positions }
import ./rules
import ./silence

pub data Pairing {
  // The positions of each job's replies, in order.
  paired: List<List<Size>>,
  // The records that each job would have too, if its agency didn't deny the placement.
  set_aside: List<List<Size>>,
  // Each reply's home, which is the job that it describes best.
  homes: List<Size?>,
}

// What each step of pairing goes by.
pub data Pairer { jobs: [Stated], replies: [Received], homes: [Size?], harmless_months: Size }

pub fn pair(jobs: [Stated], replies: [Received], harmless_months: Size) -> Pairing {
  claim result.paired.size == jobs.size and result.set_aside.size == jobs.size
  claim every job, indexes in result.paired { are_about(indexes, replies, jobs[job]) }
  claim every job, indexes in result.paired {
    heeds_denials(indexes, result.set_aside[job], replies, jobs[job])
  }

  homes = replies.map(received => home_of(received, jobs))
  pairer = Pairer { jobs, replies, homes, harmless_months }
  offers = pairer.offers()
  paired = List.filled_by(jobs.size, job => pairer.replies_for(job, offers[job]))
  set_aside = List.filled_by(jobs.size, job => pairer.set_aside_by(job, offers[job]))
  Pairing { paired, set_aside, homes }
}

// Each job's replies, and the records that it has set aside. It's the pairing as seen from any job
// that has set none aside.
pub fn Pairing.with_set_aside(self) -> List<List<Size>> {
  proved require @set_aside.size == @paired.size
  claim result.size == @paired.size
  claim every at, indexes in @paired {
    if @set_aside[at].is_empty() {
      result == rules.seen_from(at, @paired, @set_aside) and result[at] == indexes
    }
  }

  List.filled_by(@paired.size, job => @paired[job] + @set_aside[job])
}

// The pairing by which a job is graded. Denying one placement doesn't change the agency's others,
// so they still share the records that it has set aside.
pub fn Pairing.seen_from(self, job: Size) -> List<List<Size>> {
  proved require @set_aside.size == @paired.size and job < @paired.size
  claim result.size == @paired.size and result[job] == @paired[job]
  claim result == rules.seen_from(job, @paired, @set_aside)

  List.filled_by(@paired.size, other => {
    if other == job { @paired[other] } else { @paired[other] + @set_aside[other] }
  })
}

// The replies that each job is offered at first: those that its dates bring it, and any record that
// falls back on it.
fn Pairer.offers(self) -> List<List<Size>> {
  proved require @has_homes()
  claim result.size == @jobs.size and every job, offer in result { @is_offer(offer, job) }

  all = positions(@replies.size)
  dated = List.filled_by(@jobs.size, job => @by_dates(job, all))
  fallbacks = List.filled_by(@replies.size, at => @fallback_for(at, dated))
  List.filled_by(@jobs.size, job => all.filter(at => dated[job].has(at) or fallbacks[at] == job))
}

// If the job's agency denies the placement, its records that name no client only say that the
// candidate was on its books. The job is then paired as if the case didn't have them.
fn Pairer.replies_for(self, job: Size, offer: [Size]) -> List<Size> {
  proved require @has_homes() and job < @jobs.size and @is_offer(offer, job)
  claim are_about(result, @replies, @jobs[job]) and heeds_denials(result, [], @replies, @jobs[job])
  claim if has_denial(offer, @replies, @jobs[job]) { has_denial(result, @replies, @jobs[job]) }

  all = positions(@replies.size)
  if not @is_placement_denied(job, offer) { return @completed(job, offer, all) }
  among = all.filter(at => not @replies[at].is_only_on_books(@jobs[job]))
  found = @by_dates(job, among)
  prove every at in offer { all[at] == at }
  prove every at in offer {
    if @replies[at].denies_placement(@jobs[job]) { among.has(at) and found.has(at) }
  }

  @completed(job, found, among)
}

fn Pairer.set_aside_by(self, job: Size, offer: [Size]) -> List<Size> {
  claim result.all(at => at < @replies.size and @replies[at].is_only_on_books(@jobs[job]))
  claim result.is_empty() or has_denial(offer, @replies, @jobs[job])

  if not @is_placement_denied(job, offer) { return [] }
  on_books = positions(@replies.size).filter(at => @replies[at].is_only_on_books(@jobs[job]))
  @completed(job, offer, on_books)
}

fn Pairer.is_placement_denied(self, job: Size, offer: [Size]) -> Bool {
  offer.any(at => @replies[at].denies_placement(@jobs[job]))
}

// Those of `among` that the job has found so far, or that it needs beside them.
fn Pairer.completed(self, job: Size, found: [Size], among: [Size]) -> List<Size> {
  claim every at in result {
    among.has(at)
      and (found.has(at)
        or (@replies[at].is_about(@jobs[job]) and @replies[at].reply.outcome != :no_record))
  }

  claim every at in found {
    if among.has(at) { result.has(at) }
  }

  stated = @jobs[job]
  others = found.map(at => @replies[at])
  among.filter(at => {
    found.has(at)
      or may_complete(@replies[at], stated, others)
      or (@homes[at] is some(home) and @takes_turn(@replies[at], @jobs[home], stated, others))
  })
}

// Those of `among` that go to the job by their dates.
fn Pairer.by_dates(self, job: Size, among: [Size]) -> List<Size> {
  claim every at in result {
    at < @replies.size and (@homes[at] == job or @replies[at].is_about(@jobs[job]))
  }

  claim every at in among {
    if @replies[at].reply.outcome == :no_record {
      result.has(at) == denies(@replies[at], @jobs[job], @jobs)
    }
  }

  Pairer { jobs, replies, homes, .. } = self
  stated = jobs[job]
  spanning = among.filter(at => homes[at] is some(home) and spans(replies[at], jobs[home], stated))
  own = among.filter(at => replies[at].is_record() and homes[at] == job)

  // Vague dates can put a record inside two jobs. The one that it wasn't given to gets it too, so
  // as not to seem short of those months, but only if there's other reason to think it's that
  // job's.
  takes_inside = not own.is_empty() or not spanning.is_empty() or @reach_both_ends(stated, among)

  among.filter(at => {
    received = replies[at]
    if received.reply.outcome.is_silence { return may_concern(received, stated) }
    if not received.is_record() { return denies(received, stated, jobs) }
    if homes[at] == job { return true }
    if takes_inside and received.lies_inside(stated) {
      is_denial =
        homes[at] is some(earlier) and @denies_promotion(received, jobs[earlier], stated, among)
      if not is_denial { return true }
    }

    // If an employer has a record for this job, its other records are for other jobs. So is
    // anyone's that ends in the title of an earlier one.
    home = homes[at] else return false
    is_earlier = keeps_earlier_title(received, jobs[home], stated)
    spanning.has(at) and not own.any(index => {
      replies[index].has_dates()
        and (is_earlier or replies[index].sender.matches(received.sender))
        and not may_be_anothers(replies[index], job, jobs)
    })
  })
}

// Whether these are records that would each go to another job, and not be shared with this one, if
// there were no other replies.
pub fn Pairer.are_all_elsewhere(self, job: Size, among: [Size]) -> Bool {
  have_other_homes = among.all(at => {
    @replies[at].is_record()
      and @homes[at] is some(home)
      and home != job
      and not @takes_turn(@replies[at], @jobs[home], @jobs[job], [])
  })

  have_other_homes and @by_dates(job, among).is_empty()
}

// Whether a reply could supply what the job's other replies leave out. A record with no dates may
// be of any role at that company, and a request may be about just the month of a changeover.
fn may_complete(received: Received, stated: Stated, others: [Received]) -> Bool {
  claim if result { received.is_about(stated) }

  if others.is_empty() or not received.is_about(stated) { return false }
  months = stated.period.certain()
  match received.reply.outcome {
    :confirmed if not received.has_dates() => {
      has_title = others.any(one => one.is_dated_record() and one.has_title_of(stated))
      leave_out(months, others) or (received.has_title_of(stated) and not has_title)
    }
    :declined | :no_response => others.any(one => one.is_dated_record())
      and leave_out(months.within(received.period.possible()), others)
    :confirmed | :no_record => false
  }
}

// Whether a record runs on from `home` into part of this job, and the rest was with another legal
// employer or may have been. However few its months here are, they aren't a misdated promotion.
fn Pairer.takes_turn(
  self,
  record: Received,
  home: Stated,
  stated: Stated,
  others: [Received],
) -> Bool {
  claim if result { record.is_about(stated) }

  if not record.is_dated_record() or not record.is_about(stated) { return false }
  overrun = overrun_of(record, home, stated) else return false
  dated = others.filter(one => one.is_dated_record())
  if dated.any(one => one.sender.matches(record.sender)) { return false }
  if keeps_earlier_title(record, home, stated) { return false }

  match overrun {
    :unknown => not dated.is_empty()
      and leave_out(stated.period.certain().within(record.period.possible()), dated)
    :leaving(rest) => {
      elsewhere = others.filter(one => not one.sender.matches(record.sender))
      waiting = silence.pending(stated, elsewhere + [record], @harmless_months, has_overlap: false)
      dated.any(one => one.period.certain().overlap(record.period.certain()) <= 1)
        or silence.excuse(waiting, rest) is not none
    }
  }
}

// How far a record goes into the job that's just before or after its own. It's `unknown` if a blank
// or a year leaves it open whether it does.
type Overrun = leaving(rest: Months) | unknown

fn overrun_of(record: Received, home: Stated, stated: Stated) -> Overrun? {
  (given, known, job) = (record.period, home.period, stated.period)
  months = job.possible()
  if given.start.first < known.start.last
      and job.end.distance(known.start) <= 1
      and given.start.overlap(months) > 0 {
    if given.start.last >= known.start.first { return :unknown }
    return :leaving(Months { ..months, last: given.start.last })
  }

  if known.end.first < given.end.last
      and known.end.distance(job.start) <= 1
      and given.end.overlap(months) > 0 {
    // If it ran on past a promotion, it would have lost the earlier title.
    is_retitled = record.reply.end is not none and not record.has_title_of(home)
    if given.end.first <= known.end.last and not is_retitled { return :unknown }
    return :leaving(Months { ..months, first: given.end.first })
  }

  none
}

// Whether some of these months lie outside the dated records, however their dates are read.
fn leave_out(months: Months, replies: [Received]) -> Bool {
  not months.lie_in(replies.filter(one => one.is_dated_record()).map(one => one.period.possible()))
}

// Returns the positions of the replies that no job has.
pub fn unmatched(paired: [List<Size>], reply_count: Size) -> List<Size> {
  positions(reply_count).filter(at => not paired.any(replies => replies.has(at)))
}

// An unanswered request matters to a job if they share more than the month of a changeover.
fn may_concern(request: Received, stated: Stated) -> Bool {
  shared_months = request.period.possible().overlap(stated.period.certain())
  request.may_describe(stated) or (request.is_about(stated) and shared_months > 1)
}

// The dates on "no record" say which job was asked about. If they agree with some job's, it isn't
// about the others that it meets.
fn denies(denial: Received, stated: Stated, jobs: [Stated]) -> Bool {
  denial.may_describe(stated)
    and (denial.has_dates_of(stated)
      or not jobs.any(other => denial.may_describe(other) and denial.has_dates_of(other)))
}

// Whether a record takes in this job, though it may describe `home` better. With one date, it only
// reaches from `home` toward that date.
fn spans(record: Received, home: Stated, stated: Stated) -> Bool {
  if not record.is_record() or not record.is_about(stated) { return false }
  is_in_reach = match (record.reply.start, record.reply.end) {
    (some(_), some(_)) => true
    (some(_), none) => stated.period.may_precede(home.period)
    (none, some(_)) => home.period.may_precede(stated.period)
    (none, none) => false
  }

  is_in_reach and record.period_in(home).covers_apart_from(stated.period, home.period)
}

// A record gives the last title, so this one says that the move from `home` hadn't happened.
fn keeps_earlier_title(record: Received, home: Stated, stated: Stated) -> Bool {
  (home.period.start.last < stated.period.start.first or home.period.is_promoted_to(stated.period))
    and record.has_title_of(home)
    and not record.has_title_of(stated)
}

// Whether a record of `home` runs on past the stated promotion to this job, in the earlier title. A
// year may put it inside this job, but it's only a role there if something else accounts for
// `home`.
pub fn Pairer.denies_promotion(
  self,
  record: Received,
  home: Stated,
  stated: Stated,
  among: [Size],
) -> Bool {
  if not home.period.is_promoted_to(stated.period)
      or record.period.end.first <= home.period.end.last
      or not keeps_earlier_title(record, home, stated) {
    return false
  }

  earlier = among
    .filter(
      at => @replies[at].period.end.first <= record.period.start.last
        and @replies[at].may_describe(home)
    )
    .map(at => @replies[at])
  has_other_record = earlier.any(one => {
    one.is_record() and (one.title is none or @jobs.any(other => one.has_title_of(other)))
  })

  is_awaited = record.may_miss(home)
    and not silence.pending(home, earlier + [record], @harmless_months, has_overlap: false)
      .is_empty()
  not has_other_record and not is_awaited
}

// Whether a blank or a year leaves it open that a record which went to this job is another's.
fn may_be_anothers(record: Received, job: Size, jobs: [Stated]) -> Bool {
  record.may_miss(jobs[job]) and positions(jobs.size).any(other => {
    stated = jobs[other]
    other != job
      and if record.has_one_date() {
        record.lies_inside(stated)
      } else {
        record.may_describe(stated)
      }
  })
}

// Whether those of `among` that lie inside the job give its start and its end.
fn Pairer.reach_both_ends(self, stated: Stated, among: [Size]) -> Bool {
  inside = among.filter(at => @replies[at].lies_inside(stated)).map(at => @replies[at])
  inside.any(one => one.reply.start is not none and one.period.starts_with(stated.period, 0))
    and inside.any(one => one.reply.end is not none and one.period.ends_with(stated.period, 0))
}

// The job that a record describes best. A tie goes to the later job, since an employer that gives
// no dates is likeliest to describe the last role.
fn home_of(record: Received, jobs: [Stated]) -> Size? {
  claim if result is some(job) { job < jobs.size and record.is_about(jobs[job]) }

  positions(jobs.size).filter(job => record.may_describe(jobs[job])).max_by(job => {
    stated = jobs[job]
    (record.has_title_of(stated), -record.period.distance(stated.period), stated.recency())
  })
}

// A record whose dates fit no job is still the employer's version of a job that has no other, or a
// candidate could avoid a difference by making it large enough. But if any other reply about that
// job is left standing, the record may well be of another stint.
fn Pairer.fallback_for(self, index: Size, paired: [List<Size>]) -> Size? {
  claim if result is some(job) {
    job < @jobs.size and @replies[index].is_record() and @replies[index].is_about(@jobs[job])
  }

  record = @replies[index]
  if @homes[index] is not none or not record.is_record() { return none }
  nearest = try positions(@jobs.size)
    .filter(job => record.is_about(@jobs[job]) and record.sender.matches(@jobs[job].payer))
    .filter(job => not paired[job].any(at => @replies[at].is_record()))
    .max_by(job => (-record.period.distance(@jobs[job].period), @jobs[job].recency()))

  answers: List<Received> = [record]
  is_only_version = paired[nearest].all(at => {
    @replies[at].reply.outcome.is_silence
      and silence.open_months(
        @replies[at],
        @jobs[nearest],
        answers,
        @harmless_months,
        has_overlap: false,
      ).is_empty()
  })

  if is_only_version { nearest } else { none }
}

spec fn Pairer.has_homes(self) -> Bool {
  @homes.size == @replies.size and every at, home in @homes {
    if home is some(job) { job < @jobs.size and @replies[at].is_about(@jobs[job]) }
  }
}

// Whether these replies are about the job, and it has the right ones that say "no record".
spec fn Pairer.is_offer(self, offer: [Size], job: Size) -> Bool {
  stated = @jobs[job]
  are_about(offer, @replies, stated)
    and has_own_denials(offer, @replies, stated)
    and every at in offer {
      if @replies[at].reply.outcome == :no_record { denies(@replies[at], stated, @jobs) }
    }
}

pub spec fn are_about(indexes: [Size], replies: [Received], stated: Stated) -> Bool {
  every at in indexes { at < replies.size and replies[at].is_about(stated) }
}

pub spec fn has_denial(indexes: [Size], replies: [Received], stated: Stated) -> Bool {
  indexes.any(at => at < replies.size and replies[at].denies_placement(stated))
}

// Whether a job has each denial of its placement that has its dates or none.
spec fn has_own_denials(indexes: [Size], replies: [Received], stated: Stated) -> Bool {
  every at, one in replies {
    if one.denies_placement(stated) and is_for_its_time(one, stated) { indexes.has(at) }
  }
}

pub spec fn is_for_its_time(one: Received, stated: Stated) -> Bool {
  one.may_describe(stated) and one.has_dates_of(stated)
}

pub spec fn heeds_denials(
  indexes: [Size],
  set_aside: [Size],
  replies: [Received],
  stated: Stated,
) -> Bool {
  opaque
  has_own_denials(indexes, replies, stated)
    and set_aside.all(at => at < replies.size and replies[at].is_only_on_books(stated))
    and if has_denial(indexes, replies, stated) {
      indexes.all(at => at < replies.size and not replies[at].is_only_on_books(stated))
    } else {
      set_aside.is_empty()
    }
}
