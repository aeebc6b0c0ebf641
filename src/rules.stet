// The rules of NOTES.md, as they apply to one job's report. `references.compare` is proved to keep
// each of them.
//
// They're opaque so that its proof only has to pass them on from `report_on`.
import ./cases { Case, Job, Reply, Tolerances }
import ./dates { Cover, Date, Month, Months, Period }
import ./findings { Field, Finding }
import ./names
import ./references { JobReport, Listed, Report }
import ./tenure { Counting }

// A job that only met with silence is unverified, and nothing in it is called a discrepancy.
pub spec fn silence_is_no_discrepancy(job: JobReport) -> Bool {
  opaque
  if job.replies.all(one => one.reply.outcome is :declined | :no_response) {
    job.grade == :unverified and job.findings.all(finding => finding.verdict == :unconfirmed)
  }
}

// No difference denies a month that an employer was asked about and hasn't answered for, unless
// that request took in the whole job.
pub spec fn open_months_are_not_denied(job: JobReport, case: Case) -> Bool {
  opaque
  every month: Month {
    if job.replies.any(one => leaves_open(one.reply, month, job, case)) {
      job.findings.all(finding => not finding.denies(month))
    }
  }
}

pub spec fn leaves_open(request: Reply, month: Month, job: JobReport, case: Case) -> Bool {
  months = job.stated.cover(case.stated_on).sure
  asked = months.within(request.period(case.stated_on).possible())
  request.outcome.is_silence
    and asked.has(month)
    and months.count() - asked.count() > case.tolerances.harmless_months
    and not job.replies.any(
      one => is_one_company(one.reply.employer, request.employer, case)
        and not one.reply.outcome.is_silence
        and one.reply.period(case.stated_on).possible().has(month)
    )
}

// A start, an end or a title that none of the job's confirming replies gives is unconfirmed.
pub spec fn blanks_are_unconfirmed(job: JobReport) -> Bool {
  opaque
  every finding in job.findings {
    if finding.field is :start | :end | :title
        and not job.replies.any(one => gives(one.reply, finding.field)) {
      finding.verdict == :unconfirmed
    }
  }
}

pub spec fn gives(reply: Reply, field: Field) -> Bool {
  reply.outcome == :confirmed and match field {
    :start => reply.start is not none
    :end => reply.end is not none
    :title => reply.given_title() is not none
    :employer | :continuity => false
  }
}

// If one side gives a year and the other a date in it, they agree.
pub spec fn years_agree(job: JobReport) -> Bool {
  opaque
  every one in job.replies {
    every finding in job.findings {
      if shares_year(job.stated, one.reply, finding.field) { finding.verdict == :agrees }
    }
  }
}

pub spec fn shares_year(job: Job, reply: Reply, field: Field) -> Bool {
  reply.outcome == :confirmed and match field {
    :start => reply.start is some(start) and is_one_year(job.start, start)
    :end => job.end is :on(ours) and reply.end is some(:on(theirs)) and is_one_year(ours, theirs)
    :employer | :continuity | :title => false
  }
}

spec fn is_one_year(a: Date, b: Date) -> Bool {
  (a is :year(_) or b is :year(_)) and year_of(a) == year_of(b)
}

spec fn year_of(date: Date) -> Int {
  match date {
    :year(year) => year
    :month(month) => month.year
    :day(day) => day.year
  }
}

// Each of a job's replies is about that company, or is from the agency that the job names.
pub spec fn replies_are_about_it(job: JobReport, case: Case) -> Bool {
  opaque
  every one in job.replies { is_about(one.reply, job.stated, case) }
}

// An agency's reply that names some other client doesn't count.
pub spec fn is_about(reply: Reply, job: Job, case: Case) -> Bool {
  opaque
  is_one_company(reply.employer, job.employer, case)
    or (reply.client is some(client) and is_one_company(client, job.employer, case))
    or (job.agency is some(agency)
      and is_one_company(reply.employer, agency, case)
      and is_one_company(reply.client else reply.employer, agency, case))
}

pub spec fn is_one_company(a: Str, b: Str, case: Case) -> Bool {
  names.mean_the_same(:company, case.company_groups(), a, b)
}

// If an agency denies a placement, with the job's dates or none, or in any reply that went to it,
// each of the job's records names the company.
pub spec fn denied_placements_need_the_client(job: JobReport, case: Case) -> Bool {
  opaque
  if has_denial(job, case)
      or case.replies.any(
        reply => denies_placement(reply, job.stated, case) and is_for_its_time(reply, job.stated)
      ) {
    job.replies.all(
      one => one.reply.outcome != :confirmed or names_company(one.reply, job.stated, case)
    )
  }
}

// A job only sets aside records that don't name its company, and only if its agency denies it.
pub spec fn only_denials_set_aside(indexes: [Size], job: JobReport, case: Case) -> Bool {
  opaque
  every index in indexes {
    index < case.replies.size
      and case.replies[index].outcome == :confirmed
      and is_about(case.replies[index], job.stated, case)
      and not names_company(case.replies[index], job.stated, case)
      and has_denial(job, case)
  }
}

pub spec fn has_denial(job: JobReport, case: Case) -> Bool {
  job.replies.any(one => denies_placement(one.reply, job.stated, case))
}

pub spec fn denies_placement(reply: Reply, job: Job, case: Case) -> Bool {
  reply.outcome == :no_record
    and is_one_company(reply.employer, job.agency else job.employer, case)
    and reply.client is some(client)
    and is_one_company(client, job.employer, case)
}

pub spec fn is_for_its_time(reply: Reply, job: Job) -> Bool {
  (reply.start is none and reply.end is none) or (reply.start == job.start and reply.end == job.end)
}

pub spec fn names_company(reply: Reply, job: Job, case: Case) -> Bool {
  is_one_company(reply.employer, job.employer, case)
    or is_one_company(reply.client else reply.employer, job.employer, case)
}

// A job is only verified if an employer confirmed it, and gave both a start and an end.
pub spec fn verified_has_both_dates(job: JobReport) -> Bool {
  opaque
  if job.grade == :verified {
    job.replies.any(one => gives(one.reply, :start) and gives(one.reply, :end))
  }
}

// The positions of each job's replies.
pub spec fn pairing_of(report: Report) -> [List<Size>] {
  report.jobs.map(job => job.replies.map(one => one.index))
}

// The same, but each job other than this one also has the records that it set aside.
pub spec fn pairing_for(at: Int, report: Report) -> [List<Size>] {
  seen_from(at, pairing_of(report), report.set_aside)
}

pub spec fn seen_from(at: Int, paired: [List<Size>], set_aside: [List<Size>]) -> [List<Size>] {
  opaque
  range_list(0, paired.size).map(other => {
    if other != at and other < set_aside.size {
      paired[other] + set_aside[other]
    } else {
      paired[other]
    }
  })
}

// A verified job's start is borne out by a record with both dates. It's within the client's
// tolerance of that record's, or else the record had begun by then, and is shared with a job that's
// stated to start earlier. Likewise its end.
pub spec fn verified_dates_are_close(job: JobReport, case: Case, paired: [List<Size>]) -> Bool {
  opaque
  if job.grade == :verified {
    job.replies.any(one => bears_out_start(one, job.stated, case, paired))
      and job.replies.any(one => bears_out_end(one, job.stated, case, paired))
  }
}

pub spec fn bears_out_start(one: Listed, job: Job, case: Case, paired: [List<Size>]) -> Bool {
  (ours, theirs) = (job.period(case.stated_on).start, one.reply.period(case.stated_on).start)
  has_earlier_job = any at, other in case.jobs {
    is_paired(one.index, at, paired) and other.period(case.stated_on).start.first < ours.first
  }

  gives_both_dates(one.reply)
    and (theirs.distance(ours) <= case.tolerances.harmless_months
      or (has_earlier_job and theirs.first <= ours.last))
}

pub spec fn bears_out_end(one: Listed, job: Job, case: Case, paired: [List<Size>]) -> Bool {
  (ours, theirs) = (job.period(case.stated_on).end, one.reply.period(case.stated_on).end)
  has_later_job = any at, other in case.jobs {
    is_paired(one.index, at, paired) and other.period(case.stated_on).end.last > ours.last
  }

  gives_both_dates(one.reply)
    and (theirs.distance(ours) <= case.tolerances.harmless_months
      or (has_later_job and theirs.last >= ours.first))
}

// In a verified job, no run of months that's longer than a harmless gap lies outside all the dates
// that its records give. A record with one date only speaks for that date.
pub spec fn verified_months_are_confirmed(job: JobReport, case: Case) -> Bool {
  opaque
  months = job.stated.period(case.stated_on).certain()
  harmless = case.tolerances.harmless_months
  if job.grade == :verified {
    every first in months.first..=months.last - harmless {
      job.replies.any(one => confirms_some(one.reply, first, first + harmless, case))
    }
  }
}

// Whether the reply's own dates take in any month from `first` to `last`.
pub spec fn confirms_some(reply: Reply, first: Int, last: Int, case: Case) -> Bool {
  Period { start, end } = reply.period(case.stated_on)
  ((gives(reply, :start) and start.first <= last) or (gives(reply, :end) and end.first <= last))
    and ((gives(reply, :start) and first <= start.last)
      or (gives(reply, :end) and first <= end.last))
}

// A verified job's title is one that an employer gave. Unless the client requires that, it's also
// enough that none gave a title, or that the job shares a record and ends with none of its own that
// has one.
pub spec fn verified_title_stands(
  at: Int,
  job: JobReport,
  case: Case,
  paired: [List<Size>],
) -> Bool {
  opaque
  titled = job.replies.filter(one => gives(one.reply, :title))
  ends_with_own_title = titled.any(
    one => ends_with(one.reply, job.stated, case) and not is_shared(one.index, at, paired)
  )
  shares_a_record =
    job.replies.any(one => one.reply.outcome == :confirmed and is_shared(one.index, at, paired))
  may_be_waived = titled.is_empty() or (shares_a_record and not ends_with_own_title)
  if job.grade == :verified {
    job.replies.any(one => has_title(one.reply, job.stated, case))
      or (may_be_waived and not case.tolerances.requires_title)
  }
}

// A job whose records give only other titles is only verified if it shares a record with a job
// that follows it. Against a title on a record with both dates, the shared one needs both too.
pub spec fn other_titles_need_a_promotion(
  at: Int,
  job: JobReport,
  case: Case,
  paired: [List<Size>],
) -> Bool {
  opaque
  needs_both_dates =
    job.replies.any(one => gives_both_dates(one.reply) and gives(one.reply, :title))
  if job.grade == :verified and has_only_other_titles(job, case) {
    any one in job.replies {
      one.reply.outcome == :confirmed
        and (gives_both_dates(one.reply) or not needs_both_dates)
        and is_followed(one.index, at, job.stated, case, paired)
    }
  }
}

pub spec fn has_only_other_titles(job: JobReport, case: Case) -> Bool {
  job.replies.any(one => gives(one.reply, :title))
    and not job.replies.any(one => has_title(one.reply, job.stated, case))
}

// Whether another job has the reply, and follows this one.
pub spec fn is_followed(reply: Size, at: Int, job: Job, case: Case, paired: [List<Size>]) -> Bool {
  any other, next in case.jobs {
    other != at
      and is_paired(reply, other, paired)
      and next.period(case.stated_on).follows(job.period(case.stated_on))
  }
}

// If each of a job's records is an answer about another job that was held at once with it, they say
// nothing of this one. So it's unverified, unless it has a "no record" that's dated for just it.
pub spec fn others_records_decide_nothing(
  at: Int,
  job: JobReport,
  case: Case,
  paired: [List<Size>],
) -> Bool {
  opaque
  if is_answered_for_others(job, case) {
    job.grade != :verified and every finding in job.findings {
      if finding.verdict.is_discrepancy {
        finding.field == :employer and is_denied_alone(at, job, paired)
      }
    }
  }
}

pub spec fn is_denied_alone(at: Int, job: JobReport, paired: [List<Size>]) -> Bool {
  job.replies.any(
    one => one.reply.outcome == :no_record
      and (one.reply.start is not none or one.reply.end is not none)
      and not is_shared(one.index, at, paired)
  )
}

pub spec fn is_answered_for_others(job: JobReport, case: Case) -> Bool {
  job.replies.any(one => one.reply.outcome == :confirmed) and every one in job.replies {
    if one.reply.outcome == :confirmed { is_for_another(one, job.stated, case) }
  }
}

pub spec fn is_for_another(one: Listed, job: Job, case: Case) -> Bool {
  opaque
  not has_title(one.reply, job, case) and any other in case.jobs {
    other != job
      and other.period(case.stated_on).is_held_with(job.period(case.stated_on))
      and matches(one.index, other, case)
  }
}

// The positions of any number of replies.
pub spec data Chain { replies: List<Size> }

pub spec fn matches(reply: Size, job: Job, case: Case) -> Bool {
  opaque
  any chain: Chain {
    chain.replies.has(reply) and match_together(chain.replies, job, case)
  }
}

// Whether the replies at these positions are records of the job that come one after another from
// its start to its end, unbroken, and one has its title. There may be just one.
pub spec fn match_together(chain: [Size], job: Job, case: Case) -> Bool {
  harmless = case.tolerances.harmless_months
  not chain.is_empty()
    and (every at in chain {
      at < case.replies.size and may_be_part(case.replies[at], job, case)
    })
    and chain.any(at => has_title(case.replies[at], job, case))
    and months_apart(case.replies[chain[0]], job, :start, case) <= harmless
    and months_apart(case.replies[chain[chain.size - 1]], job, :end, case) <= harmless
    and every i in 1..chain.size {
      case.replies[chain[i]].period(case.stated_on)
        .continues(case.replies[chain[i - 1]].period(case.stated_on), harmless)
    }
}

pub spec fn may_be_part(reply: Reply, job: Job, case: Case) -> Bool {
  is_about(reply, job, case)
    and gives_both_dates(reply)
    and reply.period(case.stated_on)
      .may_lie_in(job.period(case.stated_on), case.tolerances.harmless_months)
}

// A title that any of the job's records has, or an equivalent of it, is only a difference if the
// client sets `title_months`, and it was held too briefly whatever the blanks would have said.
pub spec fn a_held_title_is_no_difference(
  at: Int,
  job: JobReport,
  case: Case,
  paired: [List<Size>],
) -> Bool {
  opaque
  if job.replies.any(one => has_title(one.reply, job.stated, case)) and has_title_difference(job) {
    case.tolerances.title_months > 0 and is_too_brief(:or_no_title, at, job.stated, case, paired)
  }
}

pub spec fn has_title_difference(job: JobReport) -> Bool {
  job.findings.any(finding => finding.field == :title and finding.verdict.is_discrepancy)
}

// A title is never a difference if records with it take in the whole job, however short that is.
pub spec fn a_title_held_throughout_is_no_difference(job: JobReport, case: Case) -> Bool {
  opaque
  if job.replies.any(one => has_title(one.reply, job.stated, case))
      and is_held_throughout(job, case) {
    not has_title_difference(job)
  }
}

pub spec fn is_held_throughout(job: JobReport, case: Case) -> Bool {
  months = job.stated.cover(case.stated_on).sure
  every month in months.first..=months.last {
    any one in job.replies {
      has_title(one.reply, job.stated, case) and one.reply.cover(case.stated_on).possible.has(month)
    }
  }
}

// A job isn't verified if its records with both dates give it its title too briefly. If nothing
// about it is left open, that's a difference, of the grade that the client chose.
pub spec fn brief_titles_are_found(
  at: Int,
  job: JobReport,
  case: Case,
  paired: [List<Size>],
) -> Bool {
  opaque
  if job.replies.any(one => has_title(one.reply, job.stated, case))
      and is_too_brief(:both_dates, at, job.stated, case, paired) {
    job.grade != :verified
      and if is_answered_in_full(at, job, case, paired)
          and job.replies.all(one => gives(one.reply, :title))
          and not has_undated_record(case) {
            job.findings.any(
              finding => finding.field == :title
                and finding.verdict.is_discrepancy
                and (finding.verdict == :major) == (case.tolerances.different_title == :major)
            )
          }
  }
}

// A job isn't verified if its title would be too brief once the blanks on its records were filled
// in as badly for it as they could be.
pub spec fn blanks_verify_no_brief_title(
  at: Int,
  job: JobReport,
  case: Case,
  paired: [List<Size>],
) -> Bool {
  opaque
  if job.replies.any(one => has_title(one.reply, job.stated, case))
      and may_be_too_brief(at, job.stated, case, paired) {
    job.grade != :verified
  }
}

pub spec fn may_be_too_brief(at: Int, job: Job, case: Case, paired: [List<Size>]) -> Bool {
  opaque
  is_brief(
    job.cover(case.stated_on),
    months_held(:both_dates, at, job, case, paired),
    months_open_to_others(at, job, case, paired),
    case.tolerances,
  )
}

// A record with no title may have had any other.
pub spec fn months_open_to_others(at: Int, job: Job, case: Case, paired: [List<Size>]) -> [Months] {
  opaque

  positions_for(at, case, paired)
    .filter(
      index => case.replies[index].outcome == :confirmed
        and not has_title(case.replies[index], job, case)
        and not stays_followed(index, at, job, case, paired)
    )
    .map(index => widest_cover(case.replies[index], case))
}

// The months that a record could surely cover once any blank date was filled in.
pub spec fn widest_cover(reply: Reply, case: Case) -> Months {
  opaque
  cover = reply.cover(case.stated_on)
  if reply.start is none or reply.end is none { cover.possible } else { cover.sure }
}

// Whether this is a record with both dates that a following job has. Either it has that job's title
// and suits its dates, or each of that job's records has both dates.
pub spec fn stays_followed(
  reply: Size,
  at: Int,
  job: Job,
  case: Case,
  paired: [List<Size>],
) -> Bool {
  opaque
  reply < case.replies.size
    and gives_both_dates(case.replies[reply])
    and any other, next in case.jobs {
      other != at
        and is_paired(reply, other, paired)
        and next.period(case.stated_on).follows(job.period(case.stated_on))
        and (is_own(case.replies[reply], next, case) or not has_blank_date(paired[other], case))
    }
}

pub spec fn has_blank_date(indexes: [Size], case: Case) -> Bool {
  any index in indexes {
    index < case.replies.size
      and case.replies[index].outcome == :confirmed
      and not gives_both_dates(case.replies[index])
  }
}

pub spec fn is_own(reply: Reply, job: Job, case: Case) -> Bool {
  has_title(reply, job, case)
    and reply.period(case.stated_on).coincides_with(job.period(case.stated_on))
}

pub spec fn has_undated_record(case: Case) -> Bool {
  case.replies.any(
    reply => reply.outcome == :confirmed and reply.start is none and reply.end is none
  )
}

// Whether the job's records give it its title for too few months, if just these ones count.
pub spec fn is_too_brief(
  counting: Counting,
  at: Int,
  job: Job,
  case: Case,
  paired: [List<Size>],
) -> Bool {
  is_brief(
    job.cover(case.stated_on),
    months_held(counting, at, job, case, paired),
    months_under_others(at, job, case, paired),
    case.tolerances,
  )
}

// Whether fewer than `title_months` of the months that a job may cover are held, and more than
// `harmless_months` of the rest that it surely covers are under other titles.
pub spec fn is_brief(job: Cover, held: [Months], others: [Months], tolerances: Tolerances) -> Bool {
  opaque
  dates.months_in(job.possible.first, job.possible.last + 1, held) < tolerances.title_months
    and dates.months_only_in(job.sure.first, job.sure.last + 1, others, held)
      > tolerances.harmless_months
}

pub spec fn months_held(
  counting: Counting,
  at: Int,
  job: Job,
  case: Case,
  paired: [List<Size>],
) -> [Months] {
  opaque
  positions_for(at, case, paired)
    .filter(index => counts(case.replies[index], counting, job, case))
    .map(index => case.replies[index].cover(case.stated_on).possible)
}

pub spec fn counts(reply: Reply, counting: Counting, job: Job, case: Case) -> Bool {
  match counting {
    :both_dates => has_title(reply, job, case) and gives_both_dates(reply)
    :any_dates => has_title(reply, job, case)
    :or_no_title =>
      has_title(reply, job, case) or (reply.outcome == :confirmed and not gives(reply, :title))
  }
}

pub spec fn months_under_others(at: Int, job: Job, case: Case, paired: [List<Size>]) -> [Months] {
  opaque
  positions_for(at, case, paired)
    .filter(index => is_under_other_title(index, at, job, case, paired))
    .map(index => case.replies[index].cover(case.stated_on).sure)
}

pub spec fn is_under_other_title(
  reply: Size,
  at: Int,
  job: Job,
  case: Case,
  paired: [List<Size>],
) -> Bool {
  opaque
  reply < case.replies.size
    and gives(case.replies[reply], :title)
    and not has_title(case.replies[reply], job, case)
    and not is_followed(reply, at, job, case, paired)
}

// The positions of the job's replies in the case.
pub spec fn positions_for(at: Int, case: Case, paired: [List<Size>]) -> [Size] {
  claim every index in result { index < case.replies.size }

  if 0 <= at < paired.size and paired[at].all(index => index < case.replies.size) {
    paired[at]
  } else {
    []
  }
}

// A record with a blank date may be of another job, so the ones with both dates have to settle the
// title without it. Either one of them has it, or it's waived: none gives a title, or one is
// shared.
pub spec fn blank_dates_verify_no_title(
  at: Int,
  job: JobReport,
  case: Case,
  paired: [List<Size>],
) -> Bool {
  opaque
  may_be_waived = not job.replies.any(
    one => gives_both_dates(one.reply) and gives(one.reply, :title)
  ) or job.replies.any(one => gives_both_dates(one.reply) and is_shared(one.index, at, paired))
  if job.grade == :verified {
    job.replies.any(one => gives_both_dates(one.reply) and has_title(one.reply, job.stated, case))
      or (may_be_waived and not case.tolerances.requires_title)
  }
}

pub spec fn gives_both_dates(reply: Reply) -> Bool { gives(reply, :start) and gives(reply, :end) }

pub spec fn has_title(reply: Reply, job: Job, case: Case) -> Bool {
  reply.outcome == :confirmed
    and reply.given_title() is some(title)
    and names.mean_the_same(:title, case.title_groups(), title, job.title)
}

spec fn ends_with(reply: Reply, job: Job, case: Case) -> Bool {
  apart = reply.period(case.stated_on).end.distance(job.period(case.stated_on).end)
  gives(reply, :end) and apart <= case.tolerances.harmless_months
}

// Whether some job other than this one has the reply.
pub spec fn is_shared(reply: Size, job: Int, paired: [List<Size>]) -> Bool {
  any other, indexes in paired { other != job and indexes.has(reply) }
}

pub spec fn is_paired(reply: Size, job: Int, paired: [List<Size>]) -> Bool {
  0 <= job < paired.size and paired[job].has(reply)
}

// Whether nothing could excuse a difference: the job and all of its replies have both dates to the
// month, those are records that no other job has, and one is from the stated legal employer. And
// they aren't all answers about other jobs, which can be so even of a record that no other has.
pub spec fn is_answered_in_full(at: Int, job: JobReport, case: Case, paired: [List<Size>]) -> Bool {
  payer = job.stated.agency else job.stated.employer
  not job.stated.period(case.stated_on).has_year()
    and job.replies.all(
      one => is_complete(one.reply, case) and not is_shared(one.index, at, paired)
    )
    and job.replies.any(one => is_one_company(one.reply.employer, payer, case))
    and not is_answered_for_others(job, case)
}

spec fn is_complete(reply: Reply, case: Case) -> Bool {
  gives(reply, :start) and gives(reply, :end) and not reply.period(case.stated_on).has_year()
}

// In such a job, each date is graded by the nearest that a record gives, and a title that they all
// contradict is a difference. With one record that's close enough in every way, it's verified.
pub spec fn full_answers_are_graded(
  at: Int,
  job: JobReport,
  case: Case,
  paired: [List<Size>],
) -> Bool {
  opaque
  if is_answered_in_full(at, job, case, paired) {
    job.findings.all(finding => is_graded(finding, job, case))
      and if job.replies is [one] and bears_out(one.reply, job.stated, case) {
        job.grade == :verified
      }
  }
}

pub spec fn is_graded(finding: Finding, job: JobReport, case: Case) -> Bool {
  Tolerances { harmless_months, minor_months, different_title, .. } = case.tolerances
  match finding.field {
    :start | :end => finding.verdict != :unconfirmed
      and (finding.verdict is :agrees | :harmless)
        == has_within(harmless_months, finding.field, job, case)
      and (finding.verdict != :major) == has_within(minor_months, finding.field, job, case)
    :title => if job.replies.all(
      one => gives(one.reply, :title) and not has_title(one.reply, job.stated, case)
    ) {
      finding.verdict.is_discrepancy and (finding.verdict == :major) == (different_title == :major)
    }
    :employer | :continuity => true
  }
}

spec fn has_within(months: Int, field: Field, job: JobReport, case: Case) -> Bool {
  job.replies.any(one => months_apart(one.reply, job.stated, field, case) <= months)
}

pub spec fn bears_out(reply: Reply, job: Job, case: Case) -> Bool {
  months_apart(reply, job, :start, case) <= case.tolerances.harmless_months
    and months_apart(reply, job, :end, case) <= case.tolerances.harmless_months
    and has_title(reply, job, case)
}

spec fn months_apart(reply: Reply, job: Job, field: Field, case: Case) -> Int {
  (ours, theirs) = (job.period(case.stated_on), reply.period(case.stated_on))
  if field == :start { theirs.start.distance(ours.start) } else { theirs.end.distance(ours.end) }
}

// Each finding has the candidate's version as they wrote it. An employer's date is shown as one of
// the job's records wrote it, and "no record" only if one of its replies said so.
pub spec fn versions_are_as_written(job: JobReport) -> Bool {
  opaque
  every finding in job.findings {
    shows_stated(finding, job.stated)
      and if finding.reported is some(text) and needs_source(finding) {
        job.replies.any(one => wrote(one.reply, finding.field, text))
      }
  }
}

pub spec fn shows_stated(finding: Finding, job: Job) -> Bool {
  match finding.field {
    :employer => finding.stated == job.company()
    :start => finding.stated == "{job.start}"
    :end => finding.stated == "{job.end}"
    :title => finding.stated == job.title
    :continuity => finding.stated == "no break"
  }
}

// The other versions may join the words of several replies.
pub spec fn needs_source(finding: Finding) -> Bool {
  finding.field is :start | :end
    or (finding.field == :employer and finding.verdict is not :agrees | :harmless)
}

pub spec fn wrote(reply: Reply, field: Field, text: Str) -> Bool {
  match field {
    :employer => reply.outcome == :no_record and text == "no record at {reply.employer}"
    :start => reply.outcome == :confirmed and reply.start is some(start) and text == "{start}"
    :end => reply.outcome == :confirmed and reply.end is some(end) and text == "{end}"
    :continuity | :title => false
  }
}

// A job that an employer confirmed has a finding for each of its parts.
pub spec fn every_part_is_compared(job: JobReport) -> Bool {
  opaque
  if job.replies.any(one => one.reply.outcome == :confirmed) { has_every_part(job.findings) }
}

pub spec fn has_every_part(found: [Finding]) -> Bool {
  found.size >= 4
    and found[0].field == :employer
    and found[1].field == :start
    and found[2].field == :end
    and found[found.size - 1].field == :title
}

// A job has a difference just if one of its findings does, and that shows the employer's version.
pub spec fn grade_follows_findings(job: JobReport) -> Bool {
  opaque
  (job.grade == :major_difference) == job.findings.any(finding => finding.verdict == :major)
    and (job.grade is :minor_difference | :major_difference)
      == job.findings.any(finding => finding.verdict is :minor | :major)
    and every finding in job.findings {
      if finding.verdict is :minor | :major { finding.reported is not none }
    }
}
