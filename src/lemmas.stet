// Proves the rules of rules.stet from the claims of the code that makes a job's report. Each has a
// lemma of its own, which keeps the searches short.
import ./cases { Case, Job, Tolerances }
import ./dates { Cover, Month, Months }
import ./dossiers { Dossier }
import ./doubts
import ./entries { Entries, Received, Stated }
import ./finding_rules
import ./findings { Field, Finding }
import ./grading
import ./matching
import ./names
import ./pairing
import ./pairs { Pairs }
import ./references { JobReport, Listed }
import ./rules
import ./second_jobs { SecondJob }
import ./sharing
import ./silence
import ./tenure { Shortfall }

// What a job's report was made from. `examined` has its findings before any were excused.
pub data Working {
  case: Case,
  dossier: Dossier,
  shortfall: Shortfall?,
  second_job: SecondJob?,
  examined: List<Finding>,
}

// Whether the report shows that job and those replies.
pub spec fn Working.is_shown_in(self, job: JobReport) -> Bool {
  @dossier.stated.job == job.stated
    and @dossier.stated.is_as_written(@case)
    and @dossier.tolerances == @case.tolerances
    and @dossier.replies.size == job.replies.size
    and every at, one in @dossier.replies {
      one.reply == job.replies[at].reply and one.is_as_written(@case)
    }
}

// Whether the report has the findings that `examine` gave, with at most their discrepancies
// withdrawn.
pub spec fn Working.is_graded_in(self, job: JobReport) -> Bool {
  (@shortfall is none
      or (@second_job is none and finding_rules.has_title(@dossier.stated, @dossier.replies)))
    and grading.examine(@dossier, @shortfall, @second_job) returns _
    and @examined == grading.examine(@dossier, @shortfall, @second_job)
    and job.grade == findings.grade_of(job.findings, @case.tolerances)
    and job.findings.size == @examined.size
    and every at, was in @examined { job.findings[at].is_same_or_withdrawn(was) }
}

pub spec fn Working.gave(self, job: JobReport) -> Bool {
  opaque
  @is_shown_in(job) and @is_graded_in(job)
}

pub proof fn silence_is_no_discrepancy(job: JobReport, working: Working) {
  require working.gave(job)
  claim rules.silence_is_no_discrepancy(job)
  claim rules.blanks_are_unconfirmed(job)
}

pub proof fn open_months_are_not_denied(job: JobReport, working: Working) {
  require working.gave(job)
  claim rules.open_months_are_not_denied(job, working.case)

  Working { case, .. } = working
  Dossier { stated, replies, .. } = working.dossier
  prove every month: Month {
    every request in replies {
      if rules.leaves_open(request.reply, month, job, case) {
        silence.is_unanswered(month, request, stated, replies, case.tolerances.harmless_months)
      }
    }
  } by {
    senders_are_as_written(replies, case)
  }

  // This is the one part of `is_fair` that's needed, and naming it keeps the search short.
  prove working.examined.all(
    finding => finding_rules.denies_no_open_month(finding, stated, replies, case.tolerances)
  )
}

proof fn senders_are_as_written(replies: [Received], case: Case) {
  require replies.all(one => one.is_as_written(case))
  claim every one in replies {
    every other in replies {
      one.sender.matches(other.sender)
        == rules.is_one_company(one.reply.employer, other.reply.employer, case)
    }
  } by {
    names.matches_mean_the_same(
      :company,
      case.company_groups(),
      one.sender,
      one.reply.employer,
      other.sender,
      other.reply.employer,
    )
  }
}

pub proof fn years_agree(job: JobReport, working: Working) {
  require working.gave(job)
  claim rules.years_agree(job)

  prove every one in working.dossier.replies {
    every field: Field {
      if rules.shares_year(job.stated, one.reply, field) {
        finding_rules.agrees_on(one, working.dossier.stated, field)
      }
    }
  }
}

pub proof fn replies_are_about_it(job: JobReport, working: Working) {
  require working.gave(job),
    working.dossier.replies.all(one => one.is_about(working.dossier.stated))
  claim rules.replies_are_about_it(job, working.case)

  prove every one in working.dossier.replies {
    rules.is_about(one.reply, job.stated, working.case)
  } by {
    entries.is_about_as_written(one, working.dossier.stated, working.case)
  }
}

pub proof fn denials_are_heeded(
  job: JobReport,
  indexes: [Size],
  set_aside: [Size],
  stated: Stated,
  both: Entries,
  case: Case,
) {
  require entries.are_of(case, both.jobs, both.replies),
    stated.is_as_written(case),
    stated.job == job.stated
  require job.replies.map(one => one.index) == indexes
  require every one in job.replies {
    one.index < case.replies.size and one.reply == case.replies[one.index]
  }

  require pairing.are_about(indexes, both.replies, stated),
    pairing.heeds_denials(indexes, set_aside, both.replies, stated)
  claim rules.denied_placements_need_the_client(job, case)
  claim rules.only_denials_set_aside(set_aside, job, case)

  prove every at, one in both.replies {
    one.denies_placement(stated) == rules.denies_placement(case.replies[at], job.stated, case)
      and one.is_only_on_books(stated)
        == (one.is_record()
          and one.is_about(stated)
          and not rules.names_company(case.replies[at], job.stated, case))
      and one.is_about(stated) == rules.is_about(case.replies[at], job.stated, case)
  } by {
    entries.is_about_as_written(one, stated, case)
    entries.is_from_payer_as_written(one, stated, case)
  }

  prove rules.has_denial(job, case) == pairing.has_denial(indexes, both.replies, stated)
}

pub proof fn versions_are_as_written(job: JobReport, working: Working) {
  require working.gave(job)
  claim rules.versions_are_as_written(job)
  claim rules.every_part_is_compared(job)
}

pub proof fn grade_follows_findings(job: JobReport, working: Working) {
  require working.gave(job)
  claim rules.grade_follows_findings(job)
  claim rules.verified_has_both_dates(job)
}

// Whether this is the working for the job at that position.
pub spec fn Working.is_for(self, job: JobReport, at: Size, pairs: Pairs) -> Bool {
  entries.are_of(@case, pairs.jobs, pairs.replies)
    and at < pairs.jobs.size
    and pairs.paired.size == pairs.jobs.size
    and pairs.matched.size == pairs.jobs.size
    and matching.is_of(pairs.matched, pairs.jobs, pairs.replies, @case.tolerances.harmless_months)
    and (every index in pairs.paired[at] { index < pairs.replies.size })
    and @dossier.stated == pairs.jobs[at]
    and job.replies.size == pairs.paired[at].size
    and @dossier.replies.size == job.replies.size
    and (every i, index in pairs.paired[at] {
      job.replies[i].index == index and @dossier.replies[i] == pairs.replies[index]
    })
    and second_jobs.is_recognized_as(@second_job, at, pairs)
    and sharing.is_of(@dossier.shared, at, pairs, @case.tolerances.harmless_months)
}

pub proof fn verified_dates_are_close(job: JobReport, working: Working, at: Size, pairs: Pairs) {
  require working.gave(job), working.is_for(job, at, pairs)
  claim rules.verified_dates_are_close(job, working.case, pairs.paired)

  prove if job.grade == :verified { finding_rules.settles_dates(working.examined) }
}

pub proof fn a_held_title_is_no_difference(
  job: JobReport,
  working: Working,
  at: Size,
  pairs: Pairs,
) {
  require working.gave(job), working.is_for(job, at, pairs)
  require tenure.is_as_ruled(working.shortfall, at, pairs, working.case)
  claim rules.a_held_title_is_no_difference(at, job, working.case, pairs.paired)
  claim rules.a_title_held_throughout_is_no_difference(job, working.case)

  Working { case, .. } = working
  tenure.titles_are_as_written(at, pairs, case)
  if not job.replies.any(one => rules.has_title(one.reply, job.stated, case)) { return }
  if not rules.has_title_difference(job) { return }
  prove working.examined.any(finding => finding.field == :title and finding.verdict.is_discrepancy)
  prove working.dossier.replies.any(
    one => one.is_record() and one.has_title_of(working.dossier.stated)
  )
  prove working.shortfall is not none
  prove working.shortfall is some(brief) and brief.excuse is none
  prove rules.is_too_brief(:or_no_title, at, job.stated, case, pairs.paired)
  some_month_lacks_the_title(job, working, at, pairs)
}

proof fn some_month_lacks_the_title(job: JobReport, working: Working, at: Size, pairs: Pairs) {
  require working.is_shown_in(job), working.is_for(job, at, pairs)
  require rules.is_too_brief(:or_no_title, at, job.stated, working.case, pairs.paired)
  claim not rules.is_held_throughout(job, working.case)

  Working { case, .. } = working
  held = rules.months_held(:or_no_title, at, job.stated, case, pairs.paired)
  cover = job.stated.cover(case.stated_on)
  prove every one in job.replies {
    if rules.has_title(one.reply, job.stated, case) {
      held.has(one.reply.cover(case.stated_on).possible)
    }
  }

  what_brief_means(
    cover,
    held,
    rules.months_under_others(at, job.stated, case, pairs.paired),
    case.tolerances,
  )
}

proof fn what_brief_means(job: Cover, held: [Months], others: [Months], tolerances: Tolerances) {
  claim if rules.is_brief(job, held, others, tolerances) {
    tolerances.title_months > 0
      and not others.is_empty()
      and any month in job.sure.first..=job.sure.last { not dates.is_in(month, held) }
  }
}

pub proof fn blanks_verify_no_brief_title(
  job: JobReport,
  working: Working,
  at: Size,
  pairs: Pairs,
) {
  require working.gave(job), working.is_for(job, at, pairs)
  require tenure.is_as_ruled(working.shortfall, at, pairs, working.case)
  claim rules.blanks_verify_no_brief_title(at, job, working.case, pairs.paired)

  Working { case, .. } = working
  if not job.replies.any(one => rules.has_title(one.reply, job.stated, case)) { return }
  if not rules.may_be_too_brief(at, job.stated, case, pairs.paired) { return }
  may_be_brief_for_a_reason(at, job.stated, case, pairs.paired)
  prove working.shortfall is not none
  prove working.dossier.replies.any(one => one.is_record())
  prove working.examined[working.examined.size - 1].field == :title
  prove job.findings[working.examined.size - 1].field == :title
}

proof fn may_be_brief_for_a_reason(at: Size, job: Job, case: Case, paired: [List<Size>]) {
  require rules.may_be_too_brief(at, job, case, paired)
  claim case.tolerances.title_months > 0
  claim if rules.positions_for(at, case, paired) is [index] {
    not rules.has_title(case.replies[index], job, case)
  }

  what_brief_means(
    job.cover(case.stated_on),
    rules.months_held(:both_dates, at, job, case, paired),
    rules.months_open_to_others(at, job, case, paired),
    case.tolerances,
  )
}

pub proof fn brief_titles_are_found(job: JobReport, working: Working, at: Size, pairs: Pairs) {
  require working.gave(job), working.is_for(job, at, pairs)
  require tenure.is_as_ruled(working.shortfall, at, pairs, working.case)
  require is_unexcused_if_exact(job, working)
  claim rules.brief_titles_are_found(at, job, working.case, pairs.paired)

  Working { case, .. } = working
  Dossier { stated, replies, .. } = working.dossier
  if not job.replies.any(one => rules.has_title(one.reply, job.stated, case)) { return }
  if not rules.is_too_brief(:both_dates, at, job.stated, case, pairs.paired) { return }
  is_brief_for_a_reason(at, job.stated, case, pairs.paired)
  prove working.shortfall is not none
  prove working.dossier.replies.any(one => one.is_record())
  prove working.examined[working.examined.size - 1].field == :title
  prove job.findings[working.examined.size - 1].field == :title
  prove job.grade != :verified
  if not rules.is_answered_in_full(at, job, case, pairs.paired) { return }
  nothing_excuses_full_answers(job, working, at, pairs)
  if not job.replies.all(one => rules.gives(one.reply, :title)) or rules.has_undated_record(case) {
    return
  }

  prove replies == pairs.paired[at].map(index => pairs.replies[index])
  prove every i, one in pairs.replies {
    one.reply == case.replies[i] and (one.has_dates() or not one.is_record())
  }

  prove every i, one in replies {
    one.reply == job.replies[i].reply and one.is_as_written(case)
  }

  prove every i, one in replies {
    rules.gives(job.replies[i].reply, :title) and one.title is not none
  }

  prove tenure.has_nothing_missing(at, pairs)
  brief = working.shortfall else return
  title = job.findings[job.findings.size - 1]
  prove title.field == :title and brief.excuse is none
  prove finding_rules.is_graded_as(title.verdict, brief, case.tolerances)
  prove title.verdict.is_discrepancy
    and (title.verdict == :major) == (case.tolerances.different_title == :major)
}

pub proof fn verified_title_stands(job: JobReport, working: Working, at: Size, pairs: Pairs) {
  require working.gave(job), working.is_for(job, at, pairs)
  claim rules.verified_title_stands(at, job, working.case, pairs.paired)
  claim rules.blank_dates_verify_no_title(at, job, working.case, pairs.paired)

  if job.grade != :verified { return }
  a_verified_title_is_settled(job, working)
  title = working.examined.last() else return
  a_settled_title_stands(title, job, working, at, pairs)
}

spec fn settles_title(finding: Finding, working: Working) -> Bool {
  Working { case, .. } = working
  Dossier { stated, replies, shared, .. } = working.dossier
  finding_rules.is_title_finding(finding, stated, replies, shared, case.tolerances)
    and (finding.verdict is :agrees | :harmless
      or (finding.reported is none and not case.tolerances.requires_title))
}

proof fn a_verified_title_is_settled(job: JobReport, working: Working) {
  require working.gave(job), job.grade == :verified
  claim working.examined.last() is some(title) and settles_title(title, working)
  claim working.dossier.replies.any(one => rules.gives_both_dates(one.reply))

  Working { case, .. } = working
  Dossier { stated, replies, shared, .. } = working.dossier
  prove working.dossier.replies.any(one => one.is_record())
  prove working.examined.last() is some(title)
    and finding_rules.is_title_finding(title, stated, replies, shared, case.tolerances)

  prove every i, finding in working.examined {
    job.findings[i].is_same_or_withdrawn(finding)
      and if finding.field == :title {
        finding.verdict is :agrees | :harmless
          or (finding.reported is none and not working.case.tolerances.requires_title)
      }
  }
}

proof fn a_settled_title_stands(
  title: Finding,
  job: JobReport,
  working: Working,
  at: Size,
  pairs: Pairs,
) {
  require working.is_shown_in(job), working.is_for(job, at, pairs), settles_title(title, working)
  require working.dossier.replies.any(one => rules.gives_both_dates(one.reply))
  claim rules.verified_title_stands(at, job, working.case, pairs.paired)
  claim rules.blank_dates_verify_no_title(at, job, working.case, pairs.paired)

  prove every one in working.dossier.replies {
    if one.is_record() {
      one.has_title_of(working.dossier.stated)
        == rules.has_title(one.reply, job.stated, working.case)
    }
  } by {
    entries.has_title_as_written(one, working.dossier.stated, working.case)
  }
}

pub proof fn other_titles_need_a_promotion(
  job: JobReport,
  working: Working,
  at: Size,
  pairs: Pairs,
) {
  require working.gave(job), working.is_for(job, at, pairs)
  claim rules.other_titles_need_a_promotion(at, job, working.case, pairs.paired)

  Working { case, .. } = working
  Dossier { stated, replies, .. } = working.dossier
  if job.grade != :verified or not rules.has_only_other_titles(job, case) { return }
  prove every one in replies { not (one.is_record() and one.has_title_of(stated)) } by {
    entries.has_title_as_written(one, stated, case)
  }

  // No record has the title, so it can only have been waived.
  a_verified_title_is_settled(job, working)
  a_promotion_is_as_written(job, working, at, pairs)
}

proof fn a_promotion_is_as_written(job: JobReport, working: Working, at: Size, pairs: Pairs) {
  require working.is_shown_in(job), working.is_for(job, at, pairs)
  require finding_rules.is_promoted(working.dossier.replies, working.dossier.shared)
  claim rules.other_titles_need_a_promotion(at, job, working.case, pairs.paired)

  Working { case, .. } = working
  prove every one in job.replies {
    if sharing.is_followed(one.index, at, pairs) {
      rules.is_followed(one.index, at, job.stated, case, pairs.paired)
    }
  }
}

pub proof fn others_records_decide_nothing(
  job: JobReport,
  working: Working,
  at: Size,
  pairs: Pairs,
) {
  require working.gave(job), working.is_for(job, at, pairs)
  claim rules.others_records_decide_nothing(at, job, working.case, pairs.paired)

  if not rules.is_answered_for_others(job, working.case) { return }
  is_for_others_as_written(job, working, at, pairs)
  if working.second_job == :denied { is_denied_alone_as_written(job, working, at, pairs) }
}

proof fn is_denied_alone_as_written(job: JobReport, working: Working, at: Size, pairs: Pairs) {
  require working.is_shown_in(job), working.is_for(job, at, pairs), working.second_job == :denied
  claim rules.is_denied_alone(at, job, pairs.paired)
}

proof fn is_for_others_as_written(job: JobReport, working: Working, at: Size, pairs: Pairs) {
  require working.is_shown_in(job), working.is_for(job, at, pairs)
  claim (working.second_job is not none) == rules.is_answered_for_others(job, working.case)

  Working { case, .. } = working
  prove every i, index in pairs.paired[at] {
    job.replies[i].reply == pairs.replies[index].reply
      and if pairs.replies[index].is_record() {
        second_jobs.is_for_another(index, at, pairs)
          == rules.is_for_another(job.replies[i], job.stated, case)
      }
  } by {
    if pairs.replies[index].is_record() {
      is_for_another_as_written(job.replies[i], at, pairs, case)
    }
  }
}

proof fn is_for_another_as_written(one: Listed, at: Size, pairs: Pairs, case: Case) {
  require entries.are_of(case, pairs.jobs, pairs.replies), at < pairs.jobs.size
  require pairs.matched.size == pairs.jobs.size
  require matching.is_of(pairs.matched, pairs.jobs, pairs.replies, case.tolerances.harmless_months)
  require one.index < case.replies.size, one.reply == case.replies[one.index]
  require one.reply.outcome == :confirmed
  claim second_jobs.is_for_another(one.index, at, pairs)
    == rules.is_for_another(one, case.jobs[at], case)

  entries.has_title_as_written(pairs.replies[one.index], pairs.jobs[at], case)
  prove every other, stated in pairs.jobs {
    if stated.is_held_with(pairs.jobs[at]) {
      pairs.matched[other].has(one.index) == rules.matches(one.index, case.jobs[other], case)
    }
  } by {
    matching.matches_as_written(one.index, stated, pairs.jobs, pairs.replies, case)
  }
}

pub spec fn is_unexcused_if_exact(job: JobReport, working: Working) -> Bool {
  if working.second_job is none
      and working.dossier.replies.all(one => one.is_record())
      and working.dossier.replies.any(one => doubts.is_exact(one, working.dossier.stated)) {
    job.findings == working.examined
  }
}

proof fn nothing_excuses_full_answers(job: JobReport, working: Working, at: Size, pairs: Pairs) {
  require working.gave(job), working.is_for(job, at, pairs), is_unexcused_if_exact(job, working)
  require rules.is_answered_in_full(at, job, working.case, pairs.paired)
  claim finding_rules.is_plain(working.dossier) and working.second_job is none
  claim job.findings == working.examined

  Working { case, .. } = working
  Dossier { stated, replies, .. } = working.dossier
  prove every one in replies {
    one.sender.matches(stated.payer)
      == rules.is_one_company(one.reply.employer, job.stated.agency else job.stated.employer, case)
  } by {
    entries.is_from_payer_as_written(one, stated, case)
  }

  is_for_others_as_written(job, working, at, pairs)
}

pub proof fn full_answers_are_graded(job: JobReport, working: Working, at: Size, pairs: Pairs) {
  require working.gave(job), working.is_for(job, at, pairs), is_unexcused_if_exact(job, working)
  require tenure.is_as_ruled(working.shortfall, at, pairs, working.case)
  claim rules.full_answers_are_graded(at, job, working.case, pairs.paired)

  Working { case, shortfall, .. } = working
  Dossier { stated, replies, .. } = working.dossier
  if not rules.is_answered_in_full(at, job, case, pairs.paired) { return }
  prove every one in replies {
    one.has_title_of(stated) == rules.has_title(one.reply, job.stated, case)
  } by {
    entries.has_title_as_written(one, stated, case)
  }

  nothing_excuses_full_answers(job, working, at, pairs)
  one_reply_has_no_shortfall(job, working, at, pairs)
  prove job.findings.all(finding => {
    (finding.field == :title and shortfall is not none)
      or finding_rules.is_unexcused(finding, stated, replies, case.tolerances)
  })

  prove every finding in job.findings { rules.is_graded(finding, job, case) } by {
    cases finding.field
  }

  if job.replies is [one] and rules.bears_out(one.reply, job.stated, case) {
    prove every finding in job.findings { finding.verdict is :agrees | :harmless } by {
      cases finding.field
    }
  }
}

proof fn one_reply_has_no_shortfall(job: JobReport, working: Working, at: Size, pairs: Pairs) {
  require working.is_shown_in(job), working.is_for(job, at, pairs)
  require tenure.is_as_ruled(working.shortfall, at, pairs, working.case)
  claim if job.replies.size == 1 { working.shortfall is none }

  Working { case, shortfall, .. } = working
  if shortfall is none { return }
  if rules.is_too_brief(:both_dates, at, job.stated, case, pairs.paired) {
    is_brief_for_a_reason(at, job.stated, case, pairs.paired)
  } else {
    may_be_brief_for_a_reason(at, job.stated, case, pairs.paired)
  }
}

proof fn is_brief_for_a_reason(at: Size, job: Job, case: Case, paired: [List<Size>]) {
  require rules.is_too_brief(:both_dates, at, job, case, paired)
  claim case.tolerances.title_months > 0
  claim any index in rules.positions_for(at, case, paired) {
    not rules.has_title(case.replies[index], job, case)
  }

  what_brief_means(
    job.cover(case.stated_on),
    rules.months_held(:both_dates, at, job, case, paired),
    rules.months_under_others(at, job, case, paired),
    case.tolerances,
  )
}

// Records that reach both ends of a job, and have no break between them, confirm all of it.
pub proof fn verified_months_are_confirmed(job: JobReport, working: Working, paired: [List<Size>]) {
  require working.gave(job), rules.verified_dates_are_close(job, working.case, paired)
  claim rules.verified_months_are_confirmed(job, working.case)

  Working { case, .. } = working
  Dossier { stated, replies, .. } = working.dossier
  if job.grade != :verified { return }
  prove finding_rules.settles_dates(working.examined)
  months = stated.period.certain()
  harmless = case.tolerances.harmless_months
  dated = finding_rules.dated_records(replies)
  prove every one in dated { one.given_months().count() > 0 }
  prove replies.any(
    one => rules.gives(one.reply, :start) and one.given_months().first <= months.first + harmless
  )
  prove replies.any(
    one => rules.gives(one.reply, :end) and one.given_months().last >= months.last - harmless
  )
  prove every first in months.first..=months.last - harmless {
    job.replies.any(one => rules.confirms_some(one.reply, first, first + harmless, case))
  } by {
    run = Months { first, last: first + harmless }
    some_record_meets(run, stated, dated, case)
    prove replies.any(one => rules.confirms_some(one.reply, first, first + harmless, case))
  }
}

proof fn some_record_meets(run: Months, stated: Stated, dated: [Received], case: Case) {
  require finding_rules.has_no_break(stated, dated, case.tolerances)
  require stated.period.certain().first <= run.first, run.last <= stated.period.certain().last
  require run.count() > case.tolerances.harmless_months
  require dated.all(one => one.given_months().count() > 0)
  require dated.any(one => one.given_months().first <= run.last)
  require dated.any(one => run.first <= one.given_months().last)
  claim dated.any(
    one => one.given_months().first <= run.last and run.first <= one.given_months().last
  )

  // If no record met the run, it would be a break that's too long to be harmless.
  prove not finding_rules.is_break(run, stated, dated.map(record => record.given_months()))
}
