// The library's entry point: `compare` takes a Case and returns its Report.
import json { Json }
import ./cases { Case, Job, Reply }
import ./dossiers { Dossier }
import ./doubts
import ./entries { Entries }
import ./findings { Finding, Grade }
import ./grading
import ./lemmas { Working }
import ./matching
import ./pairing
import ./pairs { Pairs }
import ./rules
import ./screening { Timeline }
import ./screening_rules
import ./second_jobs
import ./sharing
import ./tenure

// The jobs are in the order that the candidate stated them.
pub data Report {
  jobs: List<JobReport>,
  unmatched: List<Listed>,
  screening: Timeline? = none,
  // The records that each job would have too, if its agency didn't deny the placement.
  set_aside: List<List<Size>> = [],
}

pub Report is Json { skip set_aside }

pub data JobReport { stated: Job, grade: Grade, findings: List<Finding>, replies: List<Listed> }

// A reply, and its position in the case.
pub data Listed { index: Size, reply: Reply }

pub fn compare(case: Case) -> Report {
  // Every job is reported once, as it was stated.
  claim result.jobs.size == case.jobs.size
  claim every at, job in result.jobs { job.stated == case.jobs[at] }

  // Every reply is either paired or unmatched, and is shown as it was given.
  claim every index in 0..case.replies.size {
    (any job in result.jobs { lists(job.replies, index) }) != lists(result.unmatched, index)
  }

  claim every job in result.jobs { are_from(job.replies, case) }
  claim are_from(result.unmatched, case)

  // rules.stet spells these out.
  claim every job in result.jobs { rules.silence_is_no_discrepancy(job) }
  claim every job in result.jobs { rules.open_months_are_not_denied(job, case) }
  claim every job in result.jobs { rules.blanks_are_unconfirmed(job) }
  claim every job in result.jobs { rules.years_agree(job) }
  claim every job in result.jobs { rules.replies_are_about_it(job, case) }
  claim every job in result.jobs { rules.denied_placements_need_the_client(job, case) }
  claim result.set_aside.size == case.jobs.size and every at, job in result.jobs {
    rules.only_denials_set_aside(result.set_aside[at], job, case)
  }

  claim every job in result.jobs { rules.verified_has_both_dates(job) }
  claim every at, job in result.jobs {
    rules.verified_dates_are_close(job, case, rules.pairing_for(at, result))
  }

  claim every job in result.jobs { rules.verified_months_are_confirmed(job, case) }
  claim every at, job in result.jobs {
    rules.verified_title_stands(at, job, case, rules.pairing_for(at, result))
  }

  claim every at, job in result.jobs {
    rules.blank_dates_verify_no_title(at, job, case, rules.pairing_for(at, result))
  }

  claim every at, job in result.jobs {
    rules.other_titles_need_a_promotion(at, job, case, rules.pairing_for(at, result))
  }

  claim every at, job in result.jobs {
    rules.full_answers_are_graded(at, job, case, rules.pairing_for(at, result))
  }

  claim every at, job in result.jobs {
    rules.others_records_decide_nothing(at, job, case, rules.pairing_for(at, result))
  }

  claim every at, job in result.jobs {
    rules.a_held_title_is_no_difference(at, job, case, rules.pairing_for(at, result))
  }

  claim every job in result.jobs { rules.a_title_held_throughout_is_no_difference(job, case) }
  claim every at, job in result.jobs {
    rules.brief_titles_are_found(at, job, case, rules.pairing_for(at, result))
  }

  claim every at, job in result.jobs {
    rules.blanks_verify_no_brief_title(at, job, case, rules.pairing_for(at, result))
  }

  claim every job in result.jobs { rules.versions_are_as_written(job) }
  claim every job in result.jobs { rules.every_part_is_compared(job) }
  claim every job in result.jobs { rules.grade_follows_findings(job) }

  // A period is screened just if that's asked for. screening_rules.stet has its rules.
  claim (result.screening is none) == (case.screening is none)
  claim if case.screening is some(asked) and result.screening is some(timeline) {
    screening_rules.all_hold(timeline, case, asked, result.jobs)
  }

  both = Entries.new(case)
  found = pairing.pair(both.jobs, both.replies, case.tolerances.harmless_months)
  matched = matching.match_all(both.jobs, both.replies, case.tolerances.harmless_months)

  // Most jobs set nothing aside, and so see the same pairing. One copy does for all of those.
  common = found.with_set_aside()
  jobs = List.filled_by(both.jobs.size, at => {
    paired: [List<Size>] = if found.set_aside[at].is_empty() { common } else { found.seen_from(at) }
    pairs = Pairs { jobs: both.jobs, replies: both.replies, paired, homes: found.homes, matched }
    report_on(at, pairs, case)
  })

  prove every at, job in jobs {
    rules.denied_placements_need_the_client(job, case)
      and rules.only_denials_set_aside(found.set_aside[at], job, case)
  } by {
    lemmas.denials_are_heeded(job, found.paired[at], found.set_aside[at], both.jobs[at], both, case)
  }

  timeline = case.screening.map(asked => screening.screen(case, asked, jobs))
  report = Report {
    jobs,
    unmatched: listed(pairing.unmatched(found.paired, case.replies.size), case.replies),
    screening: timeline,
    set_aside: copy found.set_aside,
  }

  prove rules.pairing_of(report) == found.paired
  prove every at in 0..report.jobs.size {
    rules.pairing_for(at, report) == rules.seen_from(at, found.paired, found.set_aside)
  }

  prove every index in 0..case.replies.size {
    (any job in report.jobs { lists(job.replies, index) })
      == found.paired.any(indexes => indexes.has(index))
  }

  report
}

fn report_on(at: Size, pairs: Pairs, case: Case) -> JobReport {
  proved require entries.are_of(case, pairs.jobs, pairs.replies)
  proved require matching.is_of(
    pairs.matched, pairs.jobs, pairs.replies, case.tolerances.harmless_months,
  )
  proved require pairs.matched.size == case.jobs.size
  proved require at < case.jobs.size and pairs.paired.size == case.jobs.size
  proved require every index in pairs.paired[at] {
    index < case.replies.size and pairs.replies[index].is_about(pairs.jobs[at])
  }

  claim result.stated == case.jobs[at]
  claim every index: Size { lists(result.replies, index) == pairs.paired[at].has(index) }
  claim result.replies.map(one => one.index) == pairs.paired[at]
  claim are_from(result.replies, case)
  claim rules.silence_is_no_discrepancy(result)
  claim rules.open_months_are_not_denied(result, case)
  claim rules.blanks_are_unconfirmed(result)
  claim rules.years_agree(result)
  claim rules.replies_are_about_it(result, case)
  claim rules.verified_has_both_dates(result)
  claim rules.verified_dates_are_close(result, case, pairs.paired)
  claim rules.verified_months_are_confirmed(result, case)
  claim rules.verified_title_stands(at, result, case, pairs.paired)
  claim rules.blank_dates_verify_no_title(at, result, case, pairs.paired)
  claim rules.other_titles_need_a_promotion(at, result, case, pairs.paired)
  claim rules.full_answers_are_graded(at, result, case, pairs.paired)
  claim rules.others_records_decide_nothing(at, result, case, pairs.paired)
  claim rules.a_held_title_is_no_difference(at, result, case, pairs.paired)
  claim rules.a_title_held_throughout_is_no_difference(result, case)
  claim rules.brief_titles_are_found(at, result, case, pairs.paired)
  claim rules.blanks_verify_no_brief_title(at, result, case, pairs.paired)
  claim rules.versions_are_as_written(result)
  claim rules.every_part_is_compared(result)
  claim rules.grade_follows_findings(result)

  tolerances = case.tolerances
  shared = sharing.shared_parts(at, pairs, tolerances.harmless_months)
  shortfall = tenure.shortfall(at, pairs, shared, case)
  second_job = second_jobs.recognize(at, pairs)
  dossier = Dossier(pairs.jobs[at], pairs.replies_of(at), shared, tolerances)
  examined = grading.examine(dossier, shortfall, second_job)
  spec working = Working { case, dossier, shortfall, second_job, examined }
  found = doubts.withdraw(examined, pairs, at, tolerances)
  job = JobReport {
    stated: case.jobs[at],
    grade: findings.grade_of(found, tolerances),
    findings: found,
    replies: listed(pairs.paired[at], case.replies),
  }

  proof lemmas.silence_is_no_discrepancy(job, working)
  proof lemmas.open_months_are_not_denied(job, working)
  proof lemmas.years_agree(job, working)
  proof lemmas.replies_are_about_it(job, working)
  proof lemmas.full_answers_are_graded(job, working, at, pairs)
  proof lemmas.others_records_decide_nothing(job, working, at, pairs)
  proof lemmas.a_held_title_is_no_difference(job, working, at, pairs)
  proof lemmas.brief_titles_are_found(job, working, at, pairs)
  proof lemmas.blanks_verify_no_brief_title(job, working, at, pairs)
  proof lemmas.versions_are_as_written(job, working)
  proof lemmas.grade_follows_findings(job, working)
  proof lemmas.verified_dates_are_close(job, working, at, pairs)
  proof lemmas.verified_months_are_confirmed(job, working, pairs.paired)
  proof lemmas.verified_title_stands(job, working, at, pairs)
  proof lemmas.other_titles_need_a_promotion(job, working, at, pairs)
  job
}

fn listed(indexes: [Size], replies: [Reply]) -> List<Listed> {
  indexes.map(index => Listed { index, reply: replies[index] })
}

spec fn lists(replies: [Listed], index: Int) -> Bool {
  any one in replies { one.index == index }
}

spec fn are_from(replies: [Listed], case: Case) -> Bool {
  every one in replies {
    one.index < case.replies.size and one.reply == case.replies[one.index]
  }
}
