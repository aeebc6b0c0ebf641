// Compares one stated job with the replies that were paired with it. Each part of the job has a
// module of its own, and finding_rules.stet spells out the claims.
import ./continuity
import ./dossiers { Dossier }
import ./edges
import ./employers
import ./finding_rules {
  are_date_findings, bears_out_dates, excuses_nothing, has_its_parts, has_title, is_fair, is_plain,
  judges_title, leaves_second_job_open, only_denials_differ_on_the_employer, settles_dates,
}
import ./findings { Finding }
import ./second_jobs { SecondJob }
import ./tenure { Shortfall }
import ./titles

// `shortfall` is from tenure.stet, and `second_job` from second_jobs.stet.
pub fn examine(dossier: Dossier, shortfall: Shortfall?, second_job: SecondJob?) -> List<Finding> {
  proved require if shortfall is not none {
    second_job is none and has_title(dossier.stated, dossier.replies)
  }

  claim has_its_parts(result, dossier) and result.all(finding => is_fair(finding, dossier))
  claim only_denials_differ_on_the_employer(result, dossier, second_job)
  claim if settles_dates(result) { bears_out_dates(dossier) }
  claim every finding in result {
    if finding.field == :title { judges_title(finding, dossier, shortfall) }
  }

  claim if second_job is not none { leaves_second_job_open(result) }
  claim if second_job is none and is_plain(dossier) { excuses_nothing(result, dossier, shortfall) }

  Dossier { stated, replies, records, tolerances, .. } = dossier
  if records.is_empty() {
    return [employers.without_records(stated, replies, tolerances)]
  }

  compared = compare_dates(dossier)
  on_dates = continuity.with_blank_edge(compared, dossier)
  if second_job is some(second) { return second.findings(dossier, on_dates) }

  // What `with_blank_edge` adds leaves no month open, so it mustn't excuse the title.
  title = titles.compare_title(dossier, compared, shortfall)
  [employers.compare_employer(stated, records)] + on_dates + [title]
}

// The findings on the start and the end, and then any on what lies between them.
fn compare_dates(dossier: Dossier) -> List<Finding> {
  claim are_date_findings(result, dossier)

  ends: List<Finding> = [edges.compare_edge(:start, dossier), edges.compare_edge(:end, dossier)]
  between = continuity.compare_continuity(dossier, ends)
  ends + between
}
