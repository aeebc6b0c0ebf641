// The rule on a job whose records are all of other jobs that were held at once with it.
//
// An employer that confirms a main job may say nothing of a second one beside it. The second job
// still gets those records by their dates, but they neither verify it nor count against it.
import ./dates { Month }
import ./dossiers { Dossier }
import ./employers
import ./entries { Received, Stated }
import ./finding_rules { are_date_findings, is_fair }
import ./findings { Finding, unconfirmed }
import ./pairs { Pairs }
import ./rules { gives }
import ./silence
import ./titles

// Such a job is `denied` if it has a "no record" that's dated, and went to no other job.
pub type SecondJob = unanswered | denied

const of_other_jobs = "each record is of another job that was held at the same time"

// Returns none unless the job has records, and each is of another.
pub fn recognize(job: Size, pairs: Pairs) -> SecondJob? {
  proved require pairs.has_job(job) and pairs.matched.size == pairs.jobs.size
  claim is_recognized_as(result, job, pairs)

  records = pairs.records_of(job)
  if records.is_empty() or not records.all(index => is_for_another(index, job, pairs)) {
    return none
  }

  if is_denied_alone(job, pairs) { :denied } else { :unanswered }
}

// Whether the record lacks this job's title, and matches another that was held at once with it.
pub fn is_for_another(index: Size, job: Size, pairs: Pairs) -> Bool {
  proved require index < pairs.replies.size and job < pairs.jobs.size
  proved require pairs.matched.size == pairs.jobs.size

  stated = pairs.jobs[job]
  not pairs.replies[index].has_title_of(stated)
    and any at, other in pairs.jobs { other.is_held_with(stated) and pairs.matched[at].has(index) }
}

fn is_denied_alone(job: Size, pairs: Pairs) -> Bool {
  proved require pairs.has_job(job)

  pairs.paired[job].any(index => {
    one = pairs.replies[index]
    one.reply.outcome == :no_record and one.has_dates() and not pairs.is_shared(index, job)
  })
}

// All of the job's findings. `on_dates` has those that its records would give its dates.
pub fn SecondJob.findings(self, dossier: Dossier, on_dates: [Finding]) -> List<Finding> {
  proved require are_date_findings(on_dates, dossier)
  claim rules.has_every_part(result) and result.all(finding => is_fair(finding, dossier))

  [@employer(dossier)]
    + on_dates.map(date => date.unless(of_other_jobs))
    + [titles.without_comparing(dossier, of_other_jobs)]
}

fn SecondJob.employer(self, dossier: Dossier) -> Finding {
  claim result.field == :employer and is_fair(result, dossier)
  claim if result.verdict.is_discrepancy { self == :denied }
  claim if result.is_settled() { dossier.replies.any(one => gives(one.reply, :title)) }

  if self == :denied {
    rest = dossier.replies.filter(one => not one.is_record())
    proof open_months_stay_open(
      dossier.stated, dossier.replies, rest, dossier.tolerances.harmless_months,
    )
    return employers.without_records(dossier.stated, rest, dossier.tolerances)
  }

  // With no title to leave unconfirmed, the records would verify the job.
  if dossier.records.all(record => record.reply.given_title() is none) {
    return unconfirmed(:employer, dossier.stated.job.company(), of_other_jobs)
  }

  employers.compare_employer(dossier.stated, dossier.records)
}

pub spec fn is_recognized_as(found: SecondJob?, job: Size, pairs: Pairs) -> Bool {
  if not pairs.has_job(job) or pairs.matched.size != pairs.jobs.size { return false }
  is_second = pairs.paired[job].any(index => pairs.replies[index].is_record())
    and every index in pairs.paired[job] {
      if pairs.replies[index].is_record() { is_for_another(index, job, pairs) }
    }

  (found is not none) == is_second and if found == :denied { is_denied_alone(job, pairs) }
}

// A month that's open stays so if the job's records are left out.
proof fn open_months_stay_open(
  stated: Stated,
  replies: [Received],
  rest: [Received],
  harmless_months: Size,
) {
  require rest == replies.filter(one => not one.is_record())
  claim every month: Month {
    if silence.is_open(month, stated, replies, harmless_months) {
      silence.is_open(month, stated, rest, harmless_months)
    }
  }
}
