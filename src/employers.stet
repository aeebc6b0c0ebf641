// Compares the company that a job states with those that answered.
import ./cases { Tolerances }
import ./dates
import ./entries { Received, Stated }
import ./finding_rules { denies_no_open_month }
import ./findings { Finding, Verdict, unconfirmed }
import ./silence

// The one finding for a job that no reply confirms.
pub fn without_records(stated: Stated, replies: [Received], tolerances: Tolerances) -> Finding {
  claim denies_no_open_month(result, stated, replies, tolerances)

  denial = replies.first_where(received => received.reply.outcome == :no_record)
    else return unconfirmed(:employer, stated.job.company(), "no answer")

  verdict: Verdict = match tolerances.no_record {
    :unverified => :unconfirmed
    :minor => :minor
    :major => :major
  }

  waiting = silence.pending(stated, replies, tolerances.harmless_months, has_overlap: false)
  Finding {
    field: :employer,
    verdict,
    stated: stated.job.company(),
    reported: "no record at {denial.reply.employer}",
    absence: dates.any_month,
  }.unless(silence.excuse(waiting, stated.period.possible()))
}

// The records were paired by company, so their names can only differ harmlessly.
pub fn compare_employer(stated: Stated, records: [Received]) -> Finding {
  claim result.field == :employer and result.verdict is :agrees | :harmless
  claim result.stated == stated.job.company()

  var companies = Set<Text>()
  for record in records { companies.add(record.reply.company()) }
  company = stated.job.company()
  reported = companies.keys().join(", ")
  if reported == company {
    return Finding { field: :employer, verdict: :agrees, stated: company, reported }
  }

  has_agency =
    stated.job.agency is not none or records.any(record => record.reply.client is not none)
  note = if has_agency { "placed by an agency" } else { "another name for the company" }
  Finding { field: :employer, verdict: :harmless, stated: company, reported, note }
}
