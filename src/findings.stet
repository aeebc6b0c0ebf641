// What was found about each part of a job, and the grade that the findings add up to.
import json { Json }
import ./cases { Tolerances }
import ./dates { Month, Months }

pub type Field = employer | start | end | continuity | title

pub table Verdict | is_discrepancy: Bool {
  agrees          | false
  harmless        | false
  unconfirmed     | false
  minor           | true
  major           | true
}

// `stated` and `reported` are the two versions, as each side wrote them.
pub data Finding {
  field: Field,
  verdict: Verdict,
  stated: Text,
  reported: Text?,
  note: Text? = none,
  // The months in which the employer's version says that the candidate wasn't there, if any.
  absence: Months? = none,
}

pub Finding is Json { skip absence }

// Whether this leaves nothing to answer or to confirm.
pub fn Finding.is_settled(self) -> Bool { @verdict is :agrees | :harmless }

// Whether this is a difference that says the candidate wasn't there in this month.
pub fn Finding.denies(self, month: Month) -> Bool {
  @verdict.is_discrepancy and @absence is some(months) and months.has(month)
}

// Withdraws a discrepancy if there's a missing answer that could explain it.
pub fn Finding.unless(take self, excuse: Str?) -> Finding {
  if @verdict.is_discrepancy and excuse is some(note) { @left_unconfirmed(note) } else { self }
}

pub fn Finding.left_unconfirmed(take self, note: Str) -> Finding {
  Finding { ..self, verdict: :unconfirmed, note: "{note}" }
}

// Whether this is the same finding, or is that discrepancy withdrawn.
pub spec fn Finding.is_same_or_withdrawn(self, was: Finding) -> Bool {
  (@field, @stated, @reported, @absence) == (was.field, was.stated, was.reported, was.absence)
    and (@verdict == was.verdict or (was.verdict.is_discrepancy and @verdict == :unconfirmed))
}

pub table Grade    | label: Str {
  verified         | "verified"
  minor_difference | "minor difference"
  major_difference | "major difference"
  unverified       | "unverified"
}

pub fn verdict_for(months_apart: Size, tolerances: Tolerances) -> Verdict {
  claim (result == :agrees) == (months_apart == 0)
  claim result.is_discrepancy == (months_apart > tolerances.harmless_months)
  claim (result == :major) == (months_apart > tolerances.minor_months)
  claim result != :unconfirmed

  if months_apart == 0 { return :agrees }
  if months_apart <= tolerances.harmless_months { return :harmless }
  if months_apart <= tolerances.minor_months { :minor } else { :major }
}

// A difference outranks an open point, since the candidate can answer it now.
pub fn grade_of(findings: [Finding], tolerances: Tolerances) -> Grade {
  if findings.any(finding => finding.verdict == :major) { return :major_difference }
  if findings.any(finding => finding.verdict == :minor) { return :minor_difference }
  if findings.any(finding => finding.is_open(tolerances)) { :unverified } else { :verified }
}

// Many employers only give dates, so a client may do without a title that nobody contradicts.
fn Finding.is_open(self, tolerances: Tolerances) -> Bool {
  is_waived = @field == :title and @reported is none and not tolerances.requires_title
  @verdict == :unconfirmed and not is_waived
}

pub fn unconfirmed(field: Field, stated: Str, note: Str) -> Finding {
  Finding { field, verdict: :unconfirmed, stated, reported: none, note: "{note}" }
}
