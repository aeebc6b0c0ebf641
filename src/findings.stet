// What was found about each part of a job, and the grade that the findings add up to.
import ./cases { Tolerances }

pub type Field = employer | start | end | continuity | title

pub table Verdict | is_discrepancy: Bool {
  agrees          | false
  harmless        | false
  unconfirmed     | false
  minor           | true
  major           | true
}

// `stated` and `reported` are the two versions, as each side wrote them.
pub data Finding {
  field: Field,
  verdict: Verdict,
  stated: Text,
  reported: Text?,
  note: Text? = none,
}

pub table Grade    | label: Str {
  verified         | "verified"
  minor_difference | "minor difference"
  major_difference | "major difference"
  unverified       | "unverified"
}

pub fn verdict_for(months_apart: Size, tolerances: Tolerances) -> Verdict {
  claim (result == :agrees) == (months_apart == 0)
  claim result.is_discrepancy == (months_apart > tolerances.harmless_months)
  claim (result == :major) == (months_apart > tolerances.minor_months)
  claim result != :unconfirmed

  if months_apart == 0 { return :agrees }
  if months_apart <= tolerances.harmless_months { return :harmless }
  if months_apart <= tolerances.minor_months { :minor } else { :major }
}

// A difference outranks an open point, since the candidate can answer it now.
pub fn grade_of(findings: [Finding], tolerances: Tolerances) -> Grade {
  if findings.any(finding => finding.verdict == :major) { return :major_difference }
  if findings.any(finding => finding.verdict == :minor) { return :minor_difference }
  is_open = findings.any(finding => {
    finding.verdict == :unconfirmed and (finding.field != :title or tolerances.requires_title)
  })

  if is_open { :unverified } else { :verified }
}
