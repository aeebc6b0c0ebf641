// Generated careers at one company, and one reply about them that leaves a date blank.
import ./cases { Case, Job, Reply, Tolerances }
import ./findings { Field }
import ./references { compare }
import ./samples { Title, case_of, date, job, record }

table Precision | is_year: Bool {
  month         | false
  year          | true
}

type Ending = on(Precision) | present

// A negative gap overlaps the job before.
type Gap = Int where -12 <= it <= 12
type Length = Int where 1 <= it <= 20
type Slack = Int where 0 <= it <= 3

data Stint { title: Title, gap: Gap, months: Length, start: Precision, end: Ending, is_temp: Bool }

type Stints = List<Stint> where it.size <= 4
type Blank = start | end

data Answer { is_from_agency: Bool, title: Title?, blank: Blank, precision: Precision }

const career_start = 2023 * 12

fn jobs_of(stints: [Stint]) -> List<Job> {
  var jobs = List<Job>(), next = career_start
  for stint in stints {
    first = next + stint.gap
    next = first + stint.months
    end = if stint.end is :on(precision) { date(next - 1, precision.is_year) } else { "present" }
    agency = if stint.is_temp { "Hays" } else { "" }
    jobs.push(job("Acme", stint.title.name, date(first, stint.start.is_year), end, agency))
  }

  jobs
}

// Every month or year from well before the jobs to well after them.
fn dates_around(stints: [Stint], precision: Precision) -> List<Text> {
  first = career_start + stints.sum(stint => min(stint.gap + 1, 0)) - 16
  last = career_start + stints.sum(stint => max(stint.gap + stint.months, 0)) + 16
  var dates = List.filled_by(last - first + 1, at => date(first + at, precision.is_year))
  dates.dedup()
  dates
}

// The reply, with `filler` in its blank. It's none if it would end before it starts.
fn Answer.reply(self, given: Str, filler: Str = "") -> Reply? {
  (start, end) = if @blank == :end { (given, filler) } else { (filler, given) }
  if start == "present" or (end != "" and start > "{end}-99") { return none }
  title = if @title is some(one) { one.name } else { "" }
  if @is_from_agency {
    record("Hays", title, start, end, client: "Acme")
  } else {
    record("Acme", title, start, end)
  }
}

fn differences(jobs: List<Job>, reply: Reply, harmless_months: Slack) -> List<Field> {
  compare(Case { ..case_of(jobs, [reply]), tolerances: Tolerances { harmless_months } }).jobs
    .flat_map(one => one.findings.filter(finding => finding.verdict.is_discrepancy))
    .map(finding => finding.field)
}

test "a reply that gives no difference gives none with a date left blank" (
  stints: Stints,
  answer: Answer,
  slack: Slack,
) {
  set_time_limit(120s)
  jobs = jobs_of(stints)
  fillers = dates_around(stints, :month) + dates_around(stints, :year) + ["present"]
  for given in dates_around(stints, answer.precision) + ["present"] {
    partial = answer.reply(given) else continue
    if differences(jobs, partial, slack).is_empty() { continue }
    for filler in fillers {
      complete = answer.reply(given, filler) else continue
      expect not differences(jobs, complete, slack).is_empty()
    }
  }
}

test "a date that's near no job's is still a difference when the other is blank" (
  stints: Stints,
  answer: Answer,
  slack: Slack,
) {
  if stints.is_empty() { return }
  jobs = jobs_of(stints.map(stint => Stint { ..stint, is_temp: false }))
  stated_on = case_of([], []).stated_on
  field: Field = if answer.blank == :end { :start } else { :end }
  for given in dates_around(stints, answer.precision) + ["present"] {
    partial = Answer { ..answer, is_from_agency: false }.reply(given) else continue
    if jobs.all(one => one.period(stated_on).distance(partial.period(stated_on)) > slack) {
      expect differences(jobs, partial, slack).has(field)
    }
  }
}
