// A main job that spans promotions, which Acme confirms role by role, and a second job beside it.
import ./cases { Case, Job, NoRecordGrade, Reply, Tolerances }
import ./findings { Grade }
import ./references { compare }
import ./reports { expect_of }
import ./samples { Length, Title, case_of, date, job, record, reply, reply_in_years }

type Slack = Int where 0 <= it <= 3
type Offset = Int where -30 <= it <= 80

// Its record starts `late` months after the one before it ends, if the client allows that.
data Role { title: Title?, months: Length, late: Slack, in_years: Bool, has_agency: Bool }
type Roles = List<Role> where 1 <= it.size <= 4

data TwoJobs {
  roles: Roles,
  stated_role: Size,
  second_first: Offset,
  second_months: Length,
  harmless_months: Slack,
}

const origin = 2010 * 12

// It's none unless the jobs are held at once, and have different dates.
fn TwoJobs.case(self) -> Case? {
  var replies = List<Reply>(), next = origin
  for at, role in @roles {
    first = next + min(role.late, @harmless_months)
    next = first + role.months
    title = if at == @stated_role % @roles.size { "Director" } else { role.title?.name else "" }
    (employer, client) = if role.has_agency { ("Hays", "Acme") } else { ("Acme", "") }
    given = record(employer, title, date(first, false), date(next - 1, false), client)
    replies.push(reply_in_years(given, role.in_years, role.in_years))
  }

  (first, last) = (origin + @second_first, origin + @second_first + @second_months - 1)
  if min(last, next - 1) <= max(first, origin) or (first, last) == (origin, next - 1) {
    return none
  }

  jobs: List<Job> = [
    job("Acme", "Director", date(origin, false), date(next - 1, false)),
    job("Acme", "Tutor", date(first, false), date(last, false)),
  ]

  Case { ..case_of(jobs, replies), tolerances: Tolerances { harmless_months: @harmless_months } }
}

fn expect_second(case: Case, grade: Grade) {
  report = compare(case)
  expect_of(report, report.jobs[1].grade == grade)
}

test "a second job that nobody answered about is unverified, however the main job is listed" (
  two: TwoJobs,
) {
  case = two.case() else return
  expect_second(case, :unverified)
}

test "a second job that Acme has no record of is graded as it would be alone" (
  two: TwoJobs,
  no_record: NoRecordGrade,
) {
  var case = two.case() else return
  second = case.jobs[1]
  denial = reply("Acme", :no_record, "{second.start}", "{second.end}")
  case.replies.push(denial)
  case.tolerances.no_record = no_record
  expect_second(case, compare(Case { ..case, jobs: [second], replies: [denial] }).jobs[0].grade)
}
