// Checks `title_months` on generated jobs that span promotions. The slow model is written from
// README.md's words, and goes through the job a month at a time.
import ./cases { Case, Job, Reply, TitleGrade, Tolerances }
import ./findings { Finding }
import ./references { JobReport, compare }
import ./reports { expect_of }
import ./samples { Title, case_of, date, job, job_in_years, record, reply_in_years }

const present = 2027 * 12
type Length = Int where 1 <= it <= 14
type Shift = Int where -2 <= it <= 2
type Harmless = Int where 0 <= it <= 3
type Required = Int where 0 <= it <= 30

// A role starts `shift` months later than it would if it came straight after the one before.
data Role { title: Title, months: Length, shift: Shift, has_agency: Bool }
type Roles = List<Role> where 1 <= it.size <= 5

// The candidate states one job for all of the roles, and `next` takes its last months from it.
data History {
  title: Title,
  roles: Roles,
  late: Shift,
  is_current: Bool,
  next: (Title, Length)?,
  harmless_months: Harmless,
  title_months: Required,
  different_title: TitleGrade,
}

fn History.case(self) -> Case {
  first = present + 1 - @roles.sum(role => role.months)
  var replies = List<Reply>(), from = first
  for role in @roles {
    last = from + role.months - 1
    start = date(min(from + role.shift, last), false)
    end = if @is_current and last == present { "present" } else { date(last, false) }
    (employer, client) = if role.has_agency { ("Hays", "Acme") } else { ("Acme", "") }
    replies.push(record(employer, role.title.name, start, end, client))
    from = last + 1
  }

  stated_first = min(first + @late, present)
  start = date(stated_first, false)
  end = if @is_current { "present" } else { date(present, false) }
  jobs: List<Job> = if @next is some((title, months)) and present - months >= stated_first {
    [
      job("Acme", @title.name, start, date(present - months, false)),
      job("Acme", title.name, date(present - months + 1, false), end),
    ]
  } else {
    [job("Acme", @title.name, start, end)]
  }

  History { harmless_months, title_months, different_title, .. } = self
  Case {
    ..case_of(jobs, replies),
    equivalent_titles: [["analyst", "manager"]],
    tolerances: Tolerances { harmless_months, title_months, different_title },
  }
}

fn month_of(written: Str) -> Int {
  if written == "present" { return present }
  parts = written.split('-').map(part => part.to_int() else panic("not a date"))
  parts[0] * 12 + parts[1] - 1
}

fn gives_month(reply: Reply, month: Int) -> Bool {
  (some(start), some(end)) = (reply.start, reply.end) else panic("a date is blank")
  month_of("{start}") <= month <= month_of("{end}")
}

// The months that the title was held, if they make it a difference. `later` has the jobs that
// follow.
fn model(one: JobReport, later: [JobReport], tolerances: Tolerances) -> Int? {
  is_clerk = one.stated.title == "clerk"
  same = one.replies.filter(listed => (listed.reply.title == "clerk") == is_clerk)
  others = one.replies.filter(
    listed => not same.has(listed) and not later.any(next => next.replies.has(listed))
  )
  if same.is_empty() { return none }

  var held = 0, remaining = 0
  for month in month_of("{one.stated.start}")..=month_of("{one.stated.end}") {
    if same.any(listed => gives_month(listed.reply, month)) {
      held += 1
    } else if others.any(listed => gives_month(listed.reply, month)) {
      remaining += 1
    }
  }

  if held < tolerances.title_months and remaining > tolerances.harmless_months {
    held
  } else {
    none
  }
}

fn title_of(one: JobReport) -> Finding? { one.findings.first_where(found => found.field == :title) }

test "each title is as the model says, once every employer has answered" (history: History) {
  for title_months in [history.title_months, 3, 12, 30] {
    case = History { ..history, title_months }.case()
    before = compare(History { ..history, title_months: 0 }.case())
    for at, one in compare(case).jobs {
      if not one.replies.any(listed => listed.reply.employer == "Acme") { continue }
      was = title_of(before.jobs[at]) else panic("no title")
      expected = if model(one, before.jobs[at + 1..], case.tolerances) is some(held) {
        Finding {
          ..was,
          verdict: if history.different_title == :major { :major } else { :minor },
          note: if held == 1 { "held for 1 month" } else { "held for {held} months" },
        }
      } else {
        was
      }

      expect title_of(one) == expected
    }
  }
}

// One way to know less about a reply.
type Loss = title | start | end | dates | everything | start_month | end_month | answer

fn Loss.applied(self, reply: Reply) -> Reply {
  match self {
    :title => Reply { ..reply, title: none }
    :start => Reply { ..reply, start: none }
    :end => Reply { ..reply, end: none }
    :dates => Reply { ..reply, start: none, end: none }
    :everything => Reply { ..reply, title: none, start: none, end: none }
    :start_month => reply_in_years(reply, true, false)
    :end_month => reply_in_years(reply, false, true)
    :answer => Reply { ..reply, outcome: :declined, title: none }
  }
}

fn expect_not_too_brief(case: Case) {
  report = compare(case)
  is_brief = title_of(report.jobs[0]) is some(title)
    and title.verdict.is_discrepancy
    and (title.note else "").starts_with("held for")
  expect_of(report, not is_brief)
}

test "no blank, year or refusal makes a title too brief" (
  history: History,
  losses: [Loss?; 5],
  in_years: (Bool, Bool),
) {
  // The client asks for as much as the complete replies allow.
  roles = history.roles.map(role => Role { ..role, shift: 0 })
  var case = History { ..history, roles, late: 0, next: none, title_months: 30 }.case()
  if model(compare(case).jobs[0], [], case.tolerances) is some(held) {
    case.tolerances.title_months = held
  }

  for at, edit reply in case.replies {
    if losses[at] is some(loss) { reply = loss.applied(reply) }
  }

  expect_not_too_brief(case)
  case.jobs[0] = job_in_years(case.jobs[0], in_years.0, in_years.1)
  expect_not_too_brief(case)
}

// One way to leave part of a record blank.
type Blank = title | start | end | dates | title_and_start | title_and_end

fn Blank.applied(self, reply: Reply) -> Reply {
  Reply {
    ..reply,
    title: if self is :title | :title_and_start | :title_and_end { none } else { reply.title },
    start: if self is :start | :dates | :title_and_start { none } else { reply.start },
    end: if self is :end | :dates | :title_and_end { none } else { reply.end },
  }
}

fn indexes_of(one: JobReport) -> List<Size> { one.replies.map(listed => listed.index) }

test "no blank gets a title verified that the complete records show to be too brief" (
  history: History,
  earlier: (Size, Blank)?,
) {
  for title in Title.all {
    var case = History { ..history, title, title_months: 30 }.case()
    whole = compare(case)
    if model(whole.jobs[0], whole.jobs[1..], case.tolerances) is none { continue }
    if earlier is some((at, blank)) {
      edit reply = case.replies[at % case.replies.size]
      reply = blank.applied(reply)
    }

    for at, reply in case.replies {
      for blank in Blank.all {
        var partial = copy case
        partial.replies[at] = blank.applied(reply)
        expect_not_verified(partial, whole.jobs[0])
      }
    }
  }
}

// That's only asked if the first job keeps the records that it had, and one of them its title.
fn expect_not_verified(case: Case, was: JobReport) {
  report = compare(case)
  one = report.jobs[0]
  is_clerk = one.stated.title == "clerk"
  has_title =
    one.replies.any(listed => listed.reply.title is some(title) and (title == "clerk") == is_clerk)
  is_wrong = has_title and indexes_of(one) == indexes_of(was) and one.grade == :verified
  expect_of(report, not is_wrong)
}

test "a job stays verified just if no title in place of a blank would make its own too brief" (
  history: History,
  is_blank: [Bool; 5],
) {
  var blank = History { ..history, next: none }.case()
  var worst = copy blank
  for at in 0..blank.replies.size {
    if not is_blank[at] { continue }
    blank.replies[at].title = none
    worst.replies[at].title = if history.title == :clerk { "manager" } else { "clerk" }
  }

  unmeasured = Case { ..blank, tolerances: Tolerances { ..blank.tolerances, title_months: 0 } }
  if compare(unmeasured).jobs[0].grade != :verified { return }
  may_be_brief = model(compare(worst).jobs[0], [], blank.tolerances) is not none
  expect (compare(blank).jobs[0].grade == :verified) != may_be_brief
}

// How far a grade is from clearing the job.
fn rank(one: JobReport) -> Int {
  match one.grade {
    :verified => 0
    :unverified => 1
    :minor_difference => 2
    :major_difference => 3
  }
}

// Compares the case with the same one under a higher `title_months`.
pub fn expect_only_titles_to_worsen(case: Case, title_months: Size, more: Size) {
  lower = Tolerances { ..case.tolerances, title_months }
  before = compare(Case { ..case, tolerances: lower })
  after =
    compare(Case { ..case, tolerances: Tolerances { ..lower, title_months: title_months + more } })
  expect after.unmatched == before.unmatched
  for at, one in after.jobs {
    was = before.jobs[at]
    expect rank(one) >= rank(was)
    expect one.replies == was.replies
    expect one.findings.filter(found => found.field != :title)
      == was.findings.filter(found => found.field != :title)
  }
}

test "raising title_months improves no grade, and changes only the title's finding" (
  history: History,
  losses: [Loss?; 5],
  more: Length,
) {
  var case = history.case()
  for at, edit reply in case.replies {
    if losses[at] is some(loss) { reply = loss.applied(reply) }
  }

  expect_only_titles_to_worsen(case, 0, history.title_months)
  expect_only_titles_to_worsen(case, history.title_months, more)
}
