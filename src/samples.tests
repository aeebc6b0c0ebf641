// Short ways to write jobs and replies in tests. An empty text is a field that was left out.
import ./cases { Case, Explanation, Job, Outcome, Reply }
import ./dates { Date, End }

// Generated cases draw on just a few values, so that their jobs and replies often meet.
pub type Company = acme | globex
pub type Title = clerk | analyst | manager
pub type Length = Int where 1 <= it <= 40

// Writes a month, counted from the year 0, or just its year.
pub fn date(month: Int, is_year: Bool) -> Text {
  if is_year { "{month / 12}" } else { "{month / 12}-{(month % 12 + 1).zero_pad(2)}" }
}

fn start_of(text: Str) -> Date? {
  if text == "" { none } else { Date.read(text) else panic("not a date") }
}

fn end_of(text: Str) -> End? {
  if text == "" { none } else { End.read(text) else panic("not a date") }
}

pub fn job(employer: Str, title: Str, start: Str, end: Str, agency: Str = "") -> Job {
  Job {
    employer,
    agency: if agency == "" { none } else { "{agency}" },
    title,
    start: start_of(start) else panic("a job needs a start"),
    end: end_of(end) else panic("a job needs an end"),
  }
}

pub fn reply(
  employer: Str,
  outcome: Outcome,
  start: Str = "",
  end: Str = "",
  client: Str = "",
) -> Reply {
  Reply {
    employer,
    client: if client == "" { none } else { "{client}" },
    outcome,
    start: start_of(start),
    end: end_of(end),
  }
}

pub fn record(employer: Str, title: Str, start: Str, end: Str, client: Str = "") -> Reply {
  Reply {
    ..reply(employer, :confirmed, start, end, client),
    title: if title == "" { none } else { "{title}" },
  }
}

pub fn explanation(reason: Str, start: Str, end: Str) -> Explanation {
  Explanation {
    reason,
    start: start_of(start) else panic("an explanation needs a start"),
    end: end_of(end) else panic("an explanation needs an end"),
  }
}

// The same job or reply, with its start, its end or both cut down to a year.
pub fn job_in_years(one: Job, start: Bool, end: Bool) -> Job {
  Job {
    ..one,
    start: if start { year_of(one.start) } else { one.start },
    end: if end and one.end is :on(last) { :on(year_of(last)) } else { one.end },
  }
}

pub fn reply_in_years(one: Reply, start: Bool, end: Bool) -> Reply {
  Reply {
    ..one,
    start: if start and one.start is some(first) { year_of(first) } else { one.start },
    end: if end and one.end is some(:on(last)) { :on(year_of(last)) } else { one.end },
  }
}

fn year_of(given: Date) -> Date { Date.read("{given}".first_bytes(4)) else panic("not a date") }

pub fn case_of(jobs: List<Job>, replies: List<Reply>) -> Case {
  Case {
    stated_on: Date.read("2027-01") else panic("not a date"),
    jobs,
    replies,
    company_aliases: [["Facebook", "Meta"]],
    equivalent_titles: [["Developer", "Programmer"]],
  }
}
