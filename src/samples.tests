// Short ways to write jobs and replies in tests. An empty text is a field that was left out.
import ./cases { Case, Job, Outcome, Reply }
import ./dates { Date, End }

fn start_of(text: Str) -> Date? {
  if text == "" { none } else { Date.read(text) else panic("not a date") }
}

fn end_of(text: Str) -> End? {
  if text == "" { none } else { End.read(text) else panic("not a date") }
}

pub fn job(employer: Str, title: Str, start: Str, end: Str, agency: Str = "") -> Job {
  Job {
    employer,
    agency: if agency == "" { none } else { "{agency}" },
    title,
    start: start_of(start) else panic("a job needs a start"),
    end: end_of(end) else panic("a job needs an end"),
  }
}

pub fn reply(
  employer: Str,
  outcome: Outcome,
  start: Str = "",
  end: Str = "",
  client: Str = "",
) -> Reply {
  Reply {
    employer,
    client: if client == "" { none } else { "{client}" },
    outcome,
    start: start_of(start),
    end: end_of(end),
  }
}

pub fn record(employer: Str, title: Str, start: Str, end: Str, client: Str = "") -> Reply {
  Reply {
    ..reply(employer, :confirmed, start, end, client),
    title: if title == "" { none } else { "{title}" },
  }
}

pub fn case_of(jobs: List<Job>, replies: List<Reply>) -> Case {
  Case {
    stated_on: Date.read("2027-01") else panic("not a date"),
    jobs,
    replies,
    company_aliases: [["Facebook", "Meta"]],
    equivalent_titles: [["Developer", "Programmer"]],
  }
}
