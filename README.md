# Employment Reference Comparison

This is a library, with a small command, for people who check a candidate's employment references. You give it the jobs that the candidate stated and the replies that employers sent. It pairs them up and grades each job, keeping harmless variations and unanswered requests apart from real differences. It shows both versions for the candidate to answer, and can also account for every month of the last few years.

## Running it
Build the command, and give it a case, which is a JSON file with one candidate's jobs and replies.

    stet build
    tmp/main examples/case.json

Here is part of the report that it prints.

    Job 3: MAJOR DIFFERENCE
      Stated: Globex, Manager, 2015-01 to 2018-02
      Reply 5: Globex, Assistant Manager, 2016-04-11 to 2018-02-28

                Candidate  Employer           Finding
      employer  Globex     Globex             agrees
      start     2015-01    2016-04-11         major: 15 months apart
      end       2018-02    2018-02-28         agrees
      title     Manager    Assistant Manager  minor: a different title

`tmp/main --json < examples/case.json` prints the same report as JSON. The command exits with 0 whatever the grades are, with 2 if the case can't be read, and with 3 if the report can't be written.

## Reading a report
Each row of a job's table is a *finding*, and the worst one gives the job its grade.

| Grade | Meaning |
|-|-|
| Major difference, minor difference | The employer's version differs by more than the client's tolerances allow. |
| Unverified | There's no difference, but something is unconfirmed, as when nobody answered. |
| Verified | An employer confirmed the job and both of its dates. Its title may still be unconfirmed, unless the client requires it. |

The report and the rest of this page use these words.
- A *record* is a reply that confirms employment. Any other reply says "no record", or is a *request* that was refused or never answered.
- A record is *shared* if it goes to several jobs, as when a candidate lists each promotion and the employer keeps one record. The move from one of those jobs to the next is a *changeover*.
- Two jobs are *held at once* if they have more than one month in common, however any dates that are only years are read. A *second job* is one that's held at once with another.
- One job *follows* another if they aren't held at once, and it may start no earlier and may end no earlier. So "2022 to 2022" follows "2012 to 2022".

## Writing a case
[examples/case.json](examples/case.json) is a whole case. A field with `?` may be left out, and an unknown field is refused.

| Field | What it holds |
|-|-|
| `stated_on` | When the candidate stated the history, which is what `"present"` refers to |
| `jobs` | Each has `employer`, `agency?`, `title`, `start` and `end` |
| `replies?` | Each has `employer`, `client?` (where an agency placed the candidate), `outcome`, `title?`, `start?` and `end?` |
| `company_aliases?`, `equivalent_titles?` | Lists of groups of names that mean the same |
| `tolerances?`, `screening?` | See below |

A date is `"2019"`, `"2019-03"` or `"2019-03-25"`, and an end may be `"present"`. An outcome is `confirmed`, `no_record`, `declined` or `no_response`. Give one reply for each role that an employer lists, and leave out any field that it didn't answer. On a reply that isn't `confirmed`, dates say which job was asked about.

A reply's title counts as not given if the whole of it is one of these: N/A, none, unknown, not given, not provided, not disclosed, not available, not applicable, withheld, confidential. Case, punctuation and spacing don't count, and no group of equivalent titles changes that. The printed report says "no title given", and the JSON has the reply as it was entered. A stated title is always read as a title.

The client's tolerances say how much may differ.

| Tolerance | Default | Meaning |
|-|-|-|
| `harmless_months` | 1 | Dates this close are a harmless variation |
| `minor_months` | 6 | Up to this they're a minor difference, and beyond it a major one |
| `different_title` | `minor` | Or `major` |
| `no_record` | `major` | The grade if the employer has no record. Or `minor` or `unverified` |
| `requires_title` | `false` | Whether a job stays unverified until its title is confirmed |
| `title_months` | 0 | How many of a job's months its title must have been held for. A whole number, 0 or more |

A job that spans promotions may be stated under any title held in it. But that title is a difference, graded by `different_title`, if it and its equivalents were held for fewer than `title_months` of the job's months, and more than `harmless_months` of the rest were under other titles. With 12, "Director, 2012 to 2022" for someone who was a clerk until the last two months has this row:

      title     Director   Clerk, then Director  minor: held for 2 months

A record's first and last months both count, "present" runs through the month of `stated_on`, and years are read as favorably as they allow. If a blank or an unanswered request could clear the title, it's left unconfirmed instead. So it is if a blank title or date could make it too brief, as when the ten years before those two months have their title withheld. Either way the job is unverified.

A refusal or an unanswered request that leaves out more than `harmless_months` of a job stays open, and its months are unconfirmed until that employer answers for them. To close it, add the employer's answer with the request's own dates, add `no_record` for the months that are left, or take the request out of the case.

[NOTES.md](NOTES.md) has the finer rules.

## Screening
To ask whether the last few years are accounted for, give the case a `screening`, as [examples/screening.json](examples/screening.json) does. It changes no job's report.

    "screening": {
      "months": 36,
      "explanations": [{"reason": "Caring for a parent", "start": "2024-09", "end": "2025-06"}]
    }

Both of that case's jobs are verified, but its report goes on:

    Screening 2024-02 to 2027-01: INCOMPLETE
      2024-02 to 2024-08  7 months   confirmed  reply 1 (Acme)
      2024-09 to 2025-06  10 months  explained  explanation 1 (Caring for a parent)
      2025-07 to 2025-10  4 months   gap, open
      2025-11 to 2027-01  15 months  confirmed  reply 2 (Globex)
      Months: 22 confirmed, 0 disputed, 0 unconfirmed, 0 unstated, 10 explained, 0 unclear, 4 gap.

| Field | Default | Meaning |
|-|-|-|
| `months` | | The period's length, from 1 to 600. It ends with the month of `stated_on`, which can't be only a year |
| `allowed_months?` | 1 | The longest stretch that may be neither confirmed nor explained |
| `explanations?` | none | The candidate's account of time out of work. Each has a `reason`, and a `start` and an `end` like a job's |

**An explanation is only the candidate's word.** Nobody has checked it, and it can make a period complete.

Dates *may* cover a month if they take it in on some reading of their years, and *surely* cover it if they do on every reading. "Present" reaches the period's end. A reply covers nothing unless it's a record and gives both dates. Each month gets the first status that fits:

| Status | When | Its sources |
|-|-|-|
| `confirmed` | A job and one of its records both may cover it, and one of them surely does | Replies |
| `disputed` | A job surely covers it, and shows a difference that denies it: no record, a break, a later start or an earlier end | Jobs |
| `unconfirmed` | A job surely covers it | Jobs |
| `unstated` | An unmatched record surely covers it | Replies |
| `explained` | An explanation may cover it | Explanations |
| `unclear` | A job may cover it | Jobs |
| `gap` | Any other month | None |

Consecutive months with the same status and sources make a *run*. It's *open* if it lies in an unbroken stretch of more than `allowed_months` months of the period that are neither confirmed nor explained. The period is *complete* if no run is open.

In the library's report and the JSON, `screening` has `start`, `end`, `complete` and `runs`, oldest first. Each run has `start`, `end`, `months`, `status`, `open` and `sources`.

## When to distrust a grade
These are the known faults and gaps. If a case looks like one of them, read its replies yourself.

### An honest candidate may get a difference
- **A blank date, a blank title or a year can send a record to the wrong job,** or keep it from a job that should share it.
- **A blank date can make a difference if the company has other replies.** "From 2012" is held against a job stated from 2015 while an agency declines, though "2012 to 2013" would be unmatched. Entering such a reply twice can do it too.
- **A refusal can change which records a job gets,** in rare cases where none fits its dates.
- **A partial answer settles a request about the whole job,** or one with no dates, so that padding still shows after a reminder. To keep the missing months unconfirmed, date the request by just those.
- **A promotion that each side dates differently is a difference,** though each may be listing a change that the other doesn't.
- **Jobs that overlap can be judged by each other's records.** That can happen to three jobs at once, or to an unanswered second job if the main job's title is on a role that was left blank or refused.
- **"No record" can reach the wrong job.** If its dates are a month off one job's, it also goes to the others that they meet. An agency's undated denial of one client also goes to a job on the agency's own staff.
- **A date that's harmlessly off can leave a short record unmatched.** The job then loses that record's title, or a temp is left with just the client's "no record".
- **An agency's one record of all its placements,** with no client, makes the dates of a single stated placement differ.

### A false statement may pass
- **One record can't show when a promotion came.** Its title is taken to hold for all of its months, whatever `title_months` is. And a job can be verified under any title if it shares its record with a job that follows, or if its records give no title. `requires_title` leaves those last two unverified.
- **An invented second job can be verified by a real job's record** that runs on into a promotion, or that gives no title. The untitled one even outweighs "no record" of the second job. A record with the second job's title and a blank date can verify it too. `requires_title` leaves all of these unverified.
- **A second job's record can bear out a padded date of the first,** since each date is compared with the nearest on any of the job's records.
- **A year can hide whose title a record gives.** "Director, 2012 to 2022" is verified before "VP, 2022 to 2022" if the employer lists two other titles and then VP.
- **A title that was first held after `stated_on`** still verifies a current job.
- **Punctuation between digits doesn't count,** so "Grade 1/2 Teacher" confirms "Grade 12 Teacher".
- **A long gap between jobs that share a record is harmless,** since an employer may give a rehire's first and last days.
- **Some false statements are only unverified.** Naming an agency that never answers hides any padding, and so does "N/A" or "none" as a job's `agency`. A false client is only unverified if the agency names the true one, and so is a second job if "no record" doesn't have quite its dates.
- **Dates that can't be true aren't refused.** An end of 2035 agrees with "present", a current job may start in the future, and the days within one month may be out of order.
- **A complete screening period doesn't clear the jobs.** A record confirms its months under any title. If it runs on past the job's stated end, an explanation can cover the extra months. Only the job's grade shows either.

### Something is left unmatched or shown wrongly
- **Some spellings make another company,** and leave its reply unmatched until you add an alias. They include a space inside a legal form, as in "Acme S. A.", and a trademark sign in its emoji form.
- **"No record" after a reminder isn't a difference if both are dated "2019 to 2019",** or any other single year. The report says that the employer hasn't answered.
- **An honest job in years can be left unverified** if its record runs on into the next job, and other roles in that year happen to give both jobs' dates.
- **The employer's titles can be shown in the wrong order.** A record with no start comes first, and a title that was held twice is shown once.
- **A harmless changeover can show a date from a record other than the shared one,** if that date is nearer.

## The library
`references.compare` takes a `Case` and returns a `Report`, and does no input or output. From a module in src/:

```stet
import ./cases { Case }
import ./references

fn needs_an_answer(source: Str) -> List<Text> {
  report = references.compare(Case.from_json(source))
  report.jobs
    .filter(job => job.grade is :minor_difference | :major_difference)
    .map(job => job.stated.company())
}
```

You can also build a `Case` directly (src/cases.stet). A reply's `index` and a run's `sources` in a `Report` count from 0, while the printed report numbers from 1.

## What's proved
`stet prove` shows that these hold of every report that `compare` returns. [src/rules.stet](src/rules.stet) and [src/screening_rules.stet](src/screening_rules.stet) have the exact terms, and a few finer rules. The proofs take the pairing as the report shows it. **That a reply went to the right one of a company's jobs is only tested.**

- **Nothing is lost.** Every job is reported once, in order. Every reply is shown unchanged, and is either paired or unmatched, never both.
- **A job only gets replies about its company or from its agency.** If it has the agency's denial of that placement, it only gets records that name the company.
- **Silence isn't a difference.** A job that nobody answered about is unverified, and a date or a title that none of its records gives is unconfirmed. If one of its requests leaves out more than `harmless_months` of the months that the job surely covers, no difference says that the candidate was absent in one of those that this employer was asked about and gave no answer on.
- **A year agrees with any date in that year,** whichever side gave it.
- **A verified job's dates were confirmed.** Records with both dates bear out its start and its end, to within `harmless_months` or as a changeover, and its records leave no longer break.
- **Another title doesn't verify a job by itself.** If a job's records give only other titles, it has to share one with a job that follows it, or would but for an agency's denial. With `requires_title`, a record with both dates has to give its title or an equivalent.
- **Answers about other jobs don't decide a second job.** If each of its records lacks its title and matches another job held at once with it, as NOTES.md defines that, it isn't verified, and only "no record" can give it a difference.
- **Every difference shows both versions.** The candidate's is as they stated it, and an employer's start, end or "no record" comes from one of the job's replies.
- **A plain case is graded by the tolerances.** That's a job whose replies are all unshared records with both dates, one of them from its stated legal employer, where no date is only a year. Unless the rule on second jobs applies, each date is graded by the nearest record, and a title that every record contradicts is a difference.
- **`title_months` is applied fairly** to a title that one of the job's records has. It's only a difference if it's too brief however years and blanks are read, and never if it was held throughout. If the records with both dates show it to be too brief, the job isn't verified.
- **Screening accounts for each month once,** with the first status that fits and all of its sources, and marks runs open as described above. No month is confirmed without a record that gives both dates, no month that a job may cover is a gap, and only a job with a difference makes a month disputed.

## What's only tested
`stet test --scripts` checks the rest, on written and generated cases. The known faults above are the exceptions.

- Replies go to the right jobs, and the order of the jobs and of the replies changes no grade.
- An honest candidate gets no difference, and is verified if every reply is complete.
- Beyond the plain case, padded dates, hidden breaks, false titles, early promotions and invented second jobs get a difference, or at least aren't verified.
- A blank date, a year or one more unanswered request adds no difference. Nor does a wider tolerance, unless it lets an answer settle a request, or lets "no record" of a second job count.
- "No record" and breaks get the right grades, and a withheld title counts as a blank one.
- Raising `title_months` improves no grade, and an unanswered request never makes a title too brief. The number of months in the report agrees with a slow model.
- Screening changes no job's report, and the months that a difference denies agree with a slow model.
- Names that are spelled alike are matched, cases are read correctly, and reports are printed correctly, with their lists of companies and titles.

## Finding your way in the code
Start at `compare` in src/references.stet. pairing.stet gives each job its replies, and grading.stet compares the job with them, through a module for each part: employers, edges, continuity and titles. doubts.stet then withdraws the differences that rest on a doubtful record, and screening.stet goes through the months.

Each .tests file is named for the module or the rule that it tests. They share the helpers in samples.tests, histories.tests and reports.tests.
