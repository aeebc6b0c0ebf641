# Employment Reference Comparison

Pairs a candidate's stated jobs with employers' replies, and marks each job **verified**, **minor difference**, **major difference** or **unverified**, with both versions shown for the candidate to answer. It can also account for every month of a screening period. It's a library with a small command.

    stet build
    tmp/main examples/case.json          # a report to read
    tmp/main --json < examples/case.json # the same, as JSON

The command exits with 0 whatever the grades are, with 2 if the case can't be read, and with 3 if the output was lost. Part of the example's report:

    Job 3: MAJOR DIFFERENCE
      Stated: Globex, Manager, 2015-01 to 2018-02
      Reply 5: Globex, Assistant Manager, 2016-04-11 to 2018-02-28

                Candidate  Employer           Finding
      employer  Globex     Globex             agrees
      start     2015-01    2016-04-11         major: 15 months apart
      end       2018-02    2018-02-28         agrees
      title     Manager    Assistant Manager  minor: a different title

## A case
[examples/case.json](examples/case.json) is a whole one. A field with `?` may be left out, and an unknown field is refused.

| Field | What it holds |
|-|-|
| `stated_on` | When the candidate stated the history, which is what `"present"` refers to |
| `jobs` | Each has `employer`, `agency?`, `title`, `start` and `end` |
| `replies?` | Each has `employer`, `client?` (where an agency placed the candidate), `outcome`, `title?`, `start?` and `end?` |
| `company_aliases?`, `equivalent_titles?` | Lists of groups of names that mean the same |
| `tolerances?`, `screening?` | See below |

A date is `"2019"`, `"2019-03"` or `"2019-03-25"`, and an end may be `"present"`. An outcome is `confirmed`, `no_record`, `declined` or `no_response`. Give one reply for each role that an employer lists, and leave out any field that it didn't answer. On a reply that isn't `confirmed`, dates say which job was asked about.

A refusal or an unanswered request that leaves out more than `harmless_months` of a job stays open, and its months are unconfirmed until that employer answers for them. To close it, add the employer's answer with the request's own dates, add `no_record` for the months that are left, or take the request out of the case.

A reply's title counts as not given if the whole of it is one of these: N/A, none, unknown, not given, not provided, not disclosed, not available, not applicable, withheld, confidential. Case, punctuation and spacing don't count, and no group of equivalent titles changes that. The printed report says "no title given", and the JSON has the reply as it was entered. A stated title is always read as a title.

| Tolerance | Default | Meaning |
|-|-|-|
| `harmless_months` | 1 | Dates this close are a harmless variation |
| `minor_months` | 6 | Up to this they're a minor difference, and beyond it a major one |
| `different_title` | `minor` | Or `major` |
| `no_record` | `major` | The grade if the employer has no record. Or `minor` or `unverified` |
| `requires_title` | `false` | Whether a job stays unverified until its title is confirmed |
| `title_months` | 0 | How many of a job's months its title must have been held for. A whole number, 0 or more |

A job that spans promotions may be stated under any title held in it. But that title is a difference, graded by `different_title`, if it and its equivalents were held for fewer than `title_months` of the job's months, and more than `harmless_months` of the rest were under other titles. With 12, "Director, 2012 to 2022" for someone who was a clerk until the last two months has this row:

      title     Director   Clerk, then Director  minor: held for 2 months

A record's first and last months both count, "present" runs through the month of `stated_on`, and years are read as favorably as they allow. If a blank or an unanswered request could clear the title, it's left unconfirmed instead. So it is if a blank title or date could make it too brief, as when the ten years before those two months have their title withheld. Either way the job is unverified.

[NOTES.md](NOTES.md) has the finer rules.

## Screening
To ask whether the last few years are accounted for, give the case a `screening`, as [examples/screening.json](examples/screening.json) does. It changes no job's report.

    "screening": {
      "months": 36,
      "explanations": [{"reason": "Caring for a parent", "start": "2024-09", "end": "2025-06"}]
    }

Both of that case's jobs are verified, but its report goes on:

    Screening 2024-02 to 2027-01: INCOMPLETE
      2024-02 to 2024-08  7 months   confirmed  reply 1 (Acme)
      2024-09 to 2025-06  10 months  explained  explanation 1 (Caring for a parent)
      2025-07 to 2025-10  4 months   gap, open
      2025-11 to 2027-01  15 months  confirmed  reply 2 (Globex)
      Months: 22 confirmed, 0 disputed, 0 unconfirmed, 0 unstated, 10 explained, 0 unclear, 4 gap.

| Field | Default | Meaning |
|-|-|-|
| `months` | | The period's length, from 1 to 600. It ends with the month of `stated_on`, which can't be only a year |
| `allowed_months?` | 1 | The longest stretch that may be neither confirmed nor explained |
| `explanations?` | none | The candidate's account of time out of work. Each has a `reason`, and a `start` and an `end` like a job's |

**An explanation is only the candidate's word.** Nobody has checked it, and it can make a period complete.

Dates *may* cover a month if they take it in on some reading of their years, and *surely* cover it if they do on every reading. "Present" reaches the period's end. A reply covers nothing unless it's a *record*, which confirms employment, and gives both dates. Each month gets the first status that fits:

| Status | When | Its sources |
|-|-|-|
| `confirmed` | A job and one of its records both may cover it, and one of them surely does | Replies |
| `disputed` | A job surely covers it, and shows a difference that denies it: no record, a break, a later start or an earlier end | Jobs |
| `unconfirmed` | A job surely covers it | Jobs |
| `unstated` | An unmatched record surely covers it | Replies |
| `explained` | An explanation may cover it | Explanations |
| `unclear` | A job may cover it | Jobs |
| `gap` | Any other month | None |

Consecutive months with the same status and sources make a *run*. It's *open* if it lies in an unbroken stretch of more than `allowed_months` months of the period that are neither confirmed nor explained. The period is *complete* if no run is open.

In the library's report and the JSON, `screening` has `start`, `end`, `complete` and `runs`, oldest first. Each run has `start`, `end`, `months`, `status`, `open` and `sources`.

## When to distrust a grade
These are the known faults and gaps. If a case looks like one of them, read its replies yourself.

### An honest candidate may get a difference
- **A blank date, a blank title or a year can send a record to the wrong job,** or keep it from a job that should share it.
- **A blank date can make a difference if the company has other replies.** "From 2012" is held against a job stated from 2015 while an agency declines, though "2012 to 2013" would be unmatched. Entering such a reply twice can do it too.
- **A refusal can change which records a job gets,** in rare cases where none fits its dates.
- **A partial answer settles a request about the whole job,** or one with no dates, so that padding still shows after a reminder. To keep the missing months unconfirmed, date the request by just those.
- **A promotion that each side dates differently is a difference,** though each may be listing a change that the other doesn't.
- **Jobs that overlap can be judged by each other's records.** That can happen to three jobs at once, or to an unanswered second job if the main job's title is on a role that was left blank or refused.
- **"No record" can reach the wrong job.** If its dates are a month off one job's, it also goes to the others that they meet. An agency's undated denial of one client also goes to a job on the agency's own staff.
- **A date that's harmlessly off can leave a short record unmatched.** The job then loses that record's title, or a temp is left with just the client's "no record".
- **An agency's one record of all its placements,** with no client, makes the dates of a single stated placement differ.

### A false statement may pass
- **One record can't show when a promotion came.** Its title is taken to hold for all of its months, whatever `title_months` is. And a job can be verified under any title if it shares its record with a job that follows, or if its records give no title. `requires_title` leaves those last two unverified.
- **An invented second job can be verified by a real job's record** that runs on into a promotion, or that gives no title. The untitled one even outweighs "no record" of the second job. A record with the second job's title and a blank date can verify it too. `requires_title` leaves all of these unverified.
- **A second job's record can bear out a padded date of the first,** since each date is compared with the nearest on any of the job's records.
- **A year can hide whose title a record gives.** "Director, 2012 to 2022" is verified before "VP, 2022 to 2022" if the employer lists two other titles and then VP.
- **A title that was first held after `stated_on`** still verifies a current job.
- **A long gap between jobs that share a record is harmless,** since an employer may give a rehire's first and last days.
- **Some false statements are only unverified.** Naming an agency that never answers hides any padding, and so does "N/A" or "none" as a job's `agency`. A false client is only unverified if the agency names the true one, and so is a second job if "no record" doesn't have quite its dates.
- **Dates that can't be true aren't refused.** An end of 2035 agrees with "present", a current job may start in the future, and the days within one month may be out of order.
- **A complete screening period doesn't clear the jobs.** A record confirms its months under any title. If it runs on past the job's stated end, an explanation can cover the extra months. Only the job's grade shows either.

### Something is left unmatched or shown wrongly
- **Some spellings make another company,** and leave its reply unmatched until you add an alias. They include a space inside a legal form, as in "Acme S. A.", and a trademark sign in its emoji form.
- **"No record" after a reminder isn't a difference if both are dated "2019 to 2019",** or any other single year. The report says that the employer hasn't answered.
- **An honest job in years can be left unverified** if its record runs on into the next job, and other roles in that year happen to give both jobs' dates.
- **The employer's titles can be shown in the wrong order.** A record with no start comes first, and a title that was held twice is shown once.
- **A harmless changeover can show a date from a record other than the shared one,** if that date is nearer.

## The library
`references.compare` takes a `Case` and returns a `Report`, and does no input or output. From a module in src/:

```stet
import ./cases { Case }
import ./references

fn needs_an_answer(source: Str) -> List<Text> {
  report = references.compare(Case.from_json(source))
  report.jobs
    .filter(job => job.grade is :minor_difference | :major_difference)
    .map(job => job.stated.company())
}
```

You can also build a `Case` directly (src/cases.stet). A reply's `index` and a run's `sources` in a `Report` count from 0, while the printed report numbers from 1.

## What's proved
These hold of every report that `compare` returns. [src/rules.stet](src/rules.stet) has the exact words of those about one job, and [src/screening_rules.stet](src/screening_rules.stet) of those on screening.

The proofs start from the pairing that the report shows, and stop before it's printed. **That a reply went to the right job is only tested.** One that goes to the wrong job can add a difference or hide one.

A *record* is a reply that confirms employment, and it's *shared* if it's paired with several jobs, or with one job and set aside by another whose agency denies the placement. Two jobs are *held at once* if they have more than one month in common, however any years are read. One *follows* another if they aren't held at once, and it may start no earlier and may end no earlier. So a job can count as following though it really lies inside the other: "2022 to 2022" follows "2012 to 2022".

Jobs and replies
- Every stated job is reported once, in order.
- Every reply is either paired with a job or listed as unmatched, never both, and is shown unchanged.
- Each of a job's replies is from that company, names it as the client, or is from the agency that the job names and has no other client. Two names count as one only if they're spelled alike or one alias group lists both. What's spelled alike is only tested.
- If a job's agency says "no record" with the company as its client, and that reply has the job's dates, has none or is paired with the job, each of the job's records names the company, as its sender or its client. No other record is set aside. That the job's report is then the one that it would get without the agency's other records is only tested.

Silence and years
- A job that has no replies, or only refusals and unanswered requests, is unverified and has no discrepancy. A start, end or title that none of a job's records gives is never a discrepancy.
- No difference says that the candidate was absent in a month that one of the job's requests leaves open. It does so if it takes in that month, leaves out more than `harmless_months` of those that the job surely covers, and has no answer from that employer whose dates may take in the month. That such a request also excuses a title is only tested.
- If the candidate or one of the job's records gives a start or an end as a year, and the other gives it as a date in that year, it's found to agree.

A job is only verified if
- one of its records gives both a start and an end, and no finding is a discrepancy
- a record with both dates starts within `harmless_months` of it. A record that's shared with a job that may start earlier can start any time before it. The same goes for its end
- the dates that its records give take in every month that it surely covers, apart from runs of up to `harmless_months`
- a record with both dates has its title or an equivalent. Unless the client sets `requires_title`, any of these will do instead:
  - No record gives a title.
  - A record with a blank date has the job's title, and those with both dates give no title, or one of them is shared.
  - The job shares a record with one that follows it, and none of its unshared records ends with it and gives a title. If a record with both dates gives a title, the shared one needs both dates too.

Differences
- A job has a minor or a major difference exactly when one of its findings does, and every such finding has an employer's version. A job with a record has a finding for its employer, start, end and title.
- A job isn't verified if it has records, but each lacks its title and matches another job that's held at once with it. Its only possible difference is "no record", and only if one such reply has dates and is paired with no other job. That it then gets one is only tested. Records match a job, alone or in a run where each follows the last, if they're about its company and give both dates, one has its title or an equivalent, and they lie in it and give its start and its end, unbroken, all to within `harmless_months`.
- Every finding shows the candidate's version as they stated it. An employer's date is one that a record of that job gave, and "no record" is only shown if one of its replies said so.
- A job is *answered in full* if its replies are all unshared records, one is from the stated legal employer, they and the job give both dates to the month, and the rule on matching another job doesn't apply. Then each date is graded by the tolerances and the nearest record, and a title that every record contradicts is a difference. If there's just one record, and it has the title and is within `harmless_months` on both dates, the job is verified. For any other job, that a misstatement is graded as a difference is only tested.

Time in a title, if one of the job's records has its title or an equivalent. It's *too brief* if even the most favorable reading of any years gives it fewer than `title_months` of the job's months, and puts more than `harmless_months` of the rest under other titles. A record that's shared with a job that follows doesn't count toward the other titles.
- It's never a difference if `title_months` is 0, or if the records with it take in every month that the job surely covers.
- It's only a difference if it's too brief whatever the blank titles and dates on the job's records would have said. Allowing for unanswered requests is only tested.
- If it's too brief by the records with both dates, the job isn't verified. It's a difference, graded by `different_title`, if the job is also answered in full, each of its records gives a title, and no record in the case leaves both dates blank.
- Nor is the job verified if the title would be too brief with the worst that could fill the blanks on its records: another title for each blank one, every month on the side of a blank date for the other titles, and none of those for its own. That no way of filling them is worse is only tested.

Screening
- A report has a period just if the case asks for one. It has that many months, ends with the month of `stated_on`, and each of its months is in exactly one run.
- Each month has the first status that fits, and all of its sources, in order. Which months a difference denies is only tested. No two neighboring runs have the same status and sources.
- No month is confirmed without a record that gives both dates and may cover it, whatever is explained.
- No month that a job may cover is a gap, and only a job that has a minor or a major difference makes a month disputed.
- A run is open exactly when it lies in a longer stretch than is allowed, and the period is complete exactly when none is open.

## What's only tested
- Which of a company's jobs a reply is paired with, and that it's paired at all. On generated cases, the order of the jobs doesn't change their reports, the order of the replies doesn't change a grade, and replies about one company don't change the findings at another.
- That an honest candidate has no difference, and is verified if every reply is complete, unless a year hides whose title a record gives. The generated careers have promotions that either side lists alone, agencies that either side names, silence, blanks and years. Other tests draw two jobs at once, a promotion that crosses a change of payroll, a temp's placements, and a company with no record of them. Where each side lists a promotion that the other doesn't, or three jobs overlap, an honest candidate can get a difference. So can one with several records that leave dates blank, but only in a job that has one of those wrongly, or lacks one of its own. Of three jobs, one that's held at once with each that was confirmed in full is tested to be unverified, and so is an unanswered second job beside one that spans promotions.
- That one employer's silence doesn't turn another's partial answer into a discrepancy. On generated cases, one more unanswered request never adds or worsens a difference, and nor does a wider tolerance, unless it makes a request take in a whole job, or a denied job's records match another. In rare other cases a request does add one, by changing which records a job gets.
- That giving dates as only years adds no difference to those careers, or to a lone job with one reply other than "no record". In other cases it can, by changing which job a reply goes to.
- That a blank start or end makes no difference where the complete reply would make none. This is tested on generated careers with one reply about the company, by filling the blank with every month and year around them.
- That a padded start or end, a hidden break, a false title and a promotion that's dated too early are found and graded, in generated careers with several replies. Padded dates and false titles are also tried with shared records or a blank date. If the misstatement or the blank may send the record to another job, it's only tested that the job isn't verified. A promotion that's dated over a year too early is also tried with any of the stated dates as years.
- That a false title is shown, and its job isn't verified, if the employer lists that job and the next apart, whichever of their dates are years.
- That a second job which is invented inside a real one isn't verified, in generated careers where the real job's record ends with it.
- That raising `title_months` improves no grade, and changes no pairing and no finding but the title's, on generated cases. The number of months in the note is compared with a slow model's.
- That no blank, year or unanswered request makes a title too brief, in generated jobs that span promotions. In those, no blank gets a title verified that the complete records show to be too brief, so long as the job keeps its records and one of them its title.
- Which titles count as withheld, and that on generated cases they give the report that a blank one would.
- How "no record" is graded, and that a break is only reported where there is one.
- The lists of companies and titles in an employer's version, and the months of a break.
- That screening changes no pairing, finding or grade, on generated cases.
- Which months a difference denies. On generated cases, the runs are compared with a slow model's, which reads that from the employer's version as it's shown.
- Reading a case, how dates and companies are written out, and printing the report.
