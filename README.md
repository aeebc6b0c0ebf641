# Employment Reference Comparison

Pairs a candidate's stated jobs with employers' replies, and marks each job **verified**, **minor difference**, **major difference** or **unverified**, with both versions shown for the candidate to answer. It's a library with a small command.

    stet build
    tmp/main examples/case.json          # a report to read
    tmp/main --json < examples/case.json # the same, as JSON

The command exits with 0 whatever the grades are, with 2 if the case can't be read, and with 3 if the output was lost. Part of the example's report:

    Job 3: MAJOR DIFFERENCE
      Stated: Globex, Manager, 2015-01 to 2018-02
      Reply 5: Globex, Assistant Manager, 2016-04-11 to 2018-02-28

                Candidate  Employer           Finding
      employer  Globex     Globex             agrees
      start     2015-01    2016-04-11         major: 15 months apart
      end       2018-02    2018-02-28         agrees
      title     Manager    Assistant Manager  minor: a different title

## A case
[examples/case.json](examples/case.json) is a whole one. A field with `?` may be left out, and an unknown field is refused.

| Field | What it holds |
|-|-|
| `stated_on` | When the candidate stated the history, which is what `"present"` refers to |
| `jobs` | Each has `employer`, `agency?`, `title`, `start` and `end` |
| `replies?` | Each has `employer`, `client?` (where an agency placed the candidate), `outcome`, `title?`, `start?` and `end?` |
| `company_aliases?`, `equivalent_titles?` | Lists of groups of names that mean the same |
| `tolerances?` | See below |

A date is `"2019"`, `"2019-03"` or `"2019-03-25"`, and an end may be `"present"`. An outcome is `confirmed`, `no_record`, `declined` or `no_response`. Give one reply for each role that an employer lists, and leave out any field that it didn't answer. On a reply that isn't `confirmed`, dates say which job was asked about.

| Tolerance | Default | Meaning |
|-|-|-|
| `harmless_months` | 1 | Dates this close are a harmless variation |
| `minor_months` | 6 | Up to this they're a minor difference, and beyond it a major one |
| `different_title` | `minor` | Or `major` |
| `no_record` | `major` | The grade if the employer has no record. Or `minor` or `unverified` |
| `requires_title` | `false` | Whether a job stays unverified until its title is confirmed |

[NOTES.md](NOTES.md) has the finer rules, and the open questions.

## The library
`references.compare` takes a `Case` and returns a `Report`, and does no input or output. From a module in src/:

```stet
import ./cases { Case }
import ./references

fn needs_an_answer(source: Str) -> List<Text> {
  report = references.compare(Case.from_json(source))
  report.jobs
    .filter(job => job.grade is :minor_difference | :major_difference)
    .map(job => job.stated.company())
}
```

You can also build a `Case` directly (src/cases.stet). A reply's `index` in a `Report` counts from 0, while the printed report numbers from 1.

## What's proved
These hold of every report that `compare` returns:
- Every stated job is reported once, in order.
- Every reply is either paired with a job or listed as unmatched, never both, and is shown unchanged.
- A job that has no replies, or only refusals and unanswered requests, is unverified and has no discrepancy. A start, end or title that none of a job's confirming replies gives is never a discrepancy.
- If the candidate or a paired, confirming reply gives a start or an end as a year, and the other gives it as a date in that year, it's found to agree.
- A job is only verified if one of its confirming replies gives both a start and an end, and no finding is a discrepancy.
- A job has a minor or a major difference exactly when one of its findings does, and every such finding has an employer's version.

## What's only tested
- Which job a reply is paired with, and which names and titles match.
- That one employer's silence doesn't turn another's partial answer into a discrepancy. On generated cases, one more unanswered request never adds or worsens a difference, and an honest candidate has none.
- That a blank start or end makes no difference where the complete reply would make none. This is tested on generated careers with one reply about the company, by filling the blank with every month and year around them.
- That the dates which were given account for every month of a verified job, apart from harmless gaps.
- That real differences in dates, breaks and titles are found and graded by the tolerances.
- Reading a case, the wording of each version, and printing the report.
