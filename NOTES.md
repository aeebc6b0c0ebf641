# Notes

## Open questions
There are none.

## Rules that must always hold
These are in the candidate's words. README.md says what *record*, *shared*, *held at once* and *follows* mean.

1. An employer's silence is never held against me: not a request that went unanswered, not a refusal, and not a field that was left blank. README.md lists the known faults against this rule. In particular:
   - A title that's withheld in the words that README.md lists gives every job the grade that a blank one would.
   - If a company's one reply gives none of my jobs a difference when it's complete, neither does it with its start or its end left blank.
   - An employer's answer about some months never cancels its refusal or silence about other months, unless that request took in my whole job.
2. If either of us gave only a year, it agrees with any month in that year. A year adds no difference to a lone job with one record. Elsewhere it may change which job a reply goes to.
3. No reply gets lost. Each is paired with a job that I stated, or listed as unmatched, and never both.
4. My job is only judged by replies about that company, under any of its names, or from the agency that placed me there.
5. No job is called verified unless an employer confirmed it, and nothing differs by more than the client allows. An agency's record that names no client verifies no placement that the agency denies.
6. Every job that I stated gets one grade, and each difference shows my version beside the employer's.
7. A blank date confirms nothing, so no job is verified by one. Nor is a job verified by a start or an end that only a record with a blank date bears out. The title on such a record may verify a second job whose dates another record bears out. No blank title or date gets a title verified that may have been held too briefly.
8. If my job's records give only other titles, it's never verified unless another of my stated jobs follows it.
9. A title that I held for the whole of a job is never a difference, however short the job was. Raising `title_months` never improves my job's grade, and changes no pairing, and no finding but the title's.
10. Every month of a screening period is in exactly one run, and none is confirmed without a record that gives both dates, whatever I explain.
11. No month that one of my jobs may cover is a gap, and no job makes a month disputed without showing a difference.
12. Screening changes no pairing, finding or grade.

## Other rules
Consent is settled elsewhere, before the replies are collected, and isn't checked here.

Names
- Case, accents, punctuation other than + and #, trademark signs, spacing, "&" for "and", a company's leading "The" and its legal form don't count, nor do Sr and Jr for Senior and Junior. Typos aren't guessed at.
- A legal form is one of a short list (Ltd, Inc, GmbH and so on), written as one word or as dotted initials. Others, such as "Acme AB" or "PepsiCo" for "Pepsi Co", need an alias.
- Two names are aliases only if one group lists both. Groups that share a name aren't joined. The same goes for titles.
- A reply's title with no letter or digit counts as not given. In a withheld one, + and # and & are punctuation too, so "#N/A" is withheld.

Dates
- Dates are compared by month, as favorably as they allow, and stating too little time counts like stating too much.
- "Present", from either side, agrees with any end in or after the month of `stated_on`.
- If one job follows another that surely ends first, that's a *promotion*, even if both start in one year.
- A year is never read so that anything ends before it starts. So "2024-06 to 2024" surely covers June.
- A job or a reply that ends before it starts makes the whole case unreadable.

Pairing (a record is a confirming reply)
- An agency's reply is paired if the job names the agency, or the reply names the company as its `client`. One that names some other client isn't.
- An agency *denies a placement* if its "no record" names the job's company as its client, and goes to that job: it has no dates, the job's, or others that meet the job and aren't another's. The job then gets none of that agency's records that name no client, and is graded as it would be without them. They still count for other jobs as before, as if this one shared them, and are unmatched if no other has them.
- A record goes to a job at that company if one of them takes in most of the other, or a year of it. Among several, the same title wins, then the nearest dates, then the later job. If it lies wholly inside another job that has records, that job gets it too.
- But a record that runs on past a stated promotion, in the earlier job's title, denies that promotion, even if a year puts it inside the later job. It's only a role in the later job if the earlier one may have another record before it, with no title or a stated one, or if a blank or a year leaves it open that it misses the earlier job, and someone hasn't answered for that.
- Unless a record takes in the whole of a second job, the months that its own job accounts for don't count toward sharing it. So an answer about one of two jobs at once isn't held against the other.
- A record that runs on into the job just before or after its own is shared with it, however few the months, if another legal employer has the rest of that job or hasn't answered for it. If a blank or a year leaves that open, it's shared where it could fill months that the other's records lack.
- Otherwise a record that takes in just the first or last months of a job isn't shared with it.
- A record with no dates also goes to each job at that company whose other replies leave out some of its months, or the title that it gives.
- A job that has a dated record of its own shares no other from that sender, and none that has an earlier job's title in place of its own, unless a year or a blank leaves it open that its own is another job's.
- A record with a start and no end is also shared with the jobs that may have started before the one it goes to, as if it gave that job's stated end. So is one with an end and no start, with the later jobs. The missing date is never shown or confirmed.
- A record that fits no job's dates goes to the nearest job with that legal employer that has no record, unless another reply about that job is left standing. Otherwise it's unmatched.
- The order of the stated jobs never counts. Of two that suit a record as well, the later is the one that starts later, then ends later, then whose wording sorts last.
- Any other reply with no dates goes to every job at that company. If the dates on "no record" agree with some jobs', it goes to just those.

Grading
- A job's grade is its worst finding: major, then minor, then unverified.
- "No record" is no difference if another reply confirms the job.
- Each stated date is compared with the nearest that a record gives, and each break between records is graded like a difference in dates.
- For rule 8, the job that follows must share one of this job's records. If a record with both dates gives a title, the shared one needs both dates too (rule 7).
- But the title isn't excused if one such job has a titled record with its two dates, and that follows a titled record with this job's two dates, all to within the harmless months. The job is then unverified, and shows just the earlier record's title. That doesn't apply if the earlier record has the title of a third job that shares it, and wasn't held at once with this one.
- A record *matches* a job if it's about that company, has that job's title or an equivalent, and gives both dates within the harmless months of the job's. So does each of several records that run one after another, if one has that title, and they give the job's start and end, unbroken, to within the harmless months. They needn't have one sender, but each has to give both dates, and follow the one before as a job would.
- A job is unverified, with no difference, if none of its records has its title, and each of them matches another job that's held at once with it. But if it has a "no record" that's dated and went to no other job, that's graded as if the job had no records.
- A record with one date makes no break on its blank side, but doesn't confirm those months. The job stays unverified if none of its records has both dates, or if the dates that were given leave more than a harmless gap.
- A record with a blank date can't confirm a title, waive one or make a changeover harmless against one with both dates, or supply a title that the client requires. Those are left unconfirmed. The date that it does give is compared like any other. But if no record with both dates bears that date out, within the harmless months or as a changeover, it keeps its finding, and the job's continuity is unconfirmed (rule 7).
- Where stated jobs share a record, the dates at which they change over are harmless, however long the gap between them, and a title that matches none of them is held against the last.
- Months that the records lack, a title that may belong to them, and "no record" are left unconfirmed while the stated legal employer, or anyone else who was asked about that time, hasn't answered, or a record with no dates could be of them. The title is left so even if those months are few enough to be harmless. So is a date or title that one of several dated records leaves out, or that an unanswered request with dates could bear out. If the job or a record gives a year, the title is treated as if some months were lacking.
- A job's differences are left unconfirmed if each of its records may be about something else. That's only said of a record that has one date, or that meets the job on some readings of a year and not on others, and only if one of these holds:
  - Its dates and title fit a run of the stated jobs there, apart from any that surely have another record from its sender.
  - It's the job's only record and its sender's only one about the company, its sender is the stated legal employer of no job there, and this job's hasn't answered.
  - Its dates may lie outside this job and inside another, which some other reply may be about too, and it doesn't deny the promotion to that job.
- A job that would have no reply at all, but that an unanswered request brings it its neighbor's record, has its differences left unconfirmed.
- A record with no dates that several jobs have makes no difference by itself.
- A request with dates that leaves out more than the harmless months of a job, at both ends together, stays open for each of its months in the job that its sender hasn't answered for. Only the job's own replies count. A record answers for the months that it surely covers, "no record" for those that its dates give, or all if it has none, and either for all of a request that has the very same dates. A job in years has every month that it may cover (rule 2).
- Any other request stops counting once the same sender has answered for some of that time. So any answer settles that employer's undated refusal or silence.
- No answer counts for a request if they name different clients. A request with dates isn't settled by a record with none, or while the job shares a record with one that overlaps it. A record and a request that both lie in one year, and give a date as just that year, may be of different roles.
- A title that's contradicted but left unconfirmed keeps the job unverified, whatever `requires_title` says. Even if the job shares another record, its title is contradicted by one that only it has and that ends with it or has no dates, and by a shared one that's plainly its own by their months.

Time in a title
- `title_months` only applies if one of the job's records has its title or an equivalent, and only the job's own replies count. A record that it shares with a job that follows doesn't count toward the other titles, since it may give only the last.
- A month counts once, however many records have it.
- If a date is only a year, even `stated_on`, the title has each month that the job and a record with it may cover. Other titles have just those that the job and a record with both dates surely cover.
- To judge whether what's missing could clear a title that's too brief (rule 1), the title may have been held in any month that's allowed by the dates of a record with it or with no title, or of an open request with dates. It may also have been held in any month that no record surely covers, if an open request has no dates, the stated legal employer hasn't answered, or such a record about that company has no dates and went to another job.
- To judge whether filling in blanks could make a title too brief (rule 7), it has just the months of its records with both dates. A record with no title may have had another, and one with a blank date may have had every month on that side.
- For that, a record that's shared with a job that follows is only left out if it has both dates, and either has that job's title and suits its dates, or all of that job's records have both dates too. Otherwise a blank may be why it's shared.
- The note gives the most months that the records with the title allow, which may be 0.

Screening
- A case with `screening` is refused if a number is out of range, the period would start before the year 0, a reason is blank, or an explanation ends before it starts. Like a name, a reason is blank if it has no letter or digit.
- "Present" ends with the period. So "2027 to present" surely covers the last month of a period that ends in 2027, and what starts after that month covers nothing.
- A difference *denies* a month by "no record", a break that takes it in, an employer's start that's surely after it, or an employer's end that's surely before it. Only a minor or a major finding counts, with the employer's version that it shows.
- A month's sources are all the records, jobs or explanations that give it its status.
