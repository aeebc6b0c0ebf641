# Reviews

## 2027-01-07, of a29f9a7
I ran the built program on about 150 cases written by hand: promotions, agencies, two jobs at once, "no record", `title_months`, screening, odd names, line breaks in text, bad JSON and the largest settings. I also ran 120,000 generated honest careers, again with fields blanked or replies refused or repeated, and 60,000 arbitrary cases, again reordered, repeated and with a higher `title_months`.

Nothing panicked or was lost, and rule 14 always held. The only slow case was unrealistic: 500 identical jobs with 500 identical replies took 12 s.

Below, each case is stated on 2027-01, with the default tolerances unless it says otherwise. Every job is at Acme, and every reply is a record from Acme, unless it says otherwise. Rules are those of NOTES.md.

### Bugs, worst first
1. **Listing a short first job gets a promotion that's ten years early verified, even with `title_months`.**
   - Input: `title_months` 12. Stated: Clerk, 2012-01 to 2012-06, and Director, 2012 to 2022. Replies: Clerk, 2012-01 to 2022-10, and Director, 2022-11 to 2022-12.
   - Right: a difference. The Director title was held for 2 months, which is the ticket's own example. The ticket only spares a record that's shared with a job that follows, and this Clerk job came first. Also, "a promotion that each side dates differently is a difference", with or without `title_months`. With Director from 2012-07, both jobs are major differences.
   - Did: both are verified, with or without `title_months`. The Clerk job's end, 2012-06 beside 2022-10, is "harmless". It's the same if the Clerk job is "2012 to 2012", or "2015 to 2015".

2. **A title that the employer's complete list of roles contradicts is verified, if the next job lies in one year.**
   - Input: Stated: Director, 2012 to 2022, and VP, 2022 to 2022. Replies: Clerk, 2012-01 to 2022-10, and VP, 2022-11 to 2022-12.
   - Right: the Director job isn't verified (rule 5). Each job has a record of its own with its dates, and the first says Clerk. It's "minor: a different title" if the jobs are given to the month, or if the VP job and its record run into 2023.
   - Did: both are verified. The Director row shows no employer's version, and says "the record's title is for another stated job", though no stated job is Clerk.

3. **"No record" of an invented second job is ignored.**
   - Input: Stated: Lecturer, 2012-01 to 2022-12, and Dean, 2015-01 to 2018-12. Replies: a record with no title, 2012-01 to 2022-12, and `no_record`, 2015-01 to 2018-12.
   - Right: the Dean job is a major difference, as it is when it's stated alone. Acme was asked about just that job and denied it. NOTES.md only sets "no record" aside if another reply confirms the job.
   - Did: the Dean job is **verified**, and no finding mentions the denial. If the record says Lecturer, the job is unverified, like one that met with silence, though its own note says that the record "is of another job". NOTES.md's rule on records that match another job asks for that second answer, so two of its rules conflict there.

4. **A blank or withheld title gives an honest candidate a major difference.**
   - Input: Stated: Clerk, 2012-01 to 2012-06, and Analyst, 2013-01 to 2019-06. Replies: Clerk, 2012-01 to 2012-06; no title (or "N/A"), 2012 to 2015; and Analyst, 2015 to 2019.
   - Right: no difference (rule 1). If the second reply says Analyst, both jobs are verified. README.md's limits allow this of a blank date, but not of a blank title.
   - Did: the second reply goes to the Clerk job alone, and the Analyst job's start is "major: 24 months apart".
   - It happens without years too. Stated: Tutor, 2012-01 to 2014-12, and Analyst, 2012-01 to 2019-12. Replies: Tutor, 2012-01 to 2014-12; no title, 2011-12 to 2015-06; and Analyst, 2015-07 to 2019-12. The Analyst job gets "no record for 2015-01 to 2015-06", which the second reply covers.

5. **Entering a reply twice makes a major difference.**
   - Input: Stated: Clerk, through the agency Hays, 2018-01 to 2020-12. Reply: Clerk, with no start, until 2023-06, entered twice.
   - Right: unverified, as it is with one copy. A copy says nothing new, the start is still blank, and Hays still hasn't answered (rule 1).
   - Did: the end is "major: 30 months apart".

6. **An end that's a harmless month early loses the record that has the title.**
   - Input: Stated: Analyst, 2012-03 to 2013-11. Replies: Clerk, 2012-03 to 2013-10, and Analyst, 2013-11 to 2013-12.
   - Right: verified, as it is with an end of 2013-12. One month is harmless, and a job may be stated under any title held in it.
   - Did: "minor: a different title", with Clerk as the employer's version. The Analyst record is listed as unmatched.

7. **The employer's titles can be shown in the wrong order.**
   - Input: Stated: Director, 2012-01 to 2022-12. Replies: Clerk, 2012-01 to 2018-12, and Director, with no start, until 2022-12.
   - Right: "Clerk, then Director", since the Director record ends four years later.
   - Did: "Director, then Clerk", which shows a demotion that the employer never reported. Also, three records of Clerk, Director and Clerk again are shown as "Clerk, then Director".

8. **A trademark sign in its emoji form makes another company.**
   - Input: a job at "Acme", and its exact record from "Acme™️" or "Acme®️", where U+FE0F follows the sign.
   - Right: verified, since NOTES.md says that trademark signs don't count. It is with a plain "Acme®".
   - Did: the job is unverified, and the reply is unmatched.

### Named gaps, for the owner to decide
I saw each of these. They're given in README.md or NOTES.md, but could hurt someone.

An honest candidate may get a difference:
- **A blank date beside other replies.** It doesn't take a rare history. Stated: Clerk, 2012-03 to 2016-05, and Analyst, 2016-05 to present. Acme has no record, and Hays, for Acme, confirms Analyst until present. With a start of 2012-03 both jobs are verified. With it blank, the first is a major difference.
- **A year.** Stated: Clerk, 2012-01 to 2012, and Analyst, 2012-10 to 2013. Reply: Analyst, 2012-02 to 2013-08. The second job is a major difference. With 2012-09 for the first job's end, both are verified.
- **A refusal.** README.md's known fault turns a verified job into a major difference. And an undated refusal beside a partial answer excuses nothing.

A false statement may pass:
- **Any title is verified if a later job shares the record.** Director, 2012-01 to 2022-11, and Clerk for just 2022-12 are both verified by Clerk, 2012-01 to 2022-12, even with `title_months` 12.
- **A title with no dates verifies a second job** that's invented inside a real one.
- **Naming an agency that never answers hides any padding.** Director through an invented agency, 2005-01 to 2022-12, is only unverified beside Acme's Clerk, 2020-01 to 2022-12.
- **An explanation can cover months that an employer says were worked.** A job that's stated to end in 2015, a record that runs to the present and "travel" since 2016 make the last 24 months complete. Only the job's grade shows it.
- **Dates that can't be true are verified.** An end of 2035-01 agrees with an employer's "present". "2030-01 to present" and "2020-01-25 to 2020-01-02" aren't refused, since only months are compared and "present" has no limit.

## 2027-01-07, of caae54a
The code is as it was for the review above, so I looked elsewhere, and don't repeat what it found. I ran the built program on about 300 cases written by hand: a second job beside one with promotions, an agency's several clients, reminders, refusals with dates, replies that arrive months after `stated_on`, and names in several scripts. I also ran 40,000 generated short jobs and placements, some with dates a month off, and 6,000 pairs of jobs held at once.

I found nothing wrong with the command's input and output: links, pipes, a folder, a full disk, a byte-order mark, repeated fields, bad UTF-8, terminal escapes, and its own report fed back in. From a caller that I didn't commit, README.md's library example works, and a few generated cases and reports survive being written as JSON and read back. Nothing panicked. 100,000 alias groups and a temp's 600 shifts each took under a second, but 600 shifts with 600 undated records took 10 s.

The cases below have the same defaults as those above.

### Bugs, worst first
1. **A placement is verified at a client that both the agency and the client deny.**
   - Input: Stated: Clerk at Globex, through the agency Hays, 2024-01 to present. Replies, each for those dates: Hays's record of Clerk, with no client; Hays's `no_record`, with Globex as its client; and Globex's `no_record`.
   - Right: not verified (rule 5). Hays only confirms that the candidate was on its books, and says that it never placed them at Globex. NOTES.md only sets "no record" aside if another reply confirms the job. The two denials alone are a major difference.
   - Did: **verified**, even with `requires_title`. The employer's row says "harmless: placed by an agency", and no finding mentions either denial. It's the same if Hays adds a record that puts those months at Acme.

2. **An unanswered second job gets a major difference if the main job spans a promotion.**
   - Input: Stated: Manager, 2012-01 to 2022-12, and Tutor, 2010-01 to 2016-12. Replies: Clerk, 2012-01 to 2017-12, and Manager, 2018-01 to 2022-12. Nobody has answered about the tutoring.
   - Right: the Tutor job is unverified (rule 1). Both records are of the main job, which they verify, and NOTES.md says that "an answer about one of two jobs at once isn't held against the other". It is unverified if Acme gives the main job as one record, or if the candidate lists both of its roles.
   - Did: the Tutor job's start is "major: 24 months apart", and screening calls 2010 and 2011 disputed. With Tutor for just 2016-01 to 2016-12, it's "minor: a different title".
   - It's common. Of 3,000 generated honest histories of this shape, 482 got a major difference and 294 a minor one. README.md's warnings don't cover it: there are two jobs, and no date is blank or a year.

3. **An answer about a few months cancels a refusal about many years.**
   - Input: Stated: Clerk, 2010-01 to 2022-12. Replies: Clerk, 2010-01 to 2014-12; `declined`, 2015-01 to 2022-12; and Tutor, 2016-01 to 2016-03.
   - Right: unverified, as it is without the Tutor record (rule 1). The request is dated as README.md advises, and Acme still hasn't answered for 93 of its 96 months.
   - Did: the end is "major: 81 months apart", and 2015 is a major break.
   - An overlap does it too. Stated: Clerk, 2015-01 to 2022-12. Replies: Clerk, 2015-01 to 2018-12, and `declined`, 2018-01 to 2022-12. The end is "major: 48 months apart", and screening calls those 48 refused months disputed. With the refusal from 2018-02, the job is unverified.

4. **Dates that are one day off give a temp a major difference.**
   - Input: Stated: Clerk, 2019-06-30 to 2019-07-31. Replies: Hays, with Acme as its client, Clerk, 2019-07-01 to 2019-08-01; and Acme's `no_record`.
   - Right: verified. The record has the company and the title, and both dates are within the harmless month. It's verified if that record is Acme's own and the only reply, and an agency's record ordinarily outweighs its client's "no record".
   - Did: a major difference, "no record at Acme", with Hays's record unmatched. Without Acme's reply, it's "no answer". With `harmless_months` 3, the same happens to 2019-01 to 2019-06 beside 2019-04 to 2019-09.
   - Acme's own record is left unmatched too, if the case also has an earlier `no_response` with the job's dates.

5. **A title that was first held after the history was stated is verified.**
   - Input: `stated_on` 2026-06. Stated: Director, 2020-01 to present. Replies: Clerk, 2020-01 to 2026-10, and Director, 2026-11 to present.
   - Right: "minor: a different title", as it is with the first reply alone. "Present" refers to `stated_on`, and Acme says that the candidate had only ever been a clerk by then.
   - Did: verified, as "one of the titles held", even with `requires_title`. With `title_months` 1, the program itself says "held for 0 months". It's also verified if it was stated on 2025-01, the clerk left in that month, and came back as a director 22 months later.

6. **"No record" after a reminder isn't a difference if the job is given as one year.**
   - Input: Stated: Clerk, 2019 to 2019. Replies: `no_response`, and then `no_record`, both for 2019 to 2019.
   - Right: a major difference, as it is with "2019 to 2020" throughout, or without the first entry. Acme has answered the very request that it had missed. NOTES.md's exception for two roles in one year is about records, and this is a denial.
   - Did: unverified, with "no record at Acme" beside "Acme hasn't answered for this time".

7. **An agency's "no record" about one client is held against a job on the agency's own staff.**
   - Input: Stated: Recruiter at Hays, 2010-01 to 2014-12, and Clerk at Acme, through Hays, 2018-01 to 2020-12. Replies: Hays's `declined`, 2010-01 to 2014-12; Hays's `no_record`, with Acme as its client and no dates; and Clerk, 2018-01 to 2020-12.
   - Right: the Recruiter job is unverified (rule 1). Hays declined to answer about it, and its denial names the other job.
   - Did: the Recruiter job is a major difference, "no record at Hays". The job that the denial is about is verified.

8. **A space in a legal form makes another company.**
   - Input: a job at "Acme S.A.", and its exact record from "Acme S. A.". Likewise "Acme L.L.C." and "Acme L. L. C.", or "Acme Sàrl" and "Acme S.à r.l.".
   - Right: verified, since NOTES.md says that spacing and punctuation don't count, and that a legal form may be dotted initials.
   - Did: the job is unverified, and the reply is unmatched.

### Gaps, for the owner to decide
I saw each of these. They follow from README.md or NOTES.md, but could hurt someone.

An honest candidate may get a difference:
- **An agency's one record of all its placements.** Stated: Clerk, through Hays, 2018-01 to 2019-06. Hays confirms Clerk, 2015-01 to 2022-12, with no client. Both dates are major differences, even if Hays and Acme both decline to answer about that placement.
- **"No record" with a date that's a month off.** Stated: Clerk, 2015-01 to 2020-12, which Acme declines to answer about, and Tutor, 2016-01 to 2017-12. "No record" for the Tutor job's dates leaves the Clerk job unverified. From 2016-02, it makes that a major difference too.

A false statement may pass:
- **Listing a real promotion gets an invented second job verified.** Clerk, 2012-01 to 2017-12, Manager, 2018-01 to 2022-12, and Dean, 2013-01 to 2016-12, are all verified by the one record Manager, 2012-01 to 2022-12.
- **A false client is only unverified when the agency names the true one.** In bug 1's job, Hays says that those months were at Acme, and Globex has no record. The note says that "Hays hasn't answered for this time", and Hays's reply is unmatched.
- **"N/A" or "none" as a job's `agency` is taken for an agency,** though such words count as blank in a reply's title. Acme's "no record" then leaves the job unverified, since "N/A hasn't answered for this time". A checker could copy that from a form.
- **Punctuation between digits doesn't count.** "Grade 12 Teacher" and "Grade 1/2 Teacher" are one title.
