# Reviews

## 2027-01-07, of a29f9a7
I ran the built program on about 150 cases written by hand: promotions, agencies, two jobs at once, "no record", `title_months`, screening, odd names, line breaks in text, bad JSON and the largest settings. I also ran 120,000 generated honest careers, again with fields blanked or replies refused or repeated, and 60,000 arbitrary cases, again reordered, repeated and with a higher `title_months`.

Nothing panicked or was lost, and rule 14 always held. The only slow case was unrealistic: 500 identical jobs with 500 identical replies took 12 s.

Below, each case is stated on 2027-01, with the default tolerances unless it says otherwise. Every job is at Acme, and every reply is a record from Acme, unless it says otherwise. Rules are those of NOTES.md.

### Bugs, worst first
1. **Listing a short first job gets a promotion that's ten years early verified, even with `title_months`.**
   - Input: `title_months` 12. Stated: Clerk, 2012-01 to 2012-06, and Director, 2012 to 2022. Replies: Clerk, 2012-01 to 2022-10, and Director, 2022-11 to 2022-12.
   - Right: a difference. The Director title was held for 2 months, which is the ticket's own example. The ticket only spares a record that's shared with a job that follows, and this Clerk job came first. Also, "a promotion that each side dates differently is a difference", with or without `title_months`. With Director from 2012-07, both jobs are major differences.
   - Did: both are verified, with or without `title_months`. The Clerk job's end, 2012-06 beside 2022-10, is "harmless". It's the same if the Clerk job is "2012 to 2012", or "2015 to 2015".

2. **A title that the employer's complete list of roles contradicts is verified, if the next job lies in one year.**
   - Input: Stated: Director, 2012 to 2022, and VP, 2022 to 2022. Replies: Clerk, 2012-01 to 2022-10, and VP, 2022-11 to 2022-12.
   - Right: the Director job isn't verified (rule 5). Each job has a record of its own with its dates, and the first says Clerk. It's "minor: a different title" if the jobs are given to the month, or if the VP job and its record run into 2023.
   - Did: both are verified. The Director row shows no employer's version, and says "the record's title is for another stated job", though no stated job is Clerk.

3. **"No record" of an invented second job is ignored.**
   - Input: Stated: Lecturer, 2012-01 to 2022-12, and Dean, 2015-01 to 2018-12. Replies: a record with no title, 2012-01 to 2022-12, and `no_record`, 2015-01 to 2018-12.
   - Right: the Dean job is a major difference, as it is when it's stated alone. Acme was asked about just that job and denied it. NOTES.md only sets "no record" aside if another reply confirms the job.
   - Did: the Dean job is **verified**, and no finding mentions the denial. If the record says Lecturer, the job is unverified, like one that met with silence, though its own note says that the record "is of another job". NOTES.md's rule on records that match another job asks for that second answer, so two of its rules conflict there.

4. **A blank or withheld title gives an honest candidate a major difference.**
   - Input: Stated: Clerk, 2012-01 to 2012-06, and Analyst, 2013-01 to 2019-06. Replies: Clerk, 2012-01 to 2012-06; no title (or "N/A"), 2012 to 2015; and Analyst, 2015 to 2019.
   - Right: no difference (rule 1). If the second reply says Analyst, both jobs are verified. README.md's limits allow this of a blank date, but not of a blank title.
   - Did: the second reply goes to the Clerk job alone, and the Analyst job's start is "major: 24 months apart".
   - It happens without years too. Stated: Tutor, 2012-01 to 2014-12, and Analyst, 2012-01 to 2019-12. Replies: Tutor, 2012-01 to 2014-12; no title, 2011-12 to 2015-06; and Analyst, 2015-07 to 2019-12. The Analyst job gets "no record for 2015-01 to 2015-06", which the second reply covers.

5. **Entering a reply twice makes a major difference.**
   - Input: Stated: Clerk, through the agency Hays, 2018-01 to 2020-12. Reply: Clerk, with no start, until 2023-06, entered twice.
   - Right: unverified, as it is with one copy. A copy says nothing new, the start is still blank, and Hays still hasn't answered (rule 1).
   - Did: the end is "major: 30 months apart".

6. **An end that's a harmless month early loses the record that has the title.**
   - Input: Stated: Analyst, 2012-03 to 2013-11. Replies: Clerk, 2012-03 to 2013-10, and Analyst, 2013-11 to 2013-12.
   - Right: verified, as it is with an end of 2013-12. One month is harmless, and a job may be stated under any title held in it.
   - Did: "minor: a different title", with Clerk as the employer's version. The Analyst record is listed as unmatched.

7. **The employer's titles can be shown in the wrong order.**
   - Input: Stated: Director, 2012-01 to 2022-12. Replies: Clerk, 2012-01 to 2018-12, and Director, with no start, until 2022-12.
   - Right: "Clerk, then Director", since the Director record ends four years later.
   - Did: "Director, then Clerk", which shows a demotion that the employer never reported. Also, three records of Clerk, Director and Clerk again are shown as "Clerk, then Director".

8. **A trademark sign in its emoji form makes another company.**
   - Input: a job at "Acme", and its exact record from "Acme™️" or "Acme®️", where U+FE0F follows the sign.
   - Right: verified, since NOTES.md says that trademark signs don't count. It is with a plain "Acme®".
   - Did: the job is unverified, and the reply is unmatched.

### Named gaps, for the owner to decide
I saw each of these. They're given in README.md or NOTES.md, but could hurt someone.

An honest candidate may get a difference:
- **A blank date beside other replies.** It doesn't take a rare history. Stated: Clerk, 2012-03 to 2016-05, and Analyst, 2016-05 to present. Acme has no record, and Hays, for Acme, confirms Analyst until present. With a start of 2012-03 both jobs are verified. With it blank, the first is a major difference.
- **A year.** Stated: Clerk, 2012-01 to 2012, and Analyst, 2012-10 to 2013. Reply: Analyst, 2012-02 to 2013-08. The second job is a major difference. With 2012-09 for the first job's end, both are verified.
- **A refusal.** README.md's known fault turns a verified job into a major difference. And an undated refusal beside a partial answer excuses nothing.

A false statement may pass:
- **Any title is verified if a later job shares the record.** Director, 2012-01 to 2022-11, and Clerk for just 2022-12 are both verified by Clerk, 2012-01 to 2022-12, even with `title_months` 12.
- **A title with no dates verifies a second job** that's invented inside a real one.
- **Naming an agency that never answers hides any padding.** Director through an invented agency, 2005-01 to 2022-12, is only unverified beside Acme's Clerk, 2020-01 to 2022-12.
- **An explanation can cover months that an employer says were worked.** A job that's stated to end in 2015, a record that runs to the present and "travel" since 2016 make the last 24 months complete. Only the job's grade shows it.
- **Dates that can't be true are verified.** An end of 2035-01 agrees with an employer's "present". "2030-01 to present" and "2020-01-25 to 2020-01-02" aren't refused, since only months are compared and "present" has no limit.
