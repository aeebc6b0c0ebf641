# Notes

## Open questions
SPEC.md is silent on these. Each says what the program does for now.

- **Is "we have no record of this person" a discrepancy?** It's an answer and not silence, so it's a major difference, unless another reply confirms the job or another employer has yet to answer. A client can lower it with `no_record`.
- **Is a job verified if the employer only confirms part of it?** Both dates have to be confirmed. The title needn't be, since many employers only give dates, unless the client sets `requires_title`.
- **Can one reply be paired with several jobs?** Yes. A candidate often lists each promotion where the employer keeps one record, and pairing it with just one would invent a difference in dates.
- **Should the library check consent?** It doesn't. Consent is taken to be settled before the replies are collected.

## Rules that must always hold
1. An employer's silence is never held against me: not a request that went unanswered, not a refusal, and not a field that was left blank.
2. If either of us gave only a year, it agrees with any month in that year.
3. No reply gets lost. Each is paired with a job that I stated, or listed as unmatched, and never both.
4. My job is only judged by replies about that company, under any of its names, or from the agency that placed me there.
5. No job is called verified unless an employer confirmed it, and nothing differs by more than the client allows.
6. Every job that I stated gets one grade, and each difference shows my version beside the employer's.
