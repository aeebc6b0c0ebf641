# Employment Reference Comparison

Pairs a candidate's stated jobs with employers' replies, and grades the differences.
