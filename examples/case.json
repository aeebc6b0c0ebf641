{
  "stated_on": "2027-01",
  "jobs": [
    {"employer": "Facebook", "title": "Sr. Developer", "start": "2021", "end": "present"},
    {"employer": "Acme", "title": "Analyst", "start": "2018-03", "end": "2020-12"},
    {"employer": "Globex", "title": "Manager", "start": "2015-01", "end": "2018-02"},
    {"employer": "Initech", "title": "Clerk", "start": "2013", "end": "2014"}
  ],
  "replies": [
    {"employer": "Meta Platforms, Inc.", "outcome": "confirmed",
     "title": "Software Engineer", "start": "2021-02", "end": "2023-05"},
    {"employer": "Meta Platforms, Inc.", "outcome": "confirmed",
     "title": "Senior Software Engineer", "start": "2023-06", "end": "present"},
    {"employer": "Hays", "client": "Acme Ltd", "outcome": "confirmed",
     "title": "Analyst", "start": "2018-03", "end": "2020-09"},
    {"employer": "Acme Ltd", "outcome": "no_record"},
    {"employer": "Globex", "outcome": "confirmed",
     "title": "Assistant Manager", "start": "2016-04-11", "end": "2018-02-28"},
    {"employer": "Initech", "outcome": "no_response"},
    {"employer": "Umbrella", "outcome": "confirmed", "start": "2015-01", "end": "2015-09"}
  ],
  "company_aliases": [["Facebook", "Meta Platforms"]],
  "equivalent_titles": [["Senior Developer", "Senior Software Engineer"]],
  "tolerances": {"harmless_months": 1, "minor_months": 6}
}
