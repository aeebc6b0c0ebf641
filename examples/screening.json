{
  "stated_on": "2027-01",
  "jobs": [
    {"employer": "Acme", "title": "Clerk", "start": "2020-01", "end": "2024-08"},
    {"employer": "Globex", "title": "Analyst", "start": "2025-11", "end": "present"}
  ],
  "replies": [
    {"employer": "Acme", "outcome": "confirmed",
     "title": "Clerk", "start": "2020-01", "end": "2024-08"},
    {"employer": "Globex", "outcome": "confirmed",
     "title": "Analyst", "start": "2025-11", "end": "present"}
  ],
  "screening": {
    "months": 36,
    "explanations": [{"reason": "Caring for a parent", "start": "2024-09", "end": "2025-06"}]
  }
}
