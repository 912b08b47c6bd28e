{
  "successes": 2,
  "skills": [
    {"id": "radio", "title": "Radio"},
    {"id": "scan", "title": "Scan", "standard": {"traffic": "heavy", "successes": 1}},
    {"id": "vector", "title": "Vector"}
  ],
  "exercises": [
    {"id": "R1", "title": "Readbacks", "traffic": "heavy", "skills": ["radio"]},
    {"id": "R2", "title": "Handovers", "traffic": "moderate", "skills": ["radio"]},
    {"id": "S1", "title": "Strips", "traffic": "light", "skills": ["scan"]},
    {"id": "S2", "title": "Overflights", "traffic": "light", "skills": ["scan"]},
    {"id": "H1", "title": "Busy sector", "traffic": "heavy", "skills": ["scan", "vector"], "prerequisites": ["radio"]},
    {"id": "V1", "title": "Headings", "traffic": "light", "skills": ["vector"], "prerequisites": ["radio"]}
  ]
}
