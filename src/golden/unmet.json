{
  "successes": 2,
  "standard": {"traffic": "heavy", "successes": 1},
  "skills": [
    {"id": "radio", "title": "Radio"},
    {"id": "scan", "title": "Scanning", "standard": {"traffic": "moderate", "successes": 2}},
    {"id": "vector", "title": "Vectoring"},
    {"id": "strips", "title": "Strips", "standard": {"traffic": "moderate", "successes": 1}}
  ],
  "exercises": [
    {"id": "R1", "title": "Radio drill", "traffic": "light", "skills": ["radio", "strips"]},
    {"id": "R2", "title": "Quiet overflights", "traffic": "light", "skills": ["radio", "scan"]},
    {"id": "S1", "title": "Busy sector", "traffic": "heavy", "skills": ["scan", "strips"]},
    {"id": "V1", "title": "Headings", "traffic": "heavy", "skills": ["vector"], "prerequisites": ["radio"]},
    {"id": "X1", "title": "Evening rush", "traffic": "heavy", "skills": ["radio", "vector"], "prerequisites": ["radio"]}
  ]
}
