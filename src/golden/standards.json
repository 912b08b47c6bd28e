{
  "successes": 2,
  "standard": {"traffic": "heavy", "successes": 1},
  "skills": [
    {"id": "radio", "title": "Radio", "standard": {"traffic": "light", "successes": 1}},
    {"id": "scan", "title": "Scanning"},
    {"id": "vector", "title": "Vectoring", "successes": 3, "standard": {"traffic": "moderate", "successes": 2}}
  ],
  "exercises": [
    {"id": "R1", "title": "Radio drill", "traffic": "light", "skills": ["radio"]},
    {"id": "R2", "title": "Quiet overflights", "traffic": "light", "skills": ["radio", "scan"]},
    {"id": "S1", "title": "Strips", "traffic": "light", "skills": ["scan"]},
    {"id": "S2", "title": "Departures", "traffic": "moderate", "skills": ["scan"]},
    {"id": "H1", "title": "Busy sector", "traffic": "heavy", "skills": ["scan", "vector"]},
    {"id": "V1", "title": "Headings", "traffic": "light", "skills": ["vector"]},
    {"id": "V2", "title": "Weather", "traffic": "moderate", "skills": ["vector"]},
    {"id": "X1", "title": "Evening rush", "traffic": "heavy", "skills": ["radio", "scan", "vector"], "prerequisites": ["scan"]}
  ]
}
