{
  "successes": 2,
  "skills": [
    {"id": "radio", "title": "Radio"},
    {"id": "scan", "title": "Scanning"},
    {"id": "vector", "title": "Vectoring"}
  ],
  "exercises": [
    {"id": "R1", "title": "Readbacks", "traffic": "light", "skills": ["radio"]},
    {"id": "R2", "title": "Busy frequency", "traffic": "moderate", "skills": ["radio"]},
    {"id": "S1", "title": "Overflights", "traffic": "light", "skills": ["scan"]},
    {"id": "S2", "title": "Departures", "traffic": "moderate", "skills": ["scan"]},
    {"id": "V1", "title": "Headings", "traffic": "light", "skills": ["vector"]},
    {"id": "V2", "title": "Weather", "traffic": "moderate", "skills": ["vector"]}
  ]
}
