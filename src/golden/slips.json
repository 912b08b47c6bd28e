{
  "successes": 2,
  "skills": [
    {"id": "radio", "title": "Radio"},
    {"id": "scan", "title": "Scanning"},
    {"id": "vector", "title": "Vectoring"}
  ],
  "exercises": [
    {"id": "B1", "title": "Radio drill", "traffic": "moderate", "skills": ["radio"]},
    {"id": "B2", "title": "Overflights", "traffic": "light", "skills": ["radio", "scan"]},
    {"id": "B3", "title": "Headings", "traffic": "light", "skills": ["scan", "vector"]},
    {"id": "B4", "title": "Departures", "traffic": "moderate", "skills": ["radio", "vector"]}
  ]
}
