{
  "successes": 2,
  "skills": [
    {"id": "radio", "title": "Radio"},
    {"id": "scan", "title": "Scan"},
    {"id": "vector", "title": "Vector"},
    {"id": "handoff", "title": "Handoff"},
    {"id": "strips", "title": "Strips"},
    {"id": "speed", "title": "Speed"}
  ],
  "exercises": [
    {"id": "P", "title": "Overflights", "traffic": "moderate", "skills": ["radio", "scan"]},
    {"id": "Q", "title": "Weather", "traffic": "light", "skills": ["vector", "handoff"]},
    {"id": "R", "title": "Arrivals", "traffic": "heavy", "skills": ["strips", "speed"]}
  ]
}
