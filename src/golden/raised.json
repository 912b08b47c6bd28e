{
  "successes": 2,
  "standard": {"traffic": "heavy", "successes": 1},
  "skills": [
    {"id": "radio", "title": "Radio"},
    {"id": "scan", "title": "Scanning", "standard": {"traffic": "heavy", "successes": 2}},
    {"id": "vector", "title": "Vectoring", "successes": 3, "standard": {"traffic": "moderate", "successes": 2}},
    {"id": "handoff", "title": "Handoffs"},
    {"id": "strips", "title": "Strips", "standard": {"traffic": "light", "successes": 1}}
  ],
  "exercises": [
    {"id": "R1", "title": "Radio drill", "traffic": "moderate", "skills": ["radio"]},
    {"id": "R2", "title": "Readbacks", "traffic": "moderate", "skills": ["radio"]},
    {"id": "S1", "title": "Busy sector", "traffic": "heavy", "skills": ["scan"]},
    {"id": "S2", "title": "Evening rush", "traffic": "heavy", "skills": ["scan"]},
    {"id": "V1", "title": "Storms", "traffic": "heavy", "skills": ["vector"]},
    {"id": "B1", "title": "Boundary", "traffic": "heavy", "skills": ["handoff"]},
    {"id": "B2", "title": "Quiet boundary", "traffic": "moderate", "skills": ["handoff"]},
    {"id": "T1", "title": "Strips", "traffic": "light", "skills": ["strips"]},
    {"id": "T2", "title": "More strips", "traffic": "light", "skills": ["strips"]}
  ]
}
