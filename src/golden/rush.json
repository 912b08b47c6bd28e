{
  "successes": 2,
  "standard": {"traffic": "moderate", "successes": 2},
  "skills": [
    {"id": "radio", "title": "Radio"}
  ],
  "exercises": [
    {"id": "R1", "title": "Readbacks", "traffic": "light", "skills": ["radio"]},
    {"id": "R2", "title": "Busy frequency", "traffic": "moderate", "skills": ["radio"]},
    {"id": "R3", "title": "Crossing calls", "traffic": "moderate", "skills": ["radio"]},
    {"id": "R4", "title": "Rush hour", "traffic": "heavy", "skills": ["radio"]}
  ]
}
