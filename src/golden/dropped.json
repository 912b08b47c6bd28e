{
  "successes": 2,
  "standard": {"traffic": "moderate", "successes": 1},
  "skills": [
    {"id": "scan", "title": "Scan"}
  ],
  "exercises": []
}
