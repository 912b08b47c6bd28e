{
  "successes": 2,
  "skills": [
    {"id": "radio", "title": "Radio"}
  ],
  "exercises": []
}
