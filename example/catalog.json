{
  "successes": 3,
  "skills": [
    {"id": "phraseology", "title": "Standard phraseology and readbacks", "successes": 2},
    {"id": "scanning", "title": "Scanning the display and the strips"},
    {"id": "vectoring", "title": "Radar vectoring"},
    {"id": "handoff", "title": "Coordination and handoffs", "successes": 2},
    {"id": "separation", "title": "Resolving conflicts"},
    {"id": "sequencing", "title": "Sequencing arrivals", "successes": 2}
  ],
  "exercises": [
    {"id": "B1", "title": "Radio drill", "traffic": "light",
     "skills": ["phraseology"]},
    {"id": "B2", "title": "Quiet overflights", "traffic": "light",
     "skills": ["phraseology", "scanning"]},
    {"id": "B3", "title": "Headings to the localizer", "traffic": "light",
     "skills": ["phraseology", "vectoring"]},
    {"id": "B4", "title": "Morning departures", "traffic": "moderate",
     "skills": ["phraseology", "scanning", "vectoring"]},
    {"id": "S1", "title": "Across the boundary", "traffic": "moderate",
     "skills": ["scanning", "handoff"], "prerequisites": ["phraseology"]},
    {"id": "S2", "title": "Around the weather", "traffic": "moderate",
     "skills": ["vectoring", "handoff"], "prerequisites": ["phraseology"]},
    {"id": "C1", "title": "Crossing tracks", "traffic": "light",
     "skills": ["scanning", "separation"], "prerequisites": ["scanning", "vectoring"]},
    {"id": "C2", "title": "Climbs through the arrivals", "traffic": "moderate",
     "skills": ["vectoring", "separation"], "prerequisites": ["scanning", "vectoring"]},
    {"id": "C3", "title": "Busy sector", "traffic": "heavy",
     "skills": ["phraseology", "scanning", "handoff", "separation"],
     "prerequisites": ["scanning", "vectoring", "handoff"]},
    {"id": "A1", "title": "Two streams, one runway", "traffic": "moderate",
     "skills": ["vectoring", "sequencing"], "prerequisites": ["separation"]},
    {"id": "A2", "title": "Evening rush", "traffic": "heavy",
     "skills": ["scanning", "vectoring", "separation", "sequencing"],
     "prerequisites": ["separation", "handoff"]}
  ]
}
