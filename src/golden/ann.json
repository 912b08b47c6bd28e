{
  "sessions": [
    {
      "number": 1,
      "date": "2027-01-04",
      "exercise": "B4",
      "traffic": "moderate",
      "findings": {
        "phraseology": {
          "mark": "pass"
        },
        "scanning": {
          "mark": "fail",
          "others": 395000
        },
        "vectoring": {
          "mark": "fail",
          "others": 395000
        }
      }
    },
    {
      "number": 3,
      "date": "2027-01-05",
      "exercise": "B2",
      "traffic": "light",
      "instructor": "Ruiz",
      "findings": {
        "phraseology": {
          "mark": "pass"
        },
        "scanning": {
          "mark": "pass"
        }
      }
    }
  ],
  "estimates": {
    "phraseology": {
      "millionths": 850065,
      "date": "2027-01-05"
    },
    "scanning": {
      "millionths": 480998,
      "date": "2027-01-05"
    },
    "vectoring": {
      "millionths": 236114,
      "date": "2027-01-04"
    }
  },
  "sign_offs": {
    "phraseology": {
      "instructor": "Ruiz",
      "date": "2027-01-05",
      "sessions": [
        1,
        3
      ]
    }
  },
  "last_number": 3
}
