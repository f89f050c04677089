{
  "answer_time": 14400,
  "drivers": {
    "ann": {
      "phone": "01",
      "vehicle": {"seats": 3, "wheelchairs": 0},
      "free": {"spans": [
        {"start": "2027-01-08T09:00:00.000Z", "end": "2027-01-08T12:00:00.000Z"},
        {"start": "2027-01-08T13:00:00.000Z", "end": "2027-01-08T17:00:00.000Z"}
      ]},
      "miles_by_day": {"2027-01-05": 12}
    },
    "bob": {
      "phone": "02",
      "vehicle": {"seats": 1, "wheelchairs": 1},
      "free": {"spans": []},
      "miles_by_day": {}
    }
  },
  "rides": [
    {
      "request": {
        "passenger": "Jago", "phone": "071", "from": "Zennor", "to": "Truro",
        "hours": {"start": "2027-01-05T10:00:00.000Z", "end": "2027-01-05T11:00:00.000Z"},
        "needs": {"seats": 1, "wheelchairs": 0}
      },
      "status": {"over": "ann"},
      "passes": {}
    },
    {
      "request": {
        "passenger": "Kerra", "phone": "072", "from": "Paul", "to": "Hayle",
        "hours": {"start": "2027-01-08T10:00:00.000Z", "end": "2027-01-08T11:00:00.000Z"},
        "needs": {"seats": 1, "wheelchairs": 1}
      },
      "status": {"booked": "bob"},
      "passes": {}
    },
    {
      "request": {
        "passenger": "Lowen", "phone": "073", "from": "Paul", "to": "Truro",
        "hours": {"start": "2027-01-08T14:00:00.000Z", "end": "2027-01-08T15:00:00.000Z"},
        "needs": {"seats": 1, "wheelchairs": 0}
      },
      "status": {"offered": ["ann", "2027-01-06T12:00:00.000Z"]},
      "passes": {"bob": "declined"}
    },
    {
      "request": {
        "passenger": "Mabyn", "phone": "074", "from": "Paul", "to": "Truro",
        "hours": {"start": "2027-01-08T16:00:00.000Z", "end": "2027-01-08T17:00:00.000Z"},
        "needs": {"seats": 2, "wheelchairs": 0}
      },
      "status": "waiting",
      "passes": {"ann": "no_answer"}
    },
    {
      "request": {
        "passenger": "Nance", "phone": "075", "from": "Paul", "to": "Truro",
        "hours": {"start": "2027-01-08T18:00:00.000Z", "end": "2027-01-08T19:00:00.000Z"},
        "needs": {"seats": 1, "wheelchairs": 0}
      },
      "status": "cancelled",
      "passes": {}
    }
  ],
  "post": {
    "last_number": 20,
    "unsent": [
      {"number": 15, "driver": "bob", "ride": 1, "news": "booked"},
      {"number": 16, "driver": "bob", "ride": 2, "news": "declined"},
      {"number": 17, "driver": "ann", "ride": 2, "news": {"offer": "2027-01-06T12:00:00.000Z"}},
      {"number": 18, "driver": "ann", "ride": 3, "news": "expired"},
      {"number": 19, "driver": "ann", "ride": 4, "news": "withdrawn"},
      {"number": 20, "driver": "bob", "ride": 4, "news": "cancelled"}
    ]
  }
}
