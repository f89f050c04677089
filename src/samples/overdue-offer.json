{
  "answer_time": 3599996400,
  "drivers": {
    "ann": {"phone": "01", "vehicle": {"seats": 3, "wheelchairs": 0}, "free": {"spans": [{"start": "2040-02-14T09:00:00.000Z", "end": "2040-02-14T17:00:00.000Z"}]}, "miles_by_day": {}},
    "bob": {"phone": "02", "vehicle": {"seats": 3, "wheelchairs": 0}, "free": {"spans": [{"start": "2040-02-14T09:00:00.000Z", "end": "2040-02-14T17:00:00.000Z"}]}, "miles_by_day": {}},
    "cat": {"phone": "03", "vehicle": {"seats": 1, "wheelchairs": 1}, "free": {"spans": []}, "miles_by_day": {}}
  },
  "rides": [
    {"request": {"passenger": "Mrs Jago", "phone": "08", "from": "Zennor", "to": "Truro", "hours": {"start": "2040-02-14T10:00:00.000Z", "end": "2040-02-14T11:00:00.000Z"}, "needs": {"seats": 1, "wheelchairs": 0}}, "status": {"offered": ["ann", "2026-02-01T12:00:00.000Z"]}, "passes": {}},
    {"request": {"passenger": "Mr Kitto", "phone": "07", "from": "Paul", "to": "Hayle", "hours": {"start": "2040-02-14T23:00:00.000Z", "end": "2040-02-15T01:00:00.000Z"}, "needs": {"seats": 0, "wheelchairs": 1}}, "status": "waiting", "passes": {}},
    {"request": {"passenger": "Ms Nance", "phone": "06", "from": "Paul", "to": "Truro", "hours": {"start": "2026-02-10T10:00:00.000Z", "end": "2026-02-10T11:00:00.000Z"}, "needs": {"seats": 1, "wheelchairs": 0}}, "status": "waiting", "passes": {}}
  ],
  "post": {"last_number": 1, "unsent": []}
}
