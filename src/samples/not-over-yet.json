{
  "answer_time": 3599996400,
  "drivers": {
    "ann": {"phone": "01", "vehicle": {"seats": 3, "wheelchairs": 0}, "free": {"spans": [{"start": "2040-02-14T09:00:00.000Z", "end": "2040-02-14T17:00:00.000Z"}]}, "miles_by_day": {}},
    "bob": {"phone": "02", "vehicle": {"seats": 3, "wheelchairs": 0}, "free": {"spans": [{"start": "2040-02-14T09:00:00.000Z", "end": "2040-02-14T17:00:00.000Z"}]}, "miles_by_day": {}}
  },
  "rides": [
    {"request": {"passenger": "Mr Kitto", "phone": "07", "from": "Paul", "to": "Hayle", "hours": {"start": "2026-02-10T10:00:00.000Z", "end": "2026-02-10T11:00:00.000Z"}, "needs": {"seats": 1, "wheelchairs": 0}}, "status": {"over": "ann"}, "passes": {}, "real_miles": 22},
    {"request": {"passenger": "Mrs Yılmaz", "phone": "05", "from": "Paul", "to": "Truro", "hours": {"start": "2040-02-14T10:00:00.000Z", "end": "2040-02-14T11:00:00.000Z"}, "needs": {"seats": 1, "wheelchairs": 0}}, "status": {"booked": "bob"}, "passes": {}, "estimate": 40},
    {"request": {"passenger": "कमल", "phone": "06", "from": "Paul", "to": "Hayle", "hours": {"start": "2040-02-14T12:00:00.000Z", "end": "2040-02-14T13:00:00.000Z"}, "needs": {"seats": 1, "wheelchairs": 0}}, "status": {"booked": "bob"}, "passes": {}},
    {"request": {"passenger": "Mr Kitto", "phone": "07", "from": "Paul", "to": "Truro", "hours": {"start": "2040-02-14T15:00:00.000Z", "end": "2040-02-14T16:00:00.000Z"}, "needs": {"seats": 1, "wheelchairs": 0}}, "status": "cancelled", "passes": {}},
    {"request": {"passenger": "Mrs Jago", "phone": "08", "from": "Zennor", "to": "Truro", "hours": {"start": "2040-02-13T10:00:00.000Z", "end": "2040-02-13T11:00:00.000Z"}, "needs": {"seats": 1, "wheelchairs": 0}}, "status": "waiting", "passes": {}},
    {"request": {"passenger": "Mrs Jago", "phone": "08", "from": "Zennor", "to": "Hayle", "hours": {"start": "2040-02-15T10:00:00.000Z", "end": "2040-02-15T11:00:00.000Z"}, "needs": {"seats": 1, "wheelchairs": 0}}, "status": {"booked": "ann"}, "passes": {}}
  ],
  "post": {"last_number": 12, "unsent": []}
}
