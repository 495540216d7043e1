{
  "home": "London",
  "advance": 450,
  "approved": {
    "stops": [
      {"id": "okafor", "city": "Leeds", "arrive": "2027-03-04", "leave": "2027-03-06", "purpose": "business", "room_rate": 90}
    ],
    "fares": [
      {"date": "2027-03-04", "from": "London", "to": "Leeds", "amount": 60},
      {"date": "2027-03-06", "from": "Leeds", "to": "London", "amount": 60}
    ]
  },
  "actual": [
    {"id": "okafor", "city": "Leeds", "arrive": "2027-03-04", "leave": "2027-03-05", "purpose": "business"},
    {"id": "family", "city": "Whitby", "arrive": "2027-03-05", "leave": "2027-03-08", "purpose": "personal"},
    {"id": "okafor-2", "city": "Leeds", "arrive": "2027-03-08", "leave": "2027-03-09", "purpose": "business", "resumes": "okafor", "moved_by": "employee"}
  ],
  "receipts": [
    {"id": "T1", "amount": 60, "type": "fare", "to": "okafor"},
    {"id": "T2", "amount": 20, "type": "fare", "to": "family"},
    {"id": "T3", "amount": 20, "type": "fare", "to": "okafor-2"},
    {"id": "T4", "amount": 95, "type": "fare", "to": "home"},
    {"id": "H1", "amount": 90, "type": "lodging", "night": "2027-03-04"},
    {"id": "H2", "amount": 98, "type": "lodging", "night": "2027-03-08"}
  ]
}
