{
  "home": "London",
  "advance": 450.00,
  "approved": {
    "stops": [
      {"id": "okafor", "city": "Leeds", "arrive": "2027-03-03", "leave": "2027-03-05", "purpose": "business"}
    ],
    "fares": [
      {"date": "2027-03-03", "from": "London", "to": "Leeds", "amount": 60.00},
      {"date": "2027-03-05", "from": "Leeds", "to": "London", "amount": 60.00}
    ]
  },
  "actual": [
    {"id": "okafor", "city": "Leeds", "arrive": "2027-03-03", "leave": "2027-03-04", "purpose": "business"},
    {"id": "brandt", "city": "York", "arrive": "2027-03-04", "leave": "2027-03-05", "purpose": "business"},
    {"id": "family", "city": "Whitby", "arrive": "2027-03-05", "leave": "2027-03-07", "purpose": "personal"}
  ],
  "fare_quotes": [
    {"date": "2027-03-05", "from": "York", "to": "London", "amount": 72.00}
  ],
  "provided_meals": [
    {"date": "2027-03-04", "meal": "breakfast"},
    {"date": "2027-03-05", "meal": "lunch"}
  ],
  "receipts": [
    {"id": "T1", "amount": 60.00, "type": "fare", "to": "okafor"},
    {"id": "T2", "amount": 14.50, "type": "fare", "to": "brandt"},
    {"id": "T3", "amount": 19.00, "type": "fare", "to": "family"},
    {"id": "T4", "amount": 96.00, "type": "fare", "to": "home"},
    {"id": "H1", "amount": 92.00, "type": "lodging", "night": "2027-03-03", "includes_breakfast": true},
    {"id": "H2", "amount": 88.00, "type": "lodging", "night": "2027-03-04"},
    {"id": "H3", "amount": 75.00, "type": "lodging", "night": "2027-03-05"},
    {"id": "C1", "amount": 46.00, "type": "cancellation", "caused_by": "employer"},
    {"id": "E1", "amount": 11.20, "type": "expense", "date": "2027-03-04"}
  ]
}
