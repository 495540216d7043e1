{
  "changes": [
    {
      "type": "moved",
      "approved": {
        "id": "okafor",
        "city": "Leeds",
        "arrive": "2027-03-04",
        "leave": "2027-03-07",
        "purpose": "business",
        "room_rate": 28.00
      },
      "actual": {
        "id": "okafor",
        "city": "Leeds",
        "arrive": "2027-03-04",
        "leave": "2027-03-05",
        "purpose": "business"
      }
    },
    {
      "type": "personal",
      "id": "family",
      "city": "Whitby",
      "arrive": "2027-03-05",
      "leave": "2027-03-08",
      "purpose": "personal"
    },
    {
      "type": "resumed",
      "id": "okafor-2",
      "city": "Leeds",
      "arrive": "2027-03-08",
      "leave": "2027-03-10",
      "purpose": "business",
      "moved_by": "employee",
      "resumes": "okafor"
    }
  ],
  "days": [
    {
      "date": "2027-03-04",
      "entitlement": {
        "type": "business",
        "city": "Leeds",
        "meals": {
          "full_allowance": 50.00,
          "deductions": [],
          "paid": 50.00
        },
        "lodging": {
          "allowance": 100.00,
          "receipt": "H1",
          "billed": 28.00,
          "paid": 28.00
        }
      },
      "paid": 78.00
    },
    {
      "date": "2027-03-05",
      "entitlement": {
        "type": "business",
        "city": "Leeds",
        "meals": {
          "full_allowance": 0.00,
          "deductions": [],
          "paid": 0.00
        },
        "counted_with": "2027-03-08"
      },
      "paid": 0.00
    },
    {
      "date": "2027-03-06",
      "entitlement": {
        "type": "personal"
      },
      "paid": 0.00
    },
    {
      "date": "2027-03-07",
      "entitlement": {
        "type": "personal"
      },
      "paid": 0.00
    },
    {
      "date": "2027-03-08",
      "entitlement": {
        "type": "business",
        "city": "Leeds",
        "meals": {
          "full_allowance": 50.00,
          "deductions": [
            {
              "meal": "lunch",
              "amount": 12.00
            }
          ],
          "paid": 38.00
        },
        "lodging": {
          "allowance": 100.00,
          "room_rate": 28.00,
          "billed": 0.00,
          "paid": 28.00,
          "with_friends": true,
          "full_sum": 30.00
        }
      },
      "paid": 66.00
    },
    {
      "date": "2027-03-09",
      "entitlement": {
        "type": "business",
        "city": "Leeds",
        "meals": {
          "full_allowance": 50.00,
          "deductions": [],
          "paid": 50.00
        },
        "lodging": {
          "allowance": 100.00,
          "room_rate": 28.00,
          "receipt": "H2",
          "billed": 98.00,
          "paid": 28.00
        }
      },
      "paid": 78.00
    },
    {
      "date": "2027-03-10",
      "entitlement": {
        "type": "business",
        "city": "Leeds",
        "meals": {
          "full_allowance": 50.00,
          "deductions": [],
          "paid": 50.00
        }
      },
      "paid": 50.00
    }
  ],
  "legs": [
    {
      "date": "2027-03-04",
      "from": "London",
      "to": "Leeds",
      "receipts": [
        "T1"
      ],
      "billed": 60.00,
      "paid": 60.00
    },
    {
      "date": "2027-03-05",
      "from": "Leeds",
      "to": "Leeds",
      "receipts": [
        "T2",
        "T3"
      ],
      "billed": 40.00,
      "detour": {
        "via": [
          "Whitby"
        ],
        "direct_fare": 0.00
      },
      "paid": 0.00
    },
    {
      "date": "2027-03-10",
      "from": "Leeds",
      "to": "London",
      "receipts": [
        "T4"
      ],
      "billed": 95.00,
      "held": {
        "date": "2027-03-07",
        "direct_fare": 60.00
      },
      "paid": 60.00
    }
  ],
  "extras": [
    {
      "receipt": "C1",
      "billed": 15.00,
      "paid": 15.00,
      "reason": "canceled_by_employer"
    }
  ],
  "business_only_cost": 407.00,
  "employer_pays": 407.00,
  "advance": 400.00,
  "balance": {
    "owed_by": "employer",
    "amount": 7.00
  }
}
