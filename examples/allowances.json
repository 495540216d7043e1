{
  "Leeds": {"lodging": 100, "breakfast": 8, "lunch": 12, "dinner": 25, "incidentals": 5},
  "York": {"lodging": 80, "breakfast": 6, "lunch": 10, "dinner": 20, "incidentals": 4}
}
