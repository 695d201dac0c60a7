{
  "name": "Polderveld Airport 2027",
  "arrival": {
    "per_tonne": 4.10
  },
  "departure": {
    "per_tonne": 5.25
  }
}
