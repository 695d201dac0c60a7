{
  "name": "Polderveld Airport 2027",
  "minimum_tonnes": 20,
  "noise": {
    "classes": [
      { "name": "A", "min_margin": 20.0, "percent": -20 },
      { "name": "B", "min_margin": 15.0, "percent": 0 },
      { "name": "C", "min_margin": 10.0, "percent": 12.5 },
      { "name": "D", "percent": 60 }
    ],
    "default_class": "D"
  },
  "arrival": {
    "per_tonne": 4.10,
    "minimum_charge": 100.00,
    "local_passenger": 1.50,
    "transfer_passenger": 0.00,
    "local_bag": 0.85
  },
  "departure": {
    "per_tonne": 5.25,
    "minimum_charge": 100.00,
    "local_passenger": 21.40,
    "transfer_passenger": 9.15,
    "local_bag": 1.90
  },
  "transfer_bag": 3.20,
  "parking": { "free_minutes": 360, "period_minutes": 60, "per_tonne": 0.35 },
  "new_routes": [
    {
      "name": "New route TLL",
      "airline": "KL",
      "airport": "TLL",
      "first_day": "2027-03-28",
      "last_day": "2027-10-30",
      "applies_to": "runway",
      "offer": { "per_flight": 500.00 }
    },
    {
      "name": "New route TLL",
      "airline": "KL",
      "airport": "TLL",
      "first_day": "2027-03-28",
      "last_day": "2027-10-30",
      "applies_to": "passengers",
      "offer": { "percent": 25 }
    }
  ]
}
