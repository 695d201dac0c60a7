[
  {
    "reference": "2027-000412",
    "airline": "KL",
    "aircraft": {
      "registration": "PH-BXA",
      "max_takeoff_kg": 73708,
      "noise": {
        "lateral": { "level": 93.8, "limit": 96.8 },
        "flyover": { "level": 85.2, "limit": 91.5 },
        "approach": { "level": 96.4, "limit": 100.5 }
      }
    },
    "arrival": {
      "number": "KL1142",
      "airport": "OSL",
      "runway_time": "2027-04-06T08:05:00+02:00",
      "passengers": { "local": 64, "transfer": 97 },
      "bag_scans": [
        { "tag": "0074310001", "routing": "local" },
        { "tag": "0074310002", "routing": "local" },
        { "tag": "0074310003", "routing": "transfer" },
        { "tag": "0074310003", "routing": "transfer" },
        { "tag": "0074310004", "routing": "transfer" }
      ]
    },
    "departure": {
      "number": "KL1953",
      "airport": "TLL",
      "runway_time": "2027-04-06T15:20:00+02:00",
      "passengers": { "local": 88, "transfer": 53 },
      "bag_scans": [
        { "tag": "0074310004", "routing": "transfer" },
        { "tag": "0074520001", "routing": "local" },
        { "tag": "0074520001", "routing": "local" },
        { "tag": "0006880417", "routing": "transfer" },
        { "tag": "0006880417", "routing": "transfer" },
        { "tag": "0006880417", "routing": "transfer" }
      ]
    },
    "stands": [
      { "stand": "D7", "on_blocks": "2027-04-06T08:14:00+02:00", "off_blocks": "2027-04-06T09:30:00+02:00" },
      { "stand": "R72", "on_blocks": "2027-04-06T09:48:00+02:00", "off_blocks": "2027-04-06T13:35:00+02:00" },
      { "stand": "C12", "on_blocks": "2027-04-06T13:55:00+02:00", "off_blocks": "2027-04-06T15:06:00+02:00" }
    ]
  },
  {
    "reference": "2027-000413",
    "airline": "HV",
    "aircraft": {
      "registration": "PH-HXA",
      "max_takeoff_kg": 73708,
      "noise": {
        "lateral": { "level": 93.8, "limit": 96.8 },
        "flyover": { "level": 85.2, "limit": 91.5 },
        "approach": { "level": 96.4, "limit": 100.5 }
      }
    },
    "arrival": {
      "number": "HV1142",
      "airport": "OSL",
      "runway_time": "2027-04-06T10:05:00+02:00",
      "passengers": { "local": 64, "transfer": 97 },
      "bag_scans": []
    },
    "departure": {
      "number": "HV1953",
      "airport": "TLL",
      "runway_time": "2027-04-06T17:20:00+02:00",
      "passengers": { "local": 88, "transfer": 53 },
      "bag_scans": [
        { "tag": "0074310001", "routing": "transfer" },
        { "tag": "0074520001", "routing": "local" }
      ]
    },
    "stands": [
      { "stand": "D7", "on_blocks": "2027-04-06T10:14:00+02:00", "off_blocks": "2027-04-06T11:30:00+02:00" },
      { "stand": "R72", "on_blocks": "2027-04-06T11:48:00+02:00", "off_blocks": "2027-04-06T15:35:00+02:00" },
      { "stand": "C12", "on_blocks": "2027-04-06T15:55:00+02:00", "off_blocks": "2027-04-06T17:06:00+02:00" }
    ]
  }
]
