{
  "heading": {
    "reference": "2027-000412",
    "airline": "KL",
    "registration": "PH-BXA",
    "tariff": "Polderveld Airport 2027",
    "noise": {
      "class": {
        "name": "C",
        "min_margin": 10.0,
        "percent": 12.50
      },
      "margin": 13.4
    }
  },
  "arrival": {
    "number": "KL1142",
    "airport": "OSL",
    "runway_time": "2027-04-06T06:05:00.000Z",
    "runway": {
      "charges": [
        {
          "basis": {
            "type": "weight",
            "max_takeoff_kg": 73708,
            "tonnes": 74,
            "per_tonne": 4.10
          },
          "amount": 303.40
        },
        {
          "basis": {
            "type": "noise",
            "class": "C",
            "percent": 12.50,
            "weight_charge": 303.40
          },
          "amount": 37.93
        }
      ],
      "charged": 341.33,
      "rebates": [],
      "total": 341.33
    },
    "passengers": {
      "charges": [
        {
          "basis": {
            "type": "passengers",
            "routing": "local",
            "count": 64,
            "price": 1.50
          },
          "amount": 96.00
        },
        {
          "basis": {
            "type": "passengers",
            "routing": "transfer",
            "count": 97,
            "price": 0.00
          },
          "amount": 0.00
        }
      ],
      "charged": 96.00,
      "rebates": [],
      "total": 96.00
    },
    "bags": {
      "charges": [
        {
          "basis": {
            "type": "bags",
            "routing": "local",
            "count": 2,
            "price": 0.85
          },
          "amount": 1.70
        },
        {
          "basis": {
            "type": "onward_bags",
            "count": 1
          },
          "amount": 0.00
        }
      ],
      "charged": 1.70,
      "rebates": [],
      "total": 1.70
    },
    "total": 439.03
  },
  "departure": {
    "number": "KL1953",
    "airport": "TLL",
    "runway_time": "2027-04-06T13:20:00.000Z",
    "runway": {
      "charges": [
        {
          "basis": {
            "type": "weight",
            "max_takeoff_kg": 73708,
            "tonnes": 74,
            "per_tonne": 5.25
          },
          "amount": 388.50
        },
        {
          "basis": {
            "type": "noise",
            "class": "C",
            "percent": 12.50,
            "weight_charge": 388.50
          },
          "amount": 48.56
        }
      ],
      "charged": 437.06,
      "rebates": [
        {
          "basis": {
            "type": "rebate",
            "name": "New route TLL",
            "offer": {
              "per_flight": 500.00
            },
            "passengers": {
              "local": 88,
              "transfer": 53
            },
            "charged": 437.06,
            "limit": 437.06
          },
          "amount": -437.06
        }
      ],
      "total": 0.00
    },
    "passengers": {
      "charges": [
        {
          "basis": {
            "type": "passengers",
            "routing": "local",
            "count": 88,
            "price": 21.40
          },
          "amount": 1883.20
        },
        {
          "basis": {
            "type": "passengers",
            "routing": "transfer",
            "count": 53,
            "price": 9.15
          },
          "amount": 484.95
        }
      ],
      "charged": 2368.15,
      "rebates": [
        {
          "basis": {
            "type": "rebate",
            "name": "New route TLL",
            "offer": {
              "percent": 25.00
            },
            "passengers": {
              "local": 88,
              "transfer": 53
            },
            "charged": 2368.15,
            "limit": 2368.15
          },
          "amount": -592.04
        }
      ],
      "total": 1776.11
    },
    "bags": {
      "charges": [
        {
          "basis": {
            "type": "bags",
            "routing": "local",
            "count": 1,
            "price": 1.90
          },
          "amount": 1.90
        },
        {
          "basis": {
            "type": "bags",
            "routing": "transfer",
            "count": 2,
            "price": 3.20
          },
          "amount": 6.40
        }
      ],
      "charged": 8.30,
      "rebates": [],
      "total": 8.30
    },
    "total": 1784.41
  },
  "parking": {
    "charges": [
      {
        "basis": {
          "type": "parking",
          "from": "2027-04-06T06:14:00.000Z",
          "until": "2027-04-06T13:06:00.000Z",
          "minutes": 412,
          "free_minutes": 360,
          "period_minutes": 60,
          "periods": 1,
          "tonnes": 74,
          "per_tonne": 0.35
        },
        "amount": 25.90
      }
    ],
    "charged": 25.90,
    "rebates": [],
    "total": 25.90
  },
  "total": 2249.34
}
