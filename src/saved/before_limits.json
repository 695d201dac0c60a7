{
  "heading": {
    "reference": "2027-000412",
    "airline": "KL",
    "registration": "PH-BXA",
    "tariff": "Polderveld Airport 2027",
    "noise": {
      "class": {
        "name": "C",
        "min_margin": 10.0,
        "percent": 12.50
      },
      "margin": 13.4
    }
  },
  "arrival": {
    "number": "KL1142",
    "airport": "OSL",
    "runway_time": "2027-04-06T06:05:00.000Z",
    "runway": {
      "charges": [
        {
          "basis": {
            "type": "weight",
            "max_takeoff_kg": 73708000,
            "tonnes": 73708,
            "per_tonne": 4.10
          },
          "amount": 302202.80
        },
        {
          "basis": {
            "type": "noise",
            "class": "C",
            "percent": 12.50,
            "weight_charge": 302202.80
          },
          "amount": 37775.35
        }
      ],
      "charged": 339978.15,
      "rebates": [],
      "total": 339978.15
    },
    "passengers": {
      "charges": [
        {
          "basis": {
            "type": "passengers",
            "routing": "local",
            "count": 64,
            "price": 1.50
          },
          "amount": 96.00
        },
        {
          "basis": {
            "type": "passengers",
            "routing": "transfer",
            "count": 97,
            "price": 0.00
          },
          "amount": 0.00
        }
      ],
      "charged": 96.00,
      "rebates": [],
      "total": 96.00
    },
    "bags": {
      "charges": [
        {
          "basis": {
            "type": "bags",
            "routing": "local",
            "count": 2,
            "price": 0.85
          },
          "amount": 1.70
        },
        {
          "basis": {
            "type": "onward_bags",
            "count": 1
          },
          "amount": 0.00
        }
      ],
      "charged": 1.70,
      "rebates": [],
      "total": 1.70
    },
    "total": 340075.85
  },
  "departure": {
    "number": "KL1953",
    "airport": "TLL",
    "runway_time": "2027-04-06T13:20:00.000Z",
    "runway": {
      "charges": [
        {
          "basis": {
            "type": "weight",
            "max_takeoff_kg": 73708000,
            "tonnes": 73708,
            "per_tonne": 5.25
          },
          "amount": 386967.00
        },
        {
          "basis": {
            "type": "noise",
            "class": "C",
            "percent": 12.50,
            "weight_charge": 386967.00
          },
          "amount": 48370.88
        }
      ],
      "charged": 435337.88,
      "rebates": [
        {
          "basis": {
            "type": "rebate",
            "name": "New route TLL",
            "offer": {
              "per_flight": 500.00
            },
            "passengers": {
              "local": 8800,
              "transfer": 53
            },
            "charged": 435337.88,
            "limit": 435337.88
          },
          "amount": -500.00
        }
      ],
      "total": 434837.88
    },
    "passengers": {
      "charges": [
        {
          "basis": {
            "type": "passengers",
            "routing": "local",
            "count": 8800,
            "price": 21.40
          },
          "amount": 188320.00
        },
        {
          "basis": {
            "type": "passengers",
            "routing": "transfer",
            "count": 53,
            "price": 9.15
          },
          "amount": 484.95
        }
      ],
      "charged": 188804.95,
      "rebates": [
        {
          "basis": {
            "type": "rebate",
            "name": "New route TLL",
            "offer": {
              "percent": 25.00
            },
            "passengers": {
              "local": 8800,
              "transfer": 53
            },
            "charged": 188804.95,
            "limit": 188804.95
          },
          "amount": -47201.24
        }
      ],
      "total": 141603.71
    },
    "bags": {
      "charges": [
        {
          "basis": {
            "type": "bags",
            "routing": "local",
            "count": 1,
            "price": 1.90
          },
          "amount": 1.90
        },
        {
          "basis": {
            "type": "bags",
            "routing": "transfer",
            "count": 2,
            "price": 3.20
          },
          "amount": 6.40
        }
      ],
      "charged": 8.30,
      "rebates": [],
      "total": 8.30
    },
    "total": 576449.89
  },
  "parking": {
    "charges": [
      {
        "basis": {
          "type": "parking",
          "from": "2027-04-06T06:14:00.000Z",
          "until": "2027-04-06T13:06:00.000Z",
          "minutes": 412,
          "free_minutes": 360,
          "period_minutes": 60,
          "periods": 1,
          "tonnes": 73708,
          "per_tonne": 0.35
        },
        "amount": 25797.80
      }
    ],
    "charged": 25797.80,
    "rebates": [],
    "total": 25797.80
  },
  "total": 942323.54
}
