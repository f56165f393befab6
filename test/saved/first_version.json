{
  "starts": "2027-01-04 00:00",
  "teams": [
    {
      "assessment": {
        "team": "Trim",
        "work": [
          {
            "model": "Sedan",
            "vehicles": 130,
            "minutes_each": 7.300,
            "minutes": 949.000
          },
          {
            "model": "SUV",
            "vehicles": 75,
            "minutes_each": 8.850,
            "minutes": 663.750
          }
        ],
        "excused_stoppages": [
          {
            "stoppage": {
              "from": "2027-01-04 09:00",
              "to": "2027-01-04 09:45",
              "caused_by": "Supplier",
              "note": "No wire harnesses"
            },
            "minutes": 90
          },
          {
            "stoppage": {
              "from": "2027-01-05 10:00",
              "to": "2027-01-05 10:20",
              "caused_by": "Chassis",
              "note": "Jammed axle lift"
            },
            "minutes": 40
          },
          {
            "stoppage": {
              "from": "2027-01-05 07:00",
              "to": "2027-01-05 07:10",
              "caused_by": "Power",
              "stopped": [
                "Trim"
              ],
              "note": ""
            },
            "minutes": 20
          }
        ],
        "excused_repairs": [
          {
            "caused_by": "Chassis",
            "rework_minutes": 25,
            "repaired_by": "Trim",
            "note": "Loose brake line"
          }
        ],
        "own_stoppages": [],
        "own_defects": [],
        "tally": {
          "earned_minutes": 1612.750,
          "attended_minutes": 1800,
          "available_minutes": 1625,
          "rework_minutes": 0,
          "defects": 0
        },
        "pay": {
          "efficiency": {
            "pace": 99.25,
            "rework": 0.00,
            "net": 99.25
          },
          "pesos_per_hour": 19.25,
          "before_quality": 577.50,
          "multiplier": 1.100,
          "bonus": 635.25
        }
      },
      "shares": [
        {
          "worker": "1041",
          "minutes": 960,
          "amount": 338.80
        },
        {
          "worker": "1187",
          "minutes": 840,
          "amount": 296.45
        }
      ]
    },
    {
      "assessment": {
        "team": "Chassis",
        "work": [
          {
            "model": "Sedan",
            "vehicles": 130,
            "minutes_each": 4.400,
            "minutes": 572.000
          },
          {
            "model": "SUV",
            "vehicles": 75,
            "minutes_each": 5.600,
            "minutes": 420.000
          }
        ],
        "excused_stoppages": [
          {
            "stoppage": {
              "from": "2027-01-04 09:00",
              "to": "2027-01-04 09:45",
              "caused_by": "Supplier",
              "note": "No wire harnesses"
            },
            "minutes": 45
          }
        ],
        "excused_repairs": [],
        "own_stoppages": [
          {
            "from": "2027-01-05 10:00",
            "to": "2027-01-05 10:20",
            "caused_by": "Chassis",
            "note": "Jammed axle lift"
          }
        ],
        "own_defects": [
          {
            "caused_by": "Chassis",
            "rework_minutes": 25,
            "repaired_by": "Trim",
            "note": "Loose brake line"
          },
          {
            "caused_by": "Chassis",
            "rework_minutes": 15,
            "note": "Missed torque"
          }
        ],
        "tally": {
          "earned_minutes": 992.000,
          "attended_minutes": 1080,
          "available_minutes": 1035,
          "rework_minutes": 40,
          "defects": 2
        },
        "pay": {
          "efficiency": {
            "pace": 95.85,
            "rework": 3.70,
            "net": 92.15
          },
          "pesos_per_hour": 12.15,
          "before_quality": 218.70,
          "multiplier": 0.900,
          "bonus": 196.83
        }
      },
      "shares": [
        {
          "worker": "1187",
          "minutes": 120,
          "amount": 21.87
        },
        {
          "worker": "1230",
          "minutes": 960,
          "amount": 174.96
        }
      ]
    }
  ],
  "workers": [
    {
      "id": "1041",
      "name": "Ana Ríos",
      "parts": [
        {
          "team": "Trim",
          "minutes": 960,
          "amount": 338.80
        }
      ],
      "total": 338.80
    },
    {
      "id": "1187",
      "name": "Beto Núñez",
      "parts": [
        {
          "team": "Trim",
          "minutes": 840,
          "amount": 296.45
        },
        {
          "team": "Chassis",
          "minutes": 120,
          "amount": 21.87
        }
      ],
      "total": 318.32
    },
    {
      "id": "1230",
      "name": "Carmen Solís",
      "parts": [
        {
          "team": "Chassis",
          "minutes": 960,
          "amount": 174.96
        }
      ],
      "total": 174.96
    }
  ],
  "total": 832.08
}
