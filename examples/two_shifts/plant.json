{
  "scheme": {
    "curve": [
      {"efficiency": 85, "pesos_per_hour": 5},
      {"efficiency": 100, "pesos_per_hour": 20},
      {"efficiency": 115, "pesos_per_hour": 30}
    ],
    "quality": [
      {"from_defects": 0, "multiplier": 1.1},
      {"from_defects": 1, "multiplier": 1},
      {"from_defects": 2, "multiplier": 0.9},
      {"from_defects": 6, "multiplier": 0.5}
    ]
  },
  "teams": [
    {"name": "Trim 1", "shift": "Day", "stations": [
      {"name": "Doors", "standard_minutes": {"Sedan": 3.8, "SUV": 4.6}},
      {"name": "Seats", "standard_minutes": {"Sedan": 3.5, "SUV": 4.25}}
    ]},
    {"name": "Trim 2", "shift": "Evening", "stations": [
      {"name": "Doors", "standard_minutes": {"Sedan": 3.8, "SUV": 4.6}},
      {"name": "Seats", "standard_minutes": {"Sedan": 3.5, "SUV": 4.25}}
    ]},
    {"name": "Audit", "stations": [
      {"name": "Inspection", "standard_minutes": {"Sedan": 1.9, "SUV": 2.2}}
    ]}
  ],
  "outside_causes": ["Supplier", "Power"]
}
