{
  "starts": "2027-01-04 00:00",
  "vehicles": {"Sedan": 310, "SUV": 165},
  "shift_reports": [
    {"shift": "Day", "from": "2027-01-04 06:00", "to": "2027-01-04 14:00", "vehicles": {"Sedan": 95, "SUV": 30}},
    {"shift": "Evening", "from": "2027-01-04 14:00", "to": "2027-01-04 22:00", "vehicles": {"Sedan": 55, "SUV": 50}},
    {"shift": "Day", "from": "2027-01-05 06:00", "to": "2027-01-05 14:00", "vehicles": {"Sedan": 100, "SUV": 25}},
    {"shift": "Evening", "from": "2027-01-05 14:00", "to": "2027-01-05 22:00", "vehicles": {"Sedan": 60, "SUV": 60}}
  ],
  "workers": {"1041": "Ana Ríos", "1187": "Beto Núñez", "1230": "Carmen Solís", "1305": "Diego Lara", "1422": "Elena Mora"},
  "attendance": [
    {"worker": "1041", "team": "Trim 1", "from": "2027-01-04 06:00", "to": "2027-01-04 14:00"},
    {"worker": "1041", "team": "Trim 1", "from": "2027-01-05 06:00", "to": "2027-01-05 14:00"},
    {"worker": "1187", "team": "Trim 1", "from": "2027-01-04 06:00", "to": "2027-01-04 14:00"},
    {"worker": "1187", "team": "Trim 1", "from": "2027-01-05 06:00", "to": "2027-01-05 14:00"},
    {"worker": "1187", "team": "Trim 2", "from": "2027-01-05 14:00", "to": "2027-01-05 16:00"},
    {"worker": "1230", "team": "Trim 2", "from": "2027-01-04 14:00", "to": "2027-01-04 22:00"},
    {"worker": "1230", "team": "Trim 2", "from": "2027-01-05 14:00", "to": "2027-01-05 22:00"},
    {"worker": "1305", "team": "Trim 2", "from": "2027-01-04 14:00", "to": "2027-01-04 22:00"},
    {"worker": "1305", "team": "Trim 2", "from": "2027-01-05 16:00", "to": "2027-01-05 22:00"},
    {"worker": "1422", "team": "Audit", "from": "2027-01-04 10:00", "to": "2027-01-04 18:00"},
    {"worker": "1422", "team": "Audit", "from": "2027-01-05 10:00", "to": "2027-01-05 18:00"}
  ],
  "stoppages": [
    {"from": "2027-01-04 16:00", "to": "2027-01-04 17:00", "caused_by": "Trim 2", "note": "Jammed door hoist"}
  ],
  "defects": [
    {"caused_by": "Trim 1", "rework_minutes": 20, "repaired_by": "Trim 2", "note": "Loose seat bolt"}
  ]
}
