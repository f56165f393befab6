{
  "starts": "2027-01-04 00:00",
  "vehicles": {"Sedan": 130, "SUV": 75},
  "workers": {"1041": "Ana Ríos", "1187": "Beto Núñez", "1230": "Carmen Solís"},
  "attendance": [
    {"worker": "1041", "team": "Trim", "from": "2027-01-04 06:00", "to": "2027-01-04 14:00"},
    {"worker": "1041", "team": "Trim", "from": "2027-01-05 06:00", "to": "2027-01-05 14:00"},
    {"worker": "1187", "team": "Trim", "from": "2027-01-04 06:00", "to": "2027-01-04 14:00"},
    {"worker": "1187", "team": "Trim", "from": "2027-01-05 06:00", "to": "2027-01-05 12:00"},
    {"worker": "1187", "team": "Chassis", "from": "2027-01-05 12:00", "to": "2027-01-05 14:00"},
    {"worker": "1230", "team": "Chassis", "from": "2027-01-04 06:00", "to": "2027-01-04 14:00"},
    {"worker": "1230", "team": "Chassis", "from": "2027-01-05 06:00", "to": "2027-01-05 14:00"}
  ],
  "stoppages": [
    {"from": "2027-01-04 09:00", "to": "2027-01-04 09:45", "caused_by": "Supplier", "note": "No wire harnesses"},
    {"from": "2027-01-05 10:00", "to": "2027-01-05 10:20", "caused_by": "Chassis", "note": "Jammed axle lift"},
    {"from": "2027-01-05 07:00", "to": "2027-01-05 07:10", "caused_by": "Power", "stopped": ["Trim"]}
  ],
  "defects": [
    {"caused_by": "Chassis", "rework_minutes": 25, "repaired_by": "Trim", "note": "Loose brake line"},
    {"caused_by": "Chassis", "rework_minutes": 15, "note": "Missed torque"},
    {"caused_by": "Supplier", "rework_minutes": 30, "note": "Torn seat cover"}
  ]
}
