{
  "starts": "2027-01-04 06:00",
  "teams": [
    {"assessment": {"team": "A","work": [],"excused_stoppages": [],"excused_repairs": [{"caused_by": "Supplier","rework_minutes": 14400,"repaired_by": "A","note": ""}],"own_stoppages": [{"from": "2027-01-04 06:00","to": "2027-01-08 14:00","caused_by": "A","note": ""}],"own_idle_stoppages": [{"stoppage": {"from": "2027-01-04 06:00","to": "2027-01-08 14:00","caused_by": "A","note": ""},"minutes": 14400}],"own_defects": [],"tally": {"earned_minutes": 0.000,"attended_minutes": 14400,"available_minutes": 0,"own_idle_minutes": 14400,"own_repair_minutes": 0,"running_minutes": -14400,"rework_minutes": 0,"defects": 0},"pay": {"pesos_per_hour": 30.00,"before_quality": 7200.00,"multiplier": 1.100,"bonus": 7920.00}},"shares": [{"worker": "A1","minutes": 2400,"amount": 1320.00},{"worker": "A2","minutes": 2400,"amount": 1320.00},{"worker": "A3","minutes": 2400,"amount": 1320.00},{"worker": "A4","minutes": 2400,"amount": 1320.00},{"worker": "A5","minutes": 2400,"amount": 1320.00},{"worker": "A6","minutes": 2400,"amount": 1320.00}]},
    {"assessment": {"team": "B","work": [],"excused_stoppages": [{"stoppage": {"from": "2027-01-04 06:00","to": "2027-01-08 14:00","caused_by": "A","note": ""},"minutes": 14400}],"excused_repairs": [],"own_stoppages": [],"own_idle_stoppages": [],"own_defects": [],"tally": {"earned_minutes": 0.000,"attended_minutes": 14400,"available_minutes": 0,"own_idle_minutes": 0,"own_repair_minutes": 0,"running_minutes": 0,"rework_minutes": 0,"defects": 0},"pay": {"pesos_per_hour": 30.00,"before_quality": 7200.00,"multiplier": 1.100,"bonus": 7920.00}},"shares": [{"worker": "B1","minutes": 2400,"amount": 1320.00},{"worker": "B2","minutes": 2400,"amount": 1320.00},{"worker": "B3","minutes": 2400,"amount": 1320.00},{"worker": "B4","minutes": 2400,"amount": 1320.00},{"worker": "B5","minutes": 2400,"amount": 1320.00},{"worker": "B6","minutes": 2400,"amount": 1320.00}]}
  ],
  "workers": [
    {"id": "A1","name": "Worker A1","parts": [{"team": "A","minutes": 2400,"amount": 1320.00}],"total": 1320.00},
    {"id": "A2","name": "Worker A2","parts": [{"team": "A","minutes": 2400,"amount": 1320.00}],"total": 1320.00},
    {"id": "A3","name": "Worker A3","parts": [{"team": "A","minutes": 2400,"amount": 1320.00}],"total": 1320.00},
    {"id": "A4","name": "Worker A4","parts": [{"team": "A","minutes": 2400,"amount": 1320.00}],"total": 1320.00},
    {"id": "A5","name": "Worker A5","parts": [{"team": "A","minutes": 2400,"amount": 1320.00}],"total": 1320.00},
    {"id": "A6","name": "Worker A6","parts": [{"team": "A","minutes": 2400,"amount": 1320.00}],"total": 1320.00},
    {"id": "B1","name": "Worker B1","parts": [{"team": "B","minutes": 2400,"amount": 1320.00}],"total": 1320.00},
    {"id": "B2","name": "Worker B2","parts": [{"team": "B","minutes": 2400,"amount": 1320.00}],"total": 1320.00},
    {"id": "B3","name": "Worker B3","parts": [{"team": "B","minutes": 2400,"amount": 1320.00}],"total": 1320.00},
    {"id": "B4","name": "Worker B4","parts": [{"team": "B","minutes": 2400,"amount": 1320.00}],"total": 1320.00},
    {"id": "B5","name": "Worker B5","parts": [{"team": "B","minutes": 2400,"amount": 1320.00}],"total": 1320.00},
    {"id": "B6","name": "Worker B6","parts": [{"team": "B","minutes": 2400,"amount": 1320.00}],"total": 1320.00}
  ],
  "total": 15840.00
}
