{
  "starts": "2027-01-04 06:00",
  "teams": [
    {"assessment": {"team": "A","work": [{"model": "Sedan","vehicles": 2160,"minutes_each": 6.000,"minutes": 12960.000}],"excused_stoppages": [],"excused_repairs": [],"own_stoppages": [{"from": "2027-01-05 06:00","to": "2027-01-05 10:00","caused_by": "A","stopped": ["A","B"],"note": ""}],"own_idle_stoppages": [{"stoppage": {"from": "2027-01-05 06:00","to": "2027-01-05 10:00","caused_by": "A","stopped": ["A","B"],"note": ""},"minutes": 1440}],"own_defects": [],"tally": {"earned_minutes": 12960.000,"attended_minutes": 14400,"available_minutes": 14400,"own_idle_minutes": 1440,"own_repair_minutes": 0,"running_minutes": 12960,"rework_minutes": 0,"defects": 0},"pay": {"efficiency": {"pace": 90.00,"rework": 0.00,"net": 90.00},"pesos_per_hour": 10.00,"before_quality": 2400.00,"multiplier": 1.100,"bonus": 2640.00}},"shares": [{"worker": "A1","minutes": 2400,"amount": 440.00},{"worker": "A2","minutes": 2400,"amount": 440.00},{"worker": "A3","minutes": 2400,"amount": 440.00},{"worker": "A4","minutes": 2400,"amount": 440.00},{"worker": "A5","minutes": 2400,"amount": 440.00},{"worker": "A6","minutes": 2400,"amount": 440.00}]},
    {"assessment": {"team": "B","work": [{"model": "Sedan","vehicles": 2160,"minutes_each": 6.000,"minutes": 12960.000}],"excused_stoppages": [{"stoppage": {"from": "2027-01-05 06:00","to": "2027-01-05 10:00","caused_by": "A","stopped": ["A","B"],"note": ""},"minutes": 1440}],"excused_repairs": [],"own_stoppages": [],"own_idle_stoppages": [],"own_defects": [],"tally": {"earned_minutes": 12960.000,"attended_minutes": 14400,"available_minutes": 12960,"own_idle_minutes": 0,"own_repair_minutes": 0,"running_minutes": 12960,"rework_minutes": 0,"defects": 0},"pay": {"efficiency": {"pace": 100.00,"rework": 0.00,"net": 100.00},"pesos_per_hour": 20.00,"before_quality": 4800.00,"multiplier": 1.100,"bonus": 5280.00}},"shares": [{"worker": "B1","minutes": 2400,"amount": 880.00},{"worker": "B2","minutes": 2400,"amount": 880.00},{"worker": "B3","minutes": 2400,"amount": 880.00},{"worker": "B4","minutes": 2400,"amount": 880.00},{"worker": "B5","minutes": 2400,"amount": 880.00},{"worker": "B6","minutes": 2400,"amount": 880.00}]}
  ],
  "workers": [
    {"id": "A1","name": "Worker A1","parts": [{"team": "A","minutes": 2400,"amount": 440.00}],"total": 440.00},
    {"id": "A2","name": "Worker A2","parts": [{"team": "A","minutes": 2400,"amount": 440.00}],"total": 440.00},
    {"id": "A3","name": "Worker A3","parts": [{"team": "A","minutes": 2400,"amount": 440.00}],"total": 440.00},
    {"id": "A4","name": "Worker A4","parts": [{"team": "A","minutes": 2400,"amount": 440.00}],"total": 440.00},
    {"id": "A5","name": "Worker A5","parts": [{"team": "A","minutes": 2400,"amount": 440.00}],"total": 440.00},
    {"id": "A6","name": "Worker A6","parts": [{"team": "A","minutes": 2400,"amount": 440.00}],"total": 440.00},
    {"id": "B1","name": "Worker B1","parts": [{"team": "B","minutes": 2400,"amount": 880.00}],"total": 880.00},
    {"id": "B2","name": "Worker B2","parts": [{"team": "B","minutes": 2400,"amount": 880.00}],"total": 880.00},
    {"id": "B3","name": "Worker B3","parts": [{"team": "B","minutes": 2400,"amount": 880.00}],"total": 880.00},
    {"id": "B4","name": "Worker B4","parts": [{"team": "B","minutes": 2400,"amount": 880.00}],"total": 880.00},
    {"id": "B5","name": "Worker B5","parts": [{"team": "B","minutes": 2400,"amount": 880.00}],"total": 880.00},
    {"id": "B6","name": "Worker B6","parts": [{"team": "B","minutes": 2400,"amount": 880.00}],"total": 880.00}
  ],
  "total": 7920.00
}
