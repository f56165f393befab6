#!/bin/sh
# Runs a week that's larger than a real plant's: 500 teams, 10,000 workers who each move between two
# teams every day, and 2,000 stoppages and 5,000 defects from outside.
set -eu

awk 'BEGIN {
  print "{\"scheme\": {\"quality\": [{\"from_defects\": 0, \"multiplier\": 1}], \"curve\": ["
  print "{\"efficiency\": 50, \"pesos_per_hour\": 0}, {\"efficiency\": 150, \"pesos_per_hour\": 40}]},"
  print "\"outside_causes\": [\"Supplier\"], \"teams\": ["
  for (t = 0; t < 500; t++) {
    printf "%s{\"name\": \"Team %d\", \"stations\": [", t ? "," : "", t
    printf "{\"name\": \"Station %d\", \"standard_minutes\": {\"Sedan\": 20}}]}\n", t
  }
  print "]}"
}' > plant.json

awk 'function span(day, from, to) {
  return sprintf("\"from\": \"2027-01-%02d %02d:%02d\", \"to\": \"2027-01-%02d %02d:%02d\"",
    4 + day, from / 60, from % 60, 4 + day, to / 60, to % 60)
}
BEGIN {
  print "{\"starts\": \"2027-01-04 00:00\", \"vehicles\": {\"Sedan\": 2200}, \"workers\": {"
  for (w = 0; w < 10000; w++) printf "%s\"%d\": \"Worker %d\"\n", w ? "," : "", w, w
  print "}, \"attendance\": ["
  for (n = 0; n < 100000; n++) {
    w = n % 10000; half = int(n / 10000) % 2; from = 360 + 240 * half
    printf "%s{\"worker\": \"%d\", \"team\": \"Team %d\", %s}\n", n ? "," : "",
      w, (w + half) % 500, span(int(n / 20000), from, from + 240)
  }
  print "], \"stoppages\": ["
  for (n = 0; n < 2000; n++) {
    from = 400 + int(n / 5) % 40
    printf "%s{\"caused_by\": \"Supplier\", %s}\n", n ? "," : "", span(n % 5, from, from + 1)
  }
  print "], \"defects\": ["
  for (n = 0; n < 5000; n++) printf "%s{\"caused_by\": \"Supplier\", \"rework_minutes\": 9}\n", n ? "," : ""
  print "]}"
}' > week.json

# The line ran for 2,200 of its 2,400 minutes, so each team is at 100%, which pays 20 pesos an hour.
"$PROGRAM" plant.json week.json > statement.txt
test "$(grep -c ' 800.00  400.00 from Team [0-9]* + 400.00 from Team' statement.txt)" = 10000
tail -n 1 statement.txt | grep -q '^Total  *8,000,000.00$'

"$PROGRAM" plant.json week.json --json > statement.json
tail -n 2 statement.json | grep -qF '"total": 8000000.00'

# Each stoppage names all the teams but one, and the JSON is no larger for it.
awk 'BEGIN { for (t = 1; t < 500; t++) names = names (t > 1 ? "," : "") "\"Team " t "\"" }
{ sub(/"Supplier", "from"/, "\"Supplier\", \"stopped\": [" names "], \"from\""); print }
' week.json > named.json

"$PROGRAM" plant.json named.json --json > named_statement.json
test "$(grep -c '"stopped"' named.json)" = 2000
test "$(wc -c < named_statement.json)" -le "$(wc -c < statement.json)"

# Each team also stops itself for 120 minutes, which leaves it at 95%, for 18 pesos an hour.
awk '{ sub(/"Sedan": 2200/, "\"Sedan\": 2080"); print }
/"stoppages"/ {
  for (t = 0; t < 500; t++) {
    printf "{\"caused_by\": \"Team %d\", \"stopped\": [\"Team %d\"], ", t, t
    print "\"from\": \"2027-01-04 09:00\", \"to\": \"2027-01-04 11:00\"},"
  }
}' week.json > idle.json

"$PROGRAM" plant.json idle.json > statement.txt
tail -n 1 statement.txt | grep -q '^Total  *7,200,000.00$'

# Each team also spends an hour repairing a defect of its own, which leaves it at 90%, for 16 pesos.
awk '{ sub(/"Sedan": 2080/, "\"Sedan\": 2020"); print }
/"defects"/ {
  for (t = 0; t < 500; t++) {
    printf "{\"caused_by\": \"Team %d\", \"repaired_by\": \"Team %d\", ", t, t
    print "\"rework_minutes\": 1200},"
  }
}' idle.json > repairs.json

"$PROGRAM" plant.json repairs.json > statement.txt
tail -n 1 statement.txt | grep -q '^Total  *6,400,000.00$'

# The teams are on two shifts that share 250 stations, and each shift reports every minute of the
# week by itself. Each built 2,200 vehicles, so the pay is that of the first week above.
awk '/"Team / {
  sub(/"stations"/, "\"shift\": \"Shift " t % 2 "\", \"stations\"")
  sub(/Station [0-9]+/, "Station " int(t / 2))
  t++
}
{ print }' plant.json > shift_plant.json

# Its argument is the first of the 2,200 minutes in which each shift builds a vehicle.
shifts_week() { awk -v first="$1" 'function time(minute) {
  return sprintf("\"2027-01-%02d %02d:%02d\"", 4 + minute / 1440, minute % 1440 / 60, minute % 60)
}
/"stoppages"/ {
  print "], \"shift_reports\": ["
  for (n = 20159; n >= 0; n--) {
    built = first <= n / 2 && n / 2 < first + 2200
    printf "{\"shift\": \"Shift %d\", \"from\": %s, \"to\": %s, \"vehicles\": {\"Sedan\": %d}}%s\n",
      n % 2, time(int(n / 2)), time(int(n / 2) + 1), built, n ? "," : ""
  }
}
{ sub(/"Sedan": 2200/, "\"Sedan\": 4400"); print }' week.json; }

# From the week's start, some of those minutes are stoppages of the whole line.
shifts_week 0 > stopped.json
code=0
"$PROGRAM" shift_plant.json stopped.json 2> refusal.txt || code=$?
test "$code" = 1
grep -qF 'shift_reports[16400] has vehicles, but lies wholly within stoppages[196],' refusal.txt

shifts_week 7200 > shifts.json
"$PROGRAM" shift_plant.json shifts.json > statement.txt
test "$(grep -c '^Shift [01]  *4,000,000.00  Team' statement.txt)" = 2
test "$(grep -c '^  Report ' statement.txt)" = 20160
tail -n 1 statement.txt | grep -q '^Total  *8,000,000.00$'

# Each shift starts twice a day, and all 100,000 entries are 60 minutes late. With that much grace,
# the statement is that of a punctual week, apart from the credits.
sed 's/"outside_causes"/"grace_minutes": 60, &/' shift_plant.json > grace_plant.json
awk '/"shift": .*"from": "[0-9-]* (05|09):59"/ { lost += /"Sedan": 1/; next }
/"worker"/ { sub(/10:00"}/, "09:59\"}") }
{ lines[count++] = $0 }
END {
  sub(/"Sedan": 4400/, "\"Sedan\": " (4400 - lost), lines[0])
  for (n = 0; n < count; n++) print lines[n]
}' shifts.json > punctual.json

sed '/"worker"/ { s/06:00"/07:00"/; s/10:00"/11:00"/; }' punctual.json > late.json
"$PROGRAM" shift_plant.json punctual.json > punctual.txt
"$PROGRAM" grace_plant.json late.json > statement.txt
test "$(grep -c ', 300 by grace$' statement.txt)" = 20000
sed 's/, 300 by grace$//' statement.txt | cmp - punctual.txt
