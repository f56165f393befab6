#!/bin/sh
# Adds the library to another project, and uses it from there. It runs in an empty folder.
set -eu

library=$(cd "$(dirname "$0")/.." && pwd)
stet new payroll tool empty > /dev/null
cd payroll
stet add "$library" plant/team_bonus
cp "$library/examples/plant.json" "$library/examples/week.json" .

# This is the program in README.md.
cat > src/main.stet <<'END'
import json
import plant/team_bonus { Plant, Week }

const plant_json: Str = embed "../plant.json"
const week_json: Str = embed "../week.json"

fn main() {
  plant = json.decode_strict<Plant>(plant_json)
  week = json.decode_strict<Week>(week_json)
  for worker in team_bonus.calculate(plant, week).workers {
    Console.print("{worker.name}: {worker.total}")
  }
}
END

stet run src/main.stet > out
printf '%s\n' 'Ana Ríos: 338.80' 'Beto Núñez: 318.45' 'Carmen Solís: 175.96' | diff - out
