#!/bin/sh
# Releases a program that has claims of its own, and uses all that the library does. Such a release
# proves some of the library again, without proofs/found/. It runs in an empty folder.
set -eu

# A caller's machine has none of this project's proofs.
export STET_CACHE="$PWD/cache"

library=$(cd "$(dirname "$0")/.." && pwd)
stet new payroll tool empty > /dev/null
cd payroll
stet add "$library" plant/team_bonus
cp "$library/examples/plant.json" "$library/examples/week.json" src

cat > src/main.stet <<'END'
import json
import plant/team_bonus { Pesos, Plant, Statement, Week }

const plant_json: Str = embed "plant.json"
const week_json: Str = embed "week.json"

data OverBudget {}

fn pay_within(budget: Pesos, plant: Plant, week: Week) -> Statement {
  claim if succeeds { result.total <= budget }

  statement = team_bonus.calculate(plant, week)
  if statement.total > budget { fail OverBudget {} }
  statement
}

fn main() {
  plant = json.decode_strict<Plant>(plant_json)
  week = json.decode_strict<Week>(week_json)
  saved = json.encode(pay_within(1000, plant, week))
  statement = json.decode_strict<Statement>(saved)
  for line in team_bonus.explain(statement).lines() { Console.print(line) }
}
END

stet release
out/main > printed
diff "$library/examples/statement.txt" printed
