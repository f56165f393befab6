#!/bin/sh
# Releases programs that use the library as README.md says, and runs them. It runs in an empty folder.
set -eu

# A caller's machine has none of this project's proofs.
export STET_CACHE="$PWD/cache"

library=$(cd "$(dirname "$0")/.." && pwd)
stet new payroll tool empty > /dev/null
cd payroll
stet add "$library" plant/team_bonus
cp "$library/examples/plant.json" "$library/examples/week.json" src

# Releases the program on standard input, and saves what it prints in the file printed.
release_and_run() {
  cat > src/main.stet
  stet release > log 2>&1 || { cat log; exit 1; }
  if grep '^Proved' log; then
    echo 'a caller with no claims had to prove ours: does a `pub fn` have a `proved require`?'
    exit 1
  fi

  out/main > printed
}

# README.md's own program.
sed -n '/^```stet$/,/^```$/p' "$library/README.md" | grep -v '^```' | release_and_run
printf '%s\n' 'Ana Ríos: 338.80' 'Beto Núñez: 318.45' 'Carmen Solís: 175.96' | diff - printed

# One that explains a week with shifts, and catches a refusal.
cp "$library/examples/two_shifts/plant.json" src/shifts_plant.json
cp "$library/examples/two_shifts/week.json" src/shifts_week.json
sed 's/"Power"/"Powr"/' src/week.json > src/misspelled.json
release_and_run <<'END'
import json
import plant/team_bonus { Plant, Problem, Statement, Week }

const shifts_plant: Str = embed "shifts_plant.json"
const shifts_week: Str = embed "shifts_week.json"
const plant: Str = embed "plant.json"
const misspelled_week: Str = embed "misspelled.json"

fn pay(plant_json: Str, week_json: Str) -> Statement {
  team_bonus.calculate(json.decode_strict<Plant>(plant_json), json.decode_strict<Week>(week_json))
}

fn main() {
  for line in team_bonus.explain(pay(shifts_plant, shifts_week)).lines() { Console.print(line) }
  _ = pay(plant, misspelled_week) catch Problem(problem) { Console.print("{problem}") }
}
END
{
  cat "$library/examples/two_shifts/statement.txt"
  echo 'stoppages[2]: "Powr" is neither a team nor an outside cause'
} | diff - printed
grep -qxF 'Total              1,555.41' printed

# One that only opens and explains the first version's saved statement.
cp "$library/test/saved/first_version.json" src
release_and_run <<'END'
import json
import plant/team_bonus { Statement }

const saved: Str = embed "first_version.json"

fn main() {
  statement = json.decode_strict<Statement>(saved)
  for line in team_bonus.explain(statement).lines() { Console.print(line) }
}
END
diff "$library/test/saved/first_version.txt" printed
grep -qxF 'Total              832.08' printed
