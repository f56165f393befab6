// Opens the statements that earlier versions saved, and refuses damaged ones.
import json
import ./bonus { Statement, calculate }
import ./pay { Tally }
import ./random_statements { TeamCount, draw_statement }
import ./records { Stoppage }
import ./report { explain }
import ./samples {
  example_before_shifts_json, example_statement_text, four_hours_by_a, one_shift_plant,
  one_shift_week, pay_example,
}

// Earlier versions saved and printed these, so don't make them again with this one.
const first_version_json: Str = embed "../test/saved/first_version.json"
const first_version_text: Str = embed "../test/saved/first_version.txt"
const named_teams_json: Str = embed "../test/saved/named_teams.json"
const named_teams_text: Str = embed "../test/saved/named_teams.txt"
const repairs_while_idle_json: Str = embed "../test/saved/repairs_while_idle.json"
const repairs_while_idle_text: Str = embed "../test/saved/repairs_while_idle.txt"

fn reprint(saved: Str) -> Text { explain(json.decode_strict<Statement>(saved)) }

test "a statement from the first version prints as it did, and can be saved again" {
  statement = json.decode_strict<Statement>(first_version_json)
  expect explain(statement) == first_version_text and statement.total == 832.08
  expect json.decode<Statement>(first_version_json) == statement
  expect json.decode_strict<Statement>(json.encode(statement)) == statement
}

test "a statement that was saved without own repair minutes can still be read" {
  saved = json.encode(pay_example())
  older = saved.replace(`"own_repair_minutes":0,`, "")
  expect older != saved and json.decode_strict<Statement>(older) == pay_example()
}

test "a statement from before shifts prints as it did" {
  expect reprint(example_before_shifts_json) == example_statement_text
}

// Pays the week that named_teams.json was saved for. Its workers have ids such as "A6".
fn named_teams_statement() -> Statement {
  var week =
    one_shift_week(2160, [Stoppage { ..four_hours_by_a(), stopped: Frozen.of(["A", "B"]) }])
  for edit entry in week.attendance { entry.worker = entry.worker.replace("-", "") }
  week.workers = Map.of(week.attendance, entry => (entry.worker, "Worker {entry.worker}"))
  calculate(one_shift_plant(), week)
}

test "a statement that was saved with `stopped` under every team is still the same statement" {
  expect named_teams_json.count(`"stopped"`) == 3
  statement = json.decode_strict<Statement>(named_teams_json)
  expect statement == named_teams_statement()
  expect explain(statement) == named_teams_text
}

test "a statement that was saved for a week that's now refused still opens and prints" {
  expect explain(json.decode_strict<Statement>(repairs_while_idle_json)) == repairs_while_idle_text
}

test "a later statement is refused if it has lost a figure, or its minutes don't add up" {
  (from, to) = each(
    (`"own_idle_minutes": 0,`, ""),
    (`"own_idle_minutes": 20,`, ""),
    (`"running_minutes": 1625,`, ""),
    (`"running_minutes": 1015,`, `"running_minutes": 1035,`),
    (`"attended_minutes": 1080,`, `"attended_minutes": 1034,`),
  )

  expect reprint(example_before_shifts_json.replace(from, to)) fails json.Error { .. }
}

test "a saved statement that has lost a worker is refused, and doesn't crash the report" {
  saved = json.encode(pay_example())
  damaged = saved.replace(`"id":"1187"`, `"id":"1178"`)
  expect reprint(saved) == example_statement_text
  expect reprint(damaged) fails json.Error { .. }
}

// The rest opens random statements, written with just the fields that each earlier version had.

// Each is named for what it added to the JSON.
type Version = first | own_idle | own_repairs | shifts | grace | overtime

fn Version.lacks(self, later: Version) -> Bool { Int(self) < Int(later) }

// Returns the statement without what this version knew nothing of.
fn Version.restrict(self, take statement: Statement) -> Statement {
  var teams = statement.teams, shifts = statement.shifts
  if @lacks(:shifts) { shifts = [] }
  for edit shift in shifts {
    if @lacks(:overtime) { shift.reports.retain(report => not report.overtime) }
  }

  for edit bonus in teams {
    if @lacks(:grace) { bonus.shares.retain(share => share.grace_minutes is none) }
    edit team = bonus.assessment
    if @lacks(:shifts) { team.shift = none }
    if @lacks(:own_idle) { team.own_idle_stoppages = [] }
    own_idle_minutes = if @lacks(:own_idle) { 0 } else { team.tally.own_idle_minutes }
    own_repair_minutes = if @lacks(:own_repairs) { 0 } else { team.tally.own_repair_minutes }
    running_minutes = team.tally.available_minutes - own_idle_minutes - own_repair_minutes
    team.tally = Tally { ..team.tally, own_idle_minutes, own_repair_minutes, running_minutes }
  }

  Statement { ..statement, teams, shifts }
}

// The later fields that aren't named here are only written if they have a value.
fn Version.save(self, statement: Statement) -> Text {
  var saved = json.encode(statement)
  if @lacks(:shifts) { saved = saved.replace(`"shifts":[],`, "") }
  if @lacks(:own_repairs) { saved = saved.replace(`"own_repair_minutes":0,`, "") }
  if @lacks(:own_idle) {
    saved = saved.replace(`"own_idle_minutes":0,`, "").replace(`"own_idle_stoppages":[],`, "")
    for team in statement.teams {
      saved = saved.replace("\"running_minutes\":{team.assessment.tally.running_minutes},", "")
    }
  }

  saved
}

test "a statement that any version saved opens as the same statement" (
  version: Version,
  team_count: TeamCount,
) {
  statement = version.restrict(draw_statement(team_count))
  expect json.decode_strict<Statement>(version.save(statement)) == statement
}
