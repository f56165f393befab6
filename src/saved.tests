// Opens random statements, written with just the fields that each earlier version had.
import json
import ./bonus { Statement }
import ./pay { Tally }
import ./printout { TeamCount, draw_statement }

// Each is named for what it added to the JSON.
type Version = first | own_idle | own_repairs | shifts | grace | overtime

fn Version.lacks(self, later: Version) -> Bool { Int(self) < Int(later) }

// Returns the statement without what this version knew nothing of.
fn Version.restrict(self, take statement: Statement) -> Statement {
  var teams = statement.teams, shifts = statement.shifts
  if @lacks(:shifts) { shifts = [] }
  for edit shift in shifts {
    if @lacks(:overtime) { shift.reports.retain(report => not report.overtime) }
  }

  for edit bonus in teams {
    if @lacks(:grace) { bonus.shares.retain(share => share.grace_minutes is none) }
    edit team = bonus.assessment
    if @lacks(:shifts) { team.shift = none }
    if @lacks(:own_idle) { team.own_idle_stoppages = [] }
    own_idle_minutes = if @lacks(:own_idle) { 0 } else { team.tally.own_idle_minutes }
    own_repair_minutes = if @lacks(:own_repairs) { 0 } else { team.tally.own_repair_minutes }
    running_minutes = team.tally.available_minutes - own_idle_minutes - own_repair_minutes
    team.tally = Tally { ..team.tally, own_idle_minutes, own_repair_minutes, running_minutes }
  }

  Statement { ..statement, teams, shifts }
}

// The later fields that aren't named here are only written if they have a value.
fn Version.save(self, statement: Statement) -> Text {
  var saved = json.encode(statement)
  if @lacks(:shifts) { saved = saved.replace(`"shifts":[],`, "") }
  if @lacks(:own_repairs) { saved = saved.replace(`"own_repair_minutes":0,`, "") }
  if @lacks(:own_idle) {
    saved = saved.replace(`"own_idle_minutes":0,`, "").replace(`"own_idle_stoppages":[],`, "")
    for team in statement.teams {
      saved = saved.replace("\"running_minutes\":{team.assessment.tally.running_minutes},", "")
    }
  }

  saved
}

test "a statement that any version saved opens as the same statement" (
  version: Version,
  team_count: TeamCount,
) {
  statement = version.restrict(draw_statement(team_count))
  expect json.decode_strict<Statement>(version.save(statement)) == statement
}
