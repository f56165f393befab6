// Writes a statement as plain text, with each step that a supervisor has to explain.
import printf { replace_control_chars }
import unicode
import ./bonus { ShiftBonus, Statement, TeamBonus, WorkerPay }
import ./pay { StandardMinutes, Tally }
import ./records { Defect, ShiftReport }
import ./scheme { Pesos }
import ./stoppages { StoppageSummary, summary_of }
import ./teams { Assessment }

// A label, its figure, and where the figure comes from.
type Row = List<Text>

pub fn explain(statement: Statement) -> Text {
  claim never panics

  names = Map.of(statement.workers, worker => (worker.id, worker.name))
  var text = "Production bonus for the week from {statement.starts}\n"
  text += "Amounts are in pesos. Minutes are added up over a team's workers.\n"
  for team in statement.teams {
    prove every share in team.shares { names.has(share.worker) }
    rows = minute_rows(team.assessment) + bonus_rows(team.assessment) + share_rows(team, names)
    text += section(team_title(team.assessment), rows)
  }

  if not statement.shifts.is_empty() {
    text += section("Shifts", statement.shifts.flat_map(shift_rows))
  }

  text + section("Workers", statement.workers.map(worker_row) + [["Total", pesos(statement.total)]])
}

fn section(title: Str, rows: [Row]) -> Text {
  "\n{replace_control_chars(title)}\n" + unicode.format_table(rows, [:left, :right])
}

fn team_title(team: Assessment) -> Text {
  if team.shift is some(shift) { "Team {team.team}, shift {shift}" } else { "Team {team.team}" }
}

fn minute_rows(team: Assessment) -> List<Row> {
  var rows: List<Row> = [["Minutes earned", minutes(team.tally.earned_minutes)]]
  for work in team.work {
    basis = "{work.vehicles.with_commas()} built x {minutes(work.minutes_each)} standard minutes"
    rows.push(["  {work.model}", minutes(work.minutes), basis])
  }

  rows.push(["Minutes available", team.tally.available_minutes.with_commas()])
  rows.push(["  Attended", team.tally.attended_minutes.with_commas()])
  for excused in team.excused_stoppages {
    rows.push([
      "  Excused stoppage",
      (-excused.minutes).with_commas(),
      stoppage_text(excused.stoppage),
    ])
  }

  for defect in team.excused_repairs {
    rows.push(["  Excused repair", (-defect.rework_minutes).with_commas(), defect_text(defect)])
  }

  for stoppage in team.own_stoppages {
    rows.push(["  Not excused", "", stoppage_text(summary_of(stoppage))])
  }

  if team.tally.own_idle_minutes > 0 { rows += idle_rows(team) }
  if team.tally.own_repair_minutes > 0 {
    rows.push([
      "Own repair minutes",
      team.tally.own_repair_minutes.with_commas(),
      "the defects below that were repaired by {team.team}",
    ])
  }

  if own_deductions(team.tally) is some(deductions) {
    basis = "{team.tally.available_minutes.with_commas()} available - {deductions}"
    rows.push(["Minutes running", team.tally.running_minutes.with_commas(), basis])
  }

  rows.push(["Minutes of rework", team.tally.rework_minutes.with_commas()])
  for defect in team.own_defects {
    rows.push(["  Defect", defect.rework_minutes.with_commas(), defect_text(defect)])
  }

  rows
}

fn idle_rows(team: Assessment) -> List<Row> {
  var rows: List<Row> = [["Own idle minutes", team.tally.own_idle_minutes.with_commas()]]
  for own in team.own_idle_stoppages {
    rows.push(["  Own stoppage", own.minutes.with_commas(), stoppage_text(own.stoppage)])
  }

  rows
}

// Returns text such as "20 own idle - 15 own repairs", or none if the team has neither.
fn own_deductions(tally: Tally) -> Text? {
  var terms = List<Text>()
  if tally.own_idle_minutes > 0 {
    terms.push("{tally.own_idle_minutes.with_commas()} own idle")
  }

  if tally.own_repair_minutes > 0 {
    terms.push("{tally.own_repair_minutes.with_commas()} own repairs")
  }

  if terms.is_empty() { none } else { terms.join(" - ") }
}

fn bonus_rows(team: Assessment) -> List<Row> {
  if team.tally.attended_minutes == 0 {
    return [["Team bonus", pesos(team.pay.bonus), "nobody attended"]]
  }

  rate = pesos(team.pay.pesos_per_hour)
  rate_rows: List<Row> = match team.pay.efficiency {
    none => [["Pesos per hour", rate, "the top of the curve, as every minute was excused"]]
    some(efficiency) => [
      ["Efficiency", "{efficiency.net}%"],
      ["  Pace", "{efficiency.pace}%", pace_basis(team.tally)],
      ["  Less rework", "{efficiency.rework}%", "rework / attended"],
      ["Pesos per hour", rate, "the curve at {efficiency.net}%"],
    ]
  }

  before_quality = pesos(team.pay.before_quality)
  attended = team.tally.attended_minutes.with_commas()
  multiplier = team.pay.multiplier.text().without_trailing_zeros()
  rate_rows + [
    ["Before quality", before_quality, "{rate} x {attended} minutes attended / 60"],
    ["Quality multiplier", multiplier, team.tally.defects.with_noun("defect", "defects")],
    ["Team bonus", pesos(team.pay.bonus), "{before_quality} x {multiplier}"],
  ]
}

fn pace_basis(tally: Tally) -> Text {
  deductions = own_deductions(tally) else return "earned / available"
  if tally.running_minutes <= 0 { return "no minutes running, and none earned" }

  attended = tally.attended_minutes.with_commas()
  "({minutes(tally.earned_minutes)} earned / {tally.running_minutes.with_commas()} running)"
    + " x ({attended} attended - {deductions}) / {attended}"
}

fn share_rows(team: TeamBonus, names: Map<Text, Text>) -> List<Row> {
  attended = team.assessment.tally.attended_minutes.with_commas()
  team.shares.map(share => {
    name = names.get(share.worker) else panic("a statement lists each worker who has a share")
    grace = if share.grace_minutes is some(credit) {
      ", {credit.with_commas()} by grace"
    } else {
      ""
    }

    [
      "  {share.worker} {name}",
      pesos(share.amount),
      "{share.minutes.with_commas()} of {attended} minutes{grace}",
    ]
  })
}

fn shift_rows(shift: ShiftBonus) -> List<Row> {
  var rows: List<Row> = [[shift.name else "No shift", pesos(shift.bonus), shift.teams.join(", ")]]
  for report in shift.reports { rows.push(["  Report", "", report_text(report)]) }
  rows
}

fn report_text(report: ShiftReport) -> Text {
  length = (report.to.minute - report.from.minute).with_commas()
  counts = report.vehicles.map((model, count) => "{count.with_commas()} {model}")
  built = if counts.is_empty() { "no vehicles" } else { counts.join(", ") }
  overtime = if report.overtime { ", overtime" } else { "" }
  "{report.from} for {length} min{overtime}: {built}"
}

fn worker_row(worker: WorkerPay) -> Row {
  parts = worker.parts.map(part => "{pesos(part.amount)} from {part.team}")
  sources = if parts.is_empty() { "didn't attend" } else { parts.join(" + ") }
  ["{worker.id} {worker.name}", pesos(worker.total), sources]
}

fn stoppage_text(stoppage: StoppageSummary) -> Text {
  length = (stoppage.to.minute - stoppage.from.minute).with_commas()
  with_note("{stoppage.from} for {length} min, caused by {stoppage.caused_by}", stoppage.note)
}

fn defect_text(defect: Defect) -> Text {
  repairer = if defect.repaired_by is some(team) { ", repaired by {team}" } else { "" }
  with_note("caused by {defect.caused_by}{repairer}", defect.note)
}

fn with_note(text: Str, note: Str) -> Text {
  if note.is_blank() { text } else { "{text}: {note}" }
}

fn pesos(amount: Pesos) -> Text { amount.text().with_commas() }
fn minutes(amount: StandardMinutes) -> Text { amount.text().without_trailing_zeros().with_commas() }
