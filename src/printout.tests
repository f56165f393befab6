// Reads back what's printed for random statements, and compares it with the Statement. The wording
// of single lines is tested in report.tests.
import ./bonus { Statement }
import ./clock { ClockTime }
import ./earnings { ModelWork }
import ./pay { Tally }
import ./random_statements { TeamCount, draw_statement }
import ./records { Defect, ShiftReport }
import ./samples { printed_sections }
import ./stoppages { StoppageMinutes }

fn workers_section(statement: Statement) -> Int {
  statement.teams.size + if statement.shifts.is_empty() { 1 } else { 2 }
}

fn labeled(lines: [Text], label: Str) -> List<Text> {
  lines.filter_map(line => line.strip_prefix(label).map(rest => Text(rest.trim())))
}

fn noted(text: Str, note: Str) -> Text {
  if note == "" { text } else { "{text}: {note}" }
}

fn stoppage_words(from: ClockTime, to: ClockTime, cause: Str, note: Str) -> Text {
  noted("{from} for {(to.minute - from.minute).with_commas()} min, caused by {cause}", note)
}

fn StoppageMinutes.words(self, sign: Int) -> Text {
  "{(sign * @minutes).with_commas()} "
    + stoppage_words(@stoppage.from, @stoppage.to, @stoppage.caused_by, @stoppage.note)
}

fn Defect.words(self, sign: Int) -> Text {
  repairer = @repaired_by.map(team => ", repaired by {team}") else ""
  noted("{(sign * @rework_minutes).with_commas()} caused by {@caused_by}{repairer}", @note)
}

fn first_words(lines: [Text], count: Size) -> List<Text> {
  lines.map(line => line.words().list().first_items(count).join(" "))
}

test "every record behind a team's figures is printed under that team, in order" (
  team_count: TeamCount,
) {
  statement = draw_statement(team_count)
  sections = printed_sections(statement)
  expect sections.size == workers_section(statement) + 1
  for at, bonus in statement.teams {
    (team, lines) = (bonus.assessment, sections[at + 1])
    expect lines[0] == "Team {team.team}" + (team.shift.map(name => ", shift {name}") else "")
    expect first_words(lines.filter(line => line.starts_with("Model")), 2)
      == team.work.map(work => work.model)
    expect labeled(lines, "Excused stoppage") == team.excused_stoppages.map(each => each.words(-1))
    expect labeled(lines, "Excused repair") == team.excused_repairs.map(each => each.words(-1))
    expect labeled(lines, "Not excused")
      == team.own_stoppages.map(own => stoppage_words(own.from, own.to, own.caused_by, own.note))
    expect labeled(lines, "Defect") == team.own_defects.map(each => each.words(1))

    // With no idle minutes there's no such figure to explain.
    idle = team.own_idle_stoppages.filter(_ => team.tally.own_idle_minutes > 0)
    expect labeled(lines, "Own stoppage") == idle.map(each => each.words(1))
  }
}

test "every worker is printed, with each of their shares" (team_count: TeamCount) {
  statement = draw_statement(team_count)
  sections = printed_sections(statement)
  name_of = Map.of(statement.workers, worker => (worker.id, worker.name))
  for at, team in statement.teams {
    expect first_words(sections[at + 1].filter(line => line.starts_with("#")), 2)
      == team.shares.map(share => "{share.worker} {name_of[share.worker]}")
  }

  lines = sections[workers_section(statement)].filter(line => line.starts_with("#"))
  expect first_words(lines, 2) == statement.workers.map(worker => "{worker.id} {worker.name}")
  for at, worker in statement.workers {
    expect first_words(lines[at].split_text(" from ").list()[1..].map(rest => Text(rest)), 1)
      == worker.parts.map(part => part.team)
  }
}

// It has as many decimals as any figure in a statement.
type Figure = Decimal(3)

fn whole(number: Int) -> Figure { Figure.units(number * 1000) }

fn widened<D: Decimal>(number: D) -> Figure {
  Figure.from_decimal(number, :down) else panic("it fits")
}

// Returns each line that has this label as its numbers, from left to right.
fn figures(lines: [Text], label: Str) -> List<List<Figure>> {
  labeled(lines, label).map(line => {
    line.words().filter_map(word => Figure.read(word.trim_chars(ascii_set("()%")).replace(",", "")))
  })
}

// The terms that are taken off for a team's own lost minutes. One that's 0 isn't shown.
fn own_losses(tally: Tally) -> List<Figure> {
  [tally.own_idle_minutes, tally.own_repair_minutes]
    .filter(lost => lost > 0)
    .map(lost => whole(lost))
}

fn work_terms(work: ModelWork) -> List<Figure> {
  [widened(work.minutes), whole(work.vehicles), widened(work.minutes_each)]
}

fn line_if(is_shown: Bool, take line: List<Figure>) -> List<List<Figure>> {
  if is_shown { [line] } else { [] }
}

test "each of a team's printed minutes is the statement's own" (team_count: TeamCount) {
  statement = draw_statement(team_count)
  sections = printed_sections(statement)
  expect sections[0][0] == "Production bonus for the week from {statement.starts}"
  for at, bonus in statement.teams {
    (tally, lines) = (bonus.assessment.tally, sections[at + 1])
    expect figures(lines, "Minutes earned") == [[widened(tally.earned_minutes)]]
    expect figures(lines, "Model") == bonus.assessment.work.map(work_terms)
    expect figures(lines, "Minutes available") == [[whole(tally.available_minutes)]]
    expect figures(lines, "Attended") == [[whole(tally.attended_minutes)]]
    expect figures(lines, "Own idle minutes")
      == line_if(tally.own_idle_minutes > 0, [whole(tally.own_idle_minutes)])
    expect figures(lines, "Own repair minutes")
      == line_if(tally.own_repair_minutes > 0, [whole(tally.own_repair_minutes)])
    expect figures(lines, "Minutes running") == line_if(
      not own_losses(tally).is_empty(),
      [whole(tally.running_minutes), whole(tally.available_minutes)] + own_losses(tally),
    )
    expect figures(lines, "Minutes of rework") == [[whole(tally.rework_minutes)]]
  }
}

// The figures that are given for a pace, where it isn't just earned / available.
fn pace_terms(tally: Tally) -> List<Figure> {
  if own_losses(tally).is_empty() or tally.running_minutes <= 0 { return [] }
  attended = whole(tally.attended_minutes)
  [widened(tally.earned_minutes), whole(tally.running_minutes), attended]
    + own_losses(tally)
    + [attended]
}

test "each printed step to a team's bonus is the statement's own" (team_count: TeamCount) {
  statement = draw_statement(team_count)
  sections = printed_sections(statement)
  for at, bonus in statement.teams {
    (tally, pay, lines) = (bonus.assessment.tally, bonus.assessment.pay, sections[at + 1])
    if tally.attended_minutes == 0 {
      expect figures(lines, "Team bonus") == [[widened(pay.bonus)]]
      continue
    }

    rate = widened(pay.pesos_per_hour)
    if pay.efficiency is some(efficiency) {
      expect figures(lines, "Efficiency") == [[widened(efficiency.net)]]
      expect figures(lines, "Pace") == [[widened(efficiency.pace)] + pace_terms(tally)]
      expect figures(lines, "Less rework") == [[widened(efficiency.rework)]]
      expect figures(lines, "Pesos per hour") == [[rate, widened(efficiency.net)]]
    } else {
      expect figures(lines, "Efficiency") == [] and figures(lines, "Pesos per hour") == [[rate]]
    }

    (before_quality, multiplier) = (widened(pay.before_quality), widened(pay.multiplier))
    expect figures(lines, "Before quality")
      == [[before_quality, rate, whole(tally.attended_minutes), 60]]
    expect figures(lines, "Quality multiplier") == [[multiplier, whole(tally.defects)]]
    expect figures(lines, "Team bonus") == [[widened(pay.bonus), before_quality, multiplier]]
  }
}

test "each printed share and total is the statement's own" (team_count: TeamCount) {
  statement = draw_statement(team_count)
  sections = printed_sections(statement)
  for at, team in statement.teams {
    attended = whole(team.assessment.tally.attended_minutes)
    for share in team.shares {
      var terms: List<Figure> = [widened(share.amount), whole(share.minutes), attended]
      if share.grace_minutes is some(credit) { terms.push(whole(credit)) }
      expect figures(sections[at + 1], "{share.worker} ") == [terms]
    }
  }

  lines = sections[workers_section(statement)]
  for worker in statement.workers {
    expect figures(lines, "{worker.id} ")
      == [[widened(worker.total)] + worker.parts.map(part => widened(part.amount))]
  }

  expect figures(lines, "Total") == [[widened(statement.total)]]
}

fn ShiftReport.words(self) -> Text {
  var words = "Report {@from} for {(@to.minute - @from.minute).with_commas()} min"
  words += if @overtime { ", overtime:" } else { ":" }
  for model, count in @vehicles { words += " {count.with_commas()} {model}," }
  if @vehicles.is_empty() { "{words} no vehicles" } else { words.trim_suffix(",") }
}

test "each shift is printed with its own bonus, teams and reports" (team_count: TeamCount) {
  statement = draw_statement(team_count)
  var expected: List<Text> = ["Shifts"]
  for shift in statement.shifts {
    name = shift.name else "No shift"
    expected.push("{name} {shift.bonus.text().with_commas()} {shift.teams.join(", ")}")
    expected += shift.reports.map(report => report.words())
  }

  sections = printed_sections(statement)
  if statement.shifts.is_empty() {
    expect not sections.any(lines => lines[0] == "Shifts")
  } else {
    expect sections[team_count + 1] == expected
  }
}
