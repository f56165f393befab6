// Reads the printed statement back, and compares it with the Statement. Each part of that is drawn
// by itself, so a figure or a record that's printed in another's place won't happen to match.
import sim
import ./bonus { ShiftBonus, Statement, TeamBonus, TeamPart, WorkerPay }
import ./clock { ClockTime }
import ./earnings { ModelWork }
import ./pay { Efficiency, Pay, StandardMinutes, Tally }
import ./records { Defect, ShiftReport, Stoppage }
import ./samples { line_stoppage, minute, printed_sections }
import ./scheme { Factor, Percent, Pesos }
import ./shares { Share }
import ./stoppages { StoppageMinutes, summary_of }
import ./teams { Assessment }

pub type TeamCount = Int where 0 <= it <= 4

const names: List<Text> = ["Ana", "Beto", "Carmen", "Diego"]

// It has up to eight digits, and is often 0.
fn draw_size() -> Size { Sim.below(10.pow(Sim.below(9))) }
fn draw_signed() -> Int { draw_size() - draw_size() }
fn draw_name() -> Text { names[Sim.below(names.size)] }

fn draw_note() -> Text {
  if Sim.below(2) == 0 { "" } else { "Ask {draw_name()}" }
}

// Most lists are short and a few are long. Some have the same entry twice.
fn draw_list<T: Owned + Copy>(draw: fn() -> T) -> List<T> {
  var list = List<T>()
  for _ in 0..Sim.below(if Sim.below(20) == 0 { 120 } else { 4 }) {
    entry = draw()
    if Sim.below(5) == 0 { list.push(entry) }
    list.push(entry)
  }

  list
}

fn draw_stoppage() -> Stoppage {
  from = Sim.below(5000)
  var stoppage = line_stoppage(draw_name(), from, from + 1 + Sim.below(5000))
  stoppage.note = draw_note()
  if Sim.below(2) == 0 { stoppage.stopped = Frozen.of([draw_name()]) }
  stoppage
}

fn draw_stoppage_minutes() -> StoppageMinutes {
  StoppageMinutes { stoppage: summary_of(draw_stoppage()), minutes: draw_size() }
}

fn draw_defect() -> Defect {
  var defect = Defect { caused_by: draw_name(), rework_minutes: draw_size(), note: draw_note() }
  if Sim.below(2) == 0 { defect.repaired_by = draw_name() }
  defect
}

fn draw_work() -> ModelWork {
  ModelWork {
    model: "Model {draw_name()}",
    vehicles: draw_size(),
    minutes_each: StandardMinutes.units(draw_size()),
    minutes: StandardMinutes.units(draw_size()),
  }
}

fn draw_tally() -> Tally {
  attended = draw_size()
  available = Sim.below(attended + 1)
  own_idle = if Sim.below(3) == 0 { 0 } else { Sim.below(attended + 1) }
  own_repairs = if Sim.below(3) == 0 { 0 } else { draw_size() }
  Tally {
    earned_minutes: StandardMinutes.units(draw_size()),
    attended_minutes: attended,
    available_minutes: available,
    own_idle_minutes: own_idle,
    own_repair_minutes: own_repairs,
    running_minutes: available - own_idle - own_repairs,
    rework_minutes: draw_size(),
    defects: draw_size(),
  }
}

fn draw_pay() -> Pay {
  efficiency = Efficiency {
    pace: Percent.units(draw_size()),
    rework: Percent.units(draw_size()),
    net: Percent.units(draw_signed()),
  }

  Pay {
    efficiency: if Sim.below(5) == 0 { none } else { efficiency },
    pesos_per_hour: draw_pesos(),
    before_quality: draw_pesos(),
    multiplier: Factor.units(draw_size()),
    bonus: draw_pesos(),
  }
}

fn draw_pesos() -> Pesos { Pesos.units(draw_size()) }

fn draw_shift_name() -> Text? {
  if Sim.below(2) == 0 { none } else { "Crew {draw_name()}" }
}

fn draw_report() -> ShiftReport {
  from = Sim.below(5000)
  to = from + 1 + Sim.below(5000)
  var report = ShiftReport { shift: draw_name(), from: minute(from), to: minute(to) }
  report.overtime = Sim.below(2) == 0
  for name in draw_list(() => draw_name()) { report.vehicles["Model {name}"] = draw_size() }
  report
}

fn draw_shift() -> ShiftBonus {
  ShiftBonus {
    name: draw_shift_name(),
    teams: draw_list(() => draw_name()) + [draw_name()],
    bonus: draw_pesos(),
    reports: draw_list(() => draw_report()),
  }
}

fn draw_share(worker: Str) -> Share {
  var share = Share { worker, minutes: draw_size(), amount: draw_pesos() }
  if Sim.below(2) == 0 { share.grace_minutes = 1 + draw_size() }
  share
}

fn draw_team(name: Str, workers: [WorkerPay]) -> TeamBonus {
  TeamBonus {
    assessment: Assessment {
      team: name,
      shift: draw_shift_name(),
      work: draw_list(() => draw_work()),
      excused_stoppages: draw_list(() => draw_stoppage_minutes()),
      excused_repairs: draw_list(() => draw_defect()),
      own_stoppages: draw_list(() => draw_stoppage()),
      own_idle_stoppages: draw_list(() => draw_stoppage_minutes()),
      own_defects: draw_list(() => draw_defect()),
      tally: draw_tally(),
      pay: draw_pay(),
    },
    shares: workers.filter(_ => Sim.below(3) > 0).map(worker => draw_share(worker.id)),
  }
}

pub fn draw_statement(team_count: TeamCount) -> Statement {
  worker_names = draw_list(() => draw_name())
  workers = List.filled_by(worker_names.size, at => WorkerPay {
    id: "#{at}",
    name: worker_names[at],
    parts: draw_list(() => TeamPart {
      team: draw_name(),
      minutes: draw_size(),
      amount: draw_pesos(),
    }),
    total: draw_pesos(),
  })

  teams = List.filled_by(team_count, at => draw_team(names[at], workers))
  shifts = draw_list(() => draw_shift())
  Statement { starts: minute(Sim.below(5000)), teams, shifts, workers, total: draw_pesos() }
}

fn workers_section(statement: Statement) -> Int {
  statement.teams.size + if statement.shifts.is_empty() { 1 } else { 2 }
}

fn labeled(lines: [Text], label: Str) -> List<Text> {
  lines.filter_map(line => line.strip_prefix(label).map(rest => Text(rest.trim())))
}

fn noted(text: Str, note: Str) -> Text {
  if note == "" { text } else { "{text}: {note}" }
}

fn stoppage_words(from: ClockTime, to: ClockTime, cause: Str, note: Str) -> Text {
  noted("{from} for {(to.minute - from.minute).with_commas()} min, caused by {cause}", note)
}

fn StoppageMinutes.words(self, sign: Int) -> Text {
  "{(sign * @minutes).with_commas()} "
    + stoppage_words(@stoppage.from, @stoppage.to, @stoppage.caused_by, @stoppage.note)
}

fn Defect.words(self, sign: Int) -> Text {
  repairer = @repaired_by.map(team => ", repaired by {team}") else ""
  noted("{(sign * @rework_minutes).with_commas()} caused by {@caused_by}{repairer}", @note)
}

fn first_words(lines: [Text], count: Size) -> List<Text> {
  lines.map(line => line.words().list().first_items(count).join(" "))
}

test "every record behind a team's figures is printed under that team, in order" (
  team_count: TeamCount,
) {
  statement = draw_statement(team_count)
  sections = printed_sections(statement)
  expect sections.size == workers_section(statement) + 1
  for at, bonus in statement.teams {
    (team, lines) = (bonus.assessment, sections[at + 1])
    expect lines[0] == "Team {team.team}" + (team.shift.map(name => ", shift {name}") else "")
    expect first_words(lines.filter(line => line.starts_with("Model")), 2)
      == team.work.map(work => work.model)
    expect labeled(lines, "Excused stoppage") == team.excused_stoppages.map(each => each.words(-1))
    expect labeled(lines, "Excused repair") == team.excused_repairs.map(each => each.words(-1))
    expect labeled(lines, "Not excused")
      == team.own_stoppages.map(own => stoppage_words(own.from, own.to, own.caused_by, own.note))
    expect labeled(lines, "Defect") == team.own_defects.map(each => each.words(1))

    // With no idle minutes there's no such figure to explain.
    idle = team.own_idle_stoppages.filter(_ => team.tally.own_idle_minutes > 0)
    expect labeled(lines, "Own stoppage") == idle.map(each => each.words(1))
  }
}

test "every worker is printed, with each of their shares" (team_count: TeamCount) {
  statement = draw_statement(team_count)
  sections = printed_sections(statement)
  name_of = Map.of(statement.workers, worker => (worker.id, worker.name))
  for at, team in statement.teams {
    expect first_words(sections[at + 1].filter(line => line.starts_with("#")), 2)
      == team.shares.map(share => "{share.worker} {name_of[share.worker]}")
  }

  lines = sections[workers_section(statement)].filter(line => line.starts_with("#"))
  expect first_words(lines, 2) == statement.workers.map(worker => "{worker.id} {worker.name}")
  for at, worker in statement.workers {
    expect first_words(lines[at].split_text(" from ").list()[1..].map(rest => Text(rest)), 1)
      == worker.parts.map(part => part.team)
  }
}

// It has as many decimals as any figure in a statement.
type Figure = Decimal(3)

fn whole(number: Int) -> Figure { Figure.units(number * 1000) }

fn widened<D: Decimal>(number: D) -> Figure {
  Figure.from_decimal(number, :down) else panic("it fits")
}

// Returns each line that has this label as its numbers, from left to right.
fn figures(lines: [Text], label: Str) -> List<List<Figure>> {
  labeled(lines, label).map(line => {
    line.words().filter_map(word => Figure.read(word.trim_chars(ascii_set("()%")).replace(",", "")))
  })
}

// The terms that are taken off for a team's own lost minutes. One that's 0 isn't shown.
fn own_losses(tally: Tally) -> List<Figure> {
  [tally.own_idle_minutes, tally.own_repair_minutes]
    .filter(lost => lost > 0)
    .map(lost => whole(lost))
}

fn work_terms(work: ModelWork) -> List<Figure> {
  [widened(work.minutes), whole(work.vehicles), widened(work.minutes_each)]
}

fn line_if(is_shown: Bool, take line: List<Figure>) -> List<List<Figure>> {
  if is_shown { [line] } else { [] }
}

test "each of a team's printed minutes is the statement's own" (team_count: TeamCount) {
  statement = draw_statement(team_count)
  sections = printed_sections(statement)
  expect sections[0][0] == "Production bonus for the week from {statement.starts}"
  for at, bonus in statement.teams {
    (tally, lines) = (bonus.assessment.tally, sections[at + 1])
    expect figures(lines, "Minutes earned") == [[widened(tally.earned_minutes)]]
    expect figures(lines, "Model") == bonus.assessment.work.map(work_terms)
    expect figures(lines, "Minutes available") == [[whole(tally.available_minutes)]]
    expect figures(lines, "Attended") == [[whole(tally.attended_minutes)]]
    expect figures(lines, "Own idle minutes")
      == line_if(tally.own_idle_minutes > 0, [whole(tally.own_idle_minutes)])
    expect figures(lines, "Own repair minutes")
      == line_if(tally.own_repair_minutes > 0, [whole(tally.own_repair_minutes)])
    expect figures(lines, "Minutes running") == line_if(
      not own_losses(tally).is_empty(),
      [whole(tally.running_minutes), whole(tally.available_minutes)] + own_losses(tally),
    )
    expect figures(lines, "Minutes of rework") == [[whole(tally.rework_minutes)]]
  }
}

// The figures that are given for a pace, where it isn't just earned / available.
fn pace_terms(tally: Tally) -> List<Figure> {
  if own_losses(tally).is_empty() or tally.running_minutes <= 0 { return [] }
  attended = whole(tally.attended_minutes)
  [widened(tally.earned_minutes), whole(tally.running_minutes), attended]
    + own_losses(tally)
    + [attended]
}

test "each printed step to a team's bonus is the statement's own" (team_count: TeamCount) {
  statement = draw_statement(team_count)
  sections = printed_sections(statement)
  for at, bonus in statement.teams {
    (tally, pay, lines) = (bonus.assessment.tally, bonus.assessment.pay, sections[at + 1])
    if tally.attended_minutes == 0 {
      expect figures(lines, "Team bonus") == [[widened(pay.bonus)]]
      continue
    }

    rate = widened(pay.pesos_per_hour)
    if pay.efficiency is some(efficiency) {
      expect figures(lines, "Efficiency") == [[widened(efficiency.net)]]
      expect figures(lines, "Pace") == [[widened(efficiency.pace)] + pace_terms(tally)]
      expect figures(lines, "Less rework") == [[widened(efficiency.rework)]]
      expect figures(lines, "Pesos per hour") == [[rate, widened(efficiency.net)]]
    } else {
      expect figures(lines, "Efficiency") == [] and figures(lines, "Pesos per hour") == [[rate]]
    }

    (before_quality, multiplier) = (widened(pay.before_quality), widened(pay.multiplier))
    expect figures(lines, "Before quality")
      == [[before_quality, rate, whole(tally.attended_minutes), 60]]
    expect figures(lines, "Quality multiplier") == [[multiplier, whole(tally.defects)]]
    expect figures(lines, "Team bonus") == [[widened(pay.bonus), before_quality, multiplier]]
  }
}

test "each printed share and total is the statement's own" (team_count: TeamCount) {
  statement = draw_statement(team_count)
  sections = printed_sections(statement)
  for at, team in statement.teams {
    attended = whole(team.assessment.tally.attended_minutes)
    for share in team.shares {
      var terms: List<Figure> = [widened(share.amount), whole(share.minutes), attended]
      if share.grace_minutes is some(credit) { terms.push(whole(credit)) }
      expect figures(sections[at + 1], "{share.worker} ") == [terms]
    }
  }

  lines = sections[workers_section(statement)]
  for worker in statement.workers {
    expect figures(lines, "{worker.id} ")
      == [[widened(worker.total)] + worker.parts.map(part => widened(part.amount))]
  }

  expect figures(lines, "Total") == [[widened(statement.total)]]
}

fn ShiftReport.words(self) -> Text {
  var words = "Report {@from} for {(@to.minute - @from.minute).with_commas()} min"
  words += if @overtime { ", overtime:" } else { ":" }
  for model, count in @vehicles { words += " {count.with_commas()} {model}," }
  if @vehicles.is_empty() { "{words} no vehicles" } else { words.trim_suffix(",") }
}

test "each shift is printed with its own bonus, teams and reports" (team_count: TeamCount) {
  statement = draw_statement(team_count)
  var expected: List<Text> = ["Shifts"]
  for shift in statement.shifts {
    name = shift.name else "No shift"
    expected.push("{name} {shift.bonus.text().with_commas()} {shift.teams.join(", ")}")
    expected += shift.reports.map(report => report.words())
  }

  sections = printed_sections(statement)
  if statement.shifts.is_empty() {
    expect not sections.any(lines => lines[0] == "Shifts")
  } else {
    expect sections[team_count + 1] == expected
  }
}
