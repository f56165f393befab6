// Draws statements for printout.tests and saved.tests. Each part is drawn by itself, so a figure or
// a record that's shown in another's place won't happen to match.
import sim
import ./bonus { ShiftBonus, Statement, TeamBonus, TeamPart, WorkerPay }
import ./earnings { ModelWork }
import ./pay { Efficiency, Pay, StandardMinutes, Tally }
import ./records { Defect, ShiftReport, Stoppage }
import ./samples { line_stoppage, minute }
import ./scheme { Factor, Percent, Pesos }
import ./shares { Share }
import ./stoppages { StoppageMinutes, summary_of }
import ./teams { Assessment }

pub type TeamCount = Int where 0 <= it <= 4

const names: List<Text> = ["Ana", "Beto", "Carmen", "Diego"]

// It has up to eight digits, and is often 0.
fn draw_size() -> Size { Sim.below(10.pow(Sim.below(9))) }
fn draw_signed() -> Int { draw_size() - draw_size() }
fn draw_name() -> Text { names[Sim.below(names.size)] }

fn draw_note() -> Text {
  if Sim.below(2) == 0 { "" } else { "Ask {draw_name()}" }
}

// Most lists are short and a few are long. Some have the same entry twice.
fn draw_list<T: Owned + Copy>(draw: fn() -> T) -> List<T> {
  var list = List<T>()
  for _ in 0..Sim.below(if Sim.below(20) == 0 { 120 } else { 4 }) {
    entry = draw()
    if Sim.below(5) == 0 { list.push(entry) }
    list.push(entry)
  }

  list
}

fn draw_stoppage() -> Stoppage {
  from = Sim.below(5000)
  var stoppage = line_stoppage(draw_name(), from, from + 1 + Sim.below(5000))
  stoppage.note = draw_note()
  if Sim.below(2) == 0 { stoppage.stopped = Frozen.of([draw_name()]) }
  stoppage
}

fn draw_stoppage_minutes() -> StoppageMinutes {
  StoppageMinutes { stoppage: summary_of(draw_stoppage()), minutes: draw_size() }
}

fn draw_defect() -> Defect {
  var defect = Defect { caused_by: draw_name(), rework_minutes: draw_size(), note: draw_note() }
  if Sim.below(2) == 0 { defect.repaired_by = draw_name() }
  defect
}

fn draw_work() -> ModelWork {
  ModelWork {
    model: "Model {draw_name()}",
    vehicles: draw_size(),
    minutes_each: StandardMinutes.units(draw_size()),
    minutes: StandardMinutes.units(draw_size()),
  }
}

fn draw_tally() -> Tally {
  attended = draw_size()
  available = Sim.below(attended + 1)
  own_idle = if Sim.below(3) == 0 { 0 } else { Sim.below(attended + 1) }
  own_repairs = if Sim.below(3) == 0 { 0 } else { draw_size() }
  Tally {
    earned_minutes: StandardMinutes.units(draw_size()),
    attended_minutes: attended,
    available_minutes: available,
    own_idle_minutes: own_idle,
    own_repair_minutes: own_repairs,
    running_minutes: available - own_idle - own_repairs,
    rework_minutes: draw_size(),
    defects: draw_size(),
  }
}

fn draw_pay() -> Pay {
  efficiency = Efficiency {
    pace: Percent.units(draw_size()),
    rework: Percent.units(draw_size()),
    net: Percent.units(draw_signed()),
  }

  Pay {
    efficiency: if Sim.below(5) == 0 { none } else { efficiency },
    pesos_per_hour: draw_pesos(),
    before_quality: draw_pesos(),
    multiplier: Factor.units(draw_size()),
    bonus: draw_pesos(),
  }
}

fn draw_pesos() -> Pesos { Pesos.units(draw_size()) }

fn draw_shift_name() -> Text? {
  if Sim.below(2) == 0 { none } else { "Crew {draw_name()}" }
}

fn draw_report() -> ShiftReport {
  from = Sim.below(5000)
  to = from + 1 + Sim.below(5000)
  var report = ShiftReport { shift: draw_name(), from: minute(from), to: minute(to) }
  report.overtime = Sim.below(2) == 0
  for name in draw_list(() => draw_name()) { report.vehicles["Model {name}"] = draw_size() }
  report
}

fn draw_shift() -> ShiftBonus {
  ShiftBonus {
    name: draw_shift_name(),
    teams: draw_list(() => draw_name()) + [draw_name()],
    bonus: draw_pesos(),
    reports: draw_list(() => draw_report()),
  }
}

fn draw_share(worker: Str) -> Share {
  var share = Share { worker, minutes: draw_size(), amount: draw_pesos() }
  if Sim.below(2) == 0 { share.grace_minutes = 1 + draw_size() }
  share
}

fn draw_team(name: Str, workers: [WorkerPay]) -> TeamBonus {
  TeamBonus {
    assessment: Assessment {
      team: name,
      shift: draw_shift_name(),
      work: draw_list(() => draw_work()),
      excused_stoppages: draw_list(() => draw_stoppage_minutes()),
      excused_repairs: draw_list(() => draw_defect()),
      own_stoppages: draw_list(() => draw_stoppage()),
      own_idle_stoppages: draw_list(() => draw_stoppage_minutes()),
      own_defects: draw_list(() => draw_defect()),
      tally: draw_tally(),
      pay: draw_pay(),
    },
    shares: workers.filter(_ => Sim.below(3) > 0).map(worker => draw_share(worker.id)),
  }
}

pub fn draw_statement(team_count: TeamCount) -> Statement {
  worker_names = draw_list(() => draw_name())
  workers = List.filled_by(worker_names.size, at => WorkerPay {
    id: "#{at}",
    name: worker_names[at],
    parts: draw_list(() => TeamPart {
      team: draw_name(),
      minutes: draw_size(),
      amount: draw_pesos(),
    }),
    total: draw_pesos(),
  })

  teams = List.filled_by(team_count, at => draw_team(names[at], workers))
  shifts = draw_list(() => draw_shift())
  Statement { starts: minute(Sim.below(5000)), teams, shifts, workers, total: draw_pesos() }
}
