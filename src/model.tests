// Compares `calculate` with a slow model of README.md's formulas, on a line that runs for 12
// minutes.
import json
import ./bonus { Statement, calculate }
import ./problems { Problem }
import ./records { Defect, Plant, ShiftReport, Stoppage, Week }
import ./report { explain }
import ./samples { line_stoppage, sample_plant, stint }
import ./samples

type Minute = Int where 0 <= it < 12
type Few = Int where 0 <= it <= 3

table Party | text: Str {
  trim      | "Trim"
  chassis   | "Chassis"
  supplier  | "Supplier"
}

type Crew = trim | chassis

fn Crew.party(self) -> Party {
  if self is :trim { :trim } else { :chassis }
}

data Stop { cause: Party, only: Crew?, first: Minute, length: Few }
data Fault { cause: Party, repairer: Crew?, minutes: Few }

data Scene {
  places: [[Crew?; 12]; 3],  // where each of three workers is in each minute
  sedans: Few,
  suvs: Bool,
  stops: [Stop?; 3],
  faults: [Fault?; 4],
}

fn Stop.stoppage(self) -> Stoppage {
  var stoppage = line_stoppage(@cause.text, @first, @first + @length + 1)
  if @only is some(crew) { stoppage.stopped = Frozen.of([crew.party().text]) }
  stoppage
}

fn Scene.week(self) -> Week {
  var week = Week { ..samples.sample_week(), attendance: [] }
  week.vehicles = Map.of_pairs([("Sedan", @sedans), ("SUV", if @suvs { 1 } else { 0 })])
  for worker, places in @places {
    var from = 0
    for to in 1..=12 {
      if to < 12 and places[to] == places[from] { continue }
      if places[from] is some(crew) {
        week.attendance.push(stint("{worker + 1}", crew.party().text, from, to))
      }

      from = to
    }
  }

  week.stoppages = @stops.filter_map(each => each).map(stop => stop.stoppage())
  for fault in @faults.filter_map(each => each) {
    var defect = Defect { caused_by: fault.cause.text, rework_minutes: fault.minutes }
    if fault.repairer is some(crew) { defect.repaired_by = crew.party().text }
    week.defects.push(defect)
  }

  week
}

fn nearest(numerator: Int, denominator: Int) -> Int {
  numerator / denominator + if 2 * (numerator % denominator) >= denominator { 1 } else { 0 }
}

// The sample curve, from hundredths of a percent to centavos an hour.
fn model_rate(efficiency: Int) -> Int {
  if efficiency < 8500 { return 0 }
  if efficiency < 10_000 { return 500 + (efficiency - 8500) }
  min(3000, 2000 + nearest((efficiency - 10_000) * 2, 3))
}

fn Stop.holds_up(self, crew: Crew, minute: Int) -> Bool {
  (@only else crew) == crew and @first <= minute <= @first + @length
}

type Refusal = too_many_repairs | never_ran

fn Scene.model_shares(self, crew: Crew) -> List<Int> {
  @shares_earning_on(crew, @sedans, if @suvs { 1 } else { 0 })
}

// Returns each worker's centavos from this team.
fn Scene.shares_earning_on(self, crew: Crew, sedans: Int, suvs: Int) -> List<Int> {
  stops = @stops.filter_map(each => each)
  faults = @faults.filter_map(each => each)
  minutes = @places.map(places => places.count(place => place == crew))
  attended = minutes.sum()
  var available = 0, own_idle = 0
  for minute in 0..12 {
    causes = stops.filter(stop => stop.holds_up(crew, minute)).map(stop => stop.cause)
    is_idle = causes.has(crew.party()) and not causes.has(:supplier)
    if not is_idle and not causes.is_empty() { continue }
    present = @places.count(places => places[minute] == crew)
    available += present
    if is_idle { own_idle += present }
  }

  // A minute can't be both idle and a repair for others.
  var free_to_repair = available - own_idle
  var rework = 0, own_repairs = 0, defects = 0
  for fault in faults {
    if fault.cause == crew.party() {
      rework += fault.minutes
      defects += 1
      if fault.repairer == crew { own_repairs += fault.minutes }
    } else if fault.repairer == crew {
      available -= fault.minutes
      free_to_repair -= fault.minutes
    }
  }

  if free_to_repair < 0 { fail Refusal.too_many_repairs }
  if attended == 0 { return [0, 0, 0] }
  earned_tenths = if crew is :trim { 80 * sedans + 120 * suvs } else { 30 * sedans + 75 * suvs }
  running = available - own_idle - own_repairs
  rate = if available == 0 {
    3000
  } else if running <= 0 {
    if earned_tenths > 0 { fail Refusal.never_ran }
    0
  } else {
    pace = nearest(earned_tenths * 1000 * (attended - own_idle - own_repairs), running * attended)
    model_rate(pace - nearest(rework * 10_000, attended))
  }

  multiplier_tenths = if defects == 0 { 11 } else if defects < 3 { 10 } else { 5 }
  bonus = nearest(nearest(rate * attended, 60) * multiplier_tenths, 10)

  // Each centavo goes to whoever is furthest below their exact part.
  var shares: List<Int> = [0, 0, 0]
  for _ in 0..bonus {
    var neediest = 0
    for at in 1..3 {
      if bonus * (minutes[at] - minutes[neediest]) > attended * (shares[at] - shares[neediest]) {
        neediest = at
      }
    }

    shares[neediest] += 1
  }

  shares
}

test "every worker's pay matches the model" (scene: Scene) {
  (trim, chassis) = (scene.model_shares(:trim), scene.model_shares(:chassis)) catch refusal {
    match refusal {
      :too_many_repairs =>
        expect calculate(sample_plant(), scene.week()) fails Problem.too_many_repairs(_, _, _)
      :never_ran =>
        expect calculate(sample_plant(), scene.week()) fails Problem.earned_without_running(_)
    }

    return
  }

  statement = calculate(sample_plant(), scene.week())
  expect statement.teams.map(team => team.assessment.pay.bonus.units) == [trim.sum(), chassis.sum()]
  expect statement.total.units == trim.sum() + chassis.sum()
  expect statement.workers.size == 3
  for at, worker in statement.workers {
    expect worker.total.units == trim[at] + chassis[at]
    expect worker.parts.sum(part => part.amount) == worker.total
    expect worker.parts.sum(part => part.minutes)
      == scene.places[at].count(place => place is not none)
  }
}

// Returns the minutes that a team has under each stoppage, in the order of the records.
fn Scene.model_listing(self, crew: Crew, stops: [Stop]) -> List<(Stop, Int)> {
  var listing = stops.filter(stop => (stop.only else crew) == crew).map(stop => (stop, 0))
  for minute in 0..12 {
    causes = stops.filter(stop => stop.holds_up(crew, minute)).map(stop => stop.cause)
    is_idle = causes.has(crew.party()) and not causes.has(:supplier)
    edit first = listing.first_where(
      ((stop, _)) => stop.holds_up(crew, minute) and (stop.cause == crew.party()) == is_idle
    ) else continue
    first.1 += @places.count(places => places[minute] == crew)
  }

  listing
}

// Nothing is built or repaired, so that the week is paid however many stoppages overlap.
test "the minutes under each stoppage match the model" (scene: Scene, stops: [Stop; 8]) {
  stoppages = stops.map(stop => stop.stoppage())
  week = Week { ..scene.week(), vehicles: Map(), stoppages, defects: [] }
  teams = calculate(sample_plant(), week).teams.map(team => team.assessment)
  for at, crew in Crew.all {
    var excused = List<Int>(), own = List<Int>()
    for (stop, minutes) in scene.model_listing(crew, stops) {
      if stop.cause == crew.party() { own.push(minutes) } else { excused.push(minutes) }
    }

    expect teams[at].excused_stoppages.map(each => Int(each.minutes)) == excused
    expect teams[at].own_idle_stoppages.map(each => Int(each.minutes)) == own
  }
}

fn as_pesos(centavos: Int) -> Text { "{centavos / 100}.{(centavos % 100).zero_pad(2)}" }

// The proofs end at the Statement, and these are the two ways in which it leaves the program.
test "the printed statement and the JSON both give the model's pay" (scene: Scene) {
  (trim, chassis) = (scene.model_shares(:trim), scene.model_shares(:chassis)) catch _ {
    return  // The test above expects the refusal.
  }

  statement = calculate(sample_plant(), scene.week())
  expect json.decode_strict<Statement>(json.pretty(json.encode(statement))) == statement

  names: List<Text> = ["1 Ana", "2 Beto", "3 Carmen"]
  var expected = List<Text>()
  for (crew, shares) in [(Crew.trim, trim), (Crew.chassis, chassis)] {
    expected.push("Team bonus {as_pesos(shares.sum())}")
    for at, name in names {
      if scene.places[at].any(place => place == crew) {
        expected.push("{name} {as_pesos(shares[at])}")
      }
    }
  }

  for at, name in names { expected.push("{name} {as_pesos(trim[at] + chassis[at])}") }
  expected.push("Total {as_pesos(trim.sum() + chassis.sum())}")

  // A row that pays has a label of one or two words, and then its amount.
  rows = explain(statement).lines().map(line => line.words().list().first_items(3).join(" "))
  labels = names + ["Team bonus", "Total"]
  expect rows.filter(row => labels.any(label => row.starts_with(label))) == expected
}

type Shift = day | evening

data Report { shift: Shift, first: Minute, length: Few, sedans: Few, has_suv: Bool, overtime: Bool }

// The same line with shifts. Its vehicles are those of the reports, and not the scene's.
data ShiftScene {
  scene: Scene,
  trim_shift: Shift,
  chassis_shift: Shift?,
  drawn_reports: [Report?; 3],
  forgotten: (Shift, Minute)?,  // a minute that's reported only if a drawn report has it
  grace: Minute,
}

fn ShiftScene.shift_of(self, crew: Crew) -> Shift? {
  if crew is :trim { @trim_shift } else { @chassis_shift }
}

fn times_reported(reports: [Report], shift: Shift, minute: Int) -> Int {
  reports.count(each => each.shift == shift and each.first <= minute <= each.first + each.length)
}

// An empty report fills each minute that the drawn ones leave, so that most weeks can be paid.
fn ShiftScene.reports(self) -> List<Report> {
  shifts = Crew.all.filter_map(crew => @shift_of(crew))
  var reports = @drawn_reports.filter_map(each => each).filter(each => shifts.has(each.shift))
  for shift in shifts {
    for first in 0..12 {
      if times_reported(reports, shift, first) > 0 or @forgotten == (shift, first) { continue }
      reports.push(Report { shift, first, length: 0, sedans: 0, has_suv: false, overtime: false })
    }
  }

  reports
}

// Returns the Sedans and SUVs of one shift, or with none, of the whole week.
fn ShiftScene.built(self, shift: Shift?) -> (Int, Int) {
  reports = @reports().filter(each => shift is none or shift == each.shift)
  (reports.sum(each => each.sedans), reports.count(each => each.has_suv))
}

fn ShiftScene.records(self) -> (Plant, Week) {
  var plant = Plant { ..sample_plant(), grace_minutes: @grace }, week = @scene.week()
  for at, crew in Crew.all {
    if @shift_of(crew) is some(shift) { plant.teams[at].shift = shift.name }
  }

  (sedans, suvs) = @built(none)
  week.vehicles = Map.of_pairs([("Sedan", sedans), ("SUV", suvs)])
  week.shift_reports = @reports().map(each => ShiftReport {
    shift: each.shift.name,
    from: samples.minute(each.first),
    to: samples.minute(each.first + each.length + 1),
    vehicles: Map.of_pairs([("Sedan", each.sedans), ("SUV", if each.has_suv { 1 } else { 0 })]),
    overtime: each.overtime,
  })

  (plant, week)
}

fn ShiftScene.reports_a_minute_twice(self) -> Bool {
  reports = @reports()
  reports.any(each => times_reported(reports, each.shift, each.first) > 1)
}

fn ShiftScene.has_unreported_attendance(self) -> Bool {
  reports = @reports()
  for places in @scene.places {
    for minute, place in places {
      shift = @shift_of(place else continue) else continue
      if times_reported(reports, shift, minute) == 0 { return true }
    }
  }

  false
}

fn ShiftScene.builds_while_stopped(self) -> Bool {
  of_the_line = @scene.stops.filter_map(each => each).filter(stop => stop.only is none)
  @reports().filter(each => each.sedans > 0 or each.has_suv).any(each => {
    of_the_line.any(
      stop => stop.holds_up(:trim, each.first) and stop.holds_up(:trim, each.first + each.length)
    )
  })
}

// Goes through each worker's minutes in order. Whenever they clock in within the grace, they're put
// in that team for each minute since the start in which they're still nowhere.
fn ShiftScene.credited(self) -> Scene {
  regular = @reports().filter(each => not each.overtime)
  starts = regular.filter(each => times_reported(regular, each.shift, each.first - 1) == 0)
  var scene = copy @scene
  for worker, places in @scene.places {
    for minute, place in places {
      if minute > 0 and places[minute - 1] == place { continue }
      shift = @shift_of(place else continue) else continue
      so_far = starts.filter(each => each.shift == shift and each.first <= minute)
      start = so_far.map(each => each.first).max() else continue
      if minute - start > @grace { continue }
      for missed in start..minute {
        if scene.places[worker][missed] is none { scene.places[worker][missed] = place }
      }
    }
  }

  scene
}

fn ShiftScene.model_credit(self, worker: Size, crew: Crew) -> Int {
  @credited().places[worker].count(place => place == crew)
    - @scene.places[worker].count(place => place == crew)
}

fn ShiftScene.model_shares(self, crew: Crew) -> List<Int> {
  (sedans, suvs) = @built(@shift_of(crew))
  @credited().shares_earning_on(crew, sedans, suvs)
}

test "with shifts, every worker's pay and every refusal match the model" (line: ShiftScene) {
  (plant, week) = line.records()
  if line.reports_a_minute_twice() {
    expect calculate(plant, week) fails Problem.reports_overlap(_, _, _)
    return
  }

  if line.has_unreported_attendance() {
    expect calculate(plant, week) fails Problem.outside_shift(_, _)
    return
  }

  if line.builds_while_stopped() {
    expect calculate(plant, week) fails Problem.built_while_stopped(_, _)
    return
  }

  (trim, chassis) = (line.model_shares(:trim), line.model_shares(:chassis)) catch refusal {
    match refusal {
      :too_many_repairs => expect calculate(plant, week) fails Problem.too_many_repairs(_, _, _)
      :never_ran => expect calculate(plant, week) fails Problem.earned_without_running(_)
    }

    return
  }

  statement = calculate(plant, week)
  for at, worker in statement.workers { expect worker.total.units == trim[at] + chassis[at] }
  by_shift: List<Int> = if line.chassis_shift == line.trim_shift {
    [trim.sum() + chassis.sum()]
  } else {
    [trim.sum(), chassis.sum()]
  }

  expect statement.shifts.map(shift => shift.bonus.units) == by_shift
  for at, crew in Crew.all {
    for worker in 0..3 {
      share = statement.teams[at].shares.first_where(each => each.worker == "{worker + 1}")
      credit = line.model_credit(worker, crew)
      expect share?.grace_minutes == if credit > 0 { some(credit) } else { none }
    }
  }

  expect json.decode_strict<Statement>(json.encode(statement)) == statement
}
