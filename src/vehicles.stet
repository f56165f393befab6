// Counts the vehicles in the shift reports, by model.
import ./records { Count, ShiftReport, Week }

part proofs/no_shift_exceeds_the_week

// A model that's left out counts as 0.
pub spec fn count_in(vehicles: Map<Text, Count>, model: Str) -> Int { vehicles.get(model) else 0 }

// Here and below, a shift of none takes in every report.
pub spec fn reported_count(reports: [ShiftReport], shift: Text?, model: Str) -> Int {
  reports.sum(report => if shift is none or shift == report.shift {
    count_in(report.vehicles, model)
  } else {
    0
  })
}

// The vehicles that a team with this shift earns on. With none, that's all of the week's.
pub spec fn count_earned_on(week: Week, shift: Text?, model: Str) -> Int {
  claim result >= 0

  if shift is none {
    count_in(week.vehicles, model)
  } else {
    reported_count(week.shift_reports, shift, model)
  }
}

pub spec fn has_same_vehicles(week: Week, other: Week) -> Bool {
  identical(week.vehicles, other.vehicles) and identical(week.shift_reports, other.shift_reports)
}

pub spec fn reports_fit_the_week(week: Week) -> Bool {
  every model: Text {
    reported_count(week.shift_reports, none, model) <= count_in(week.vehicles, model)
  }
}

// The totals are wide, so that a refusal can give the figure for any counts that were entered.
pub fn add_up_reports(reports: [ShiftReport], shift: Text?) -> Map<Text, i128> {
  claim never panics
  claim every model: Text {
    (result.get(model) else 0) == reported_count(reports, shift, model)
  }

  var totals = Map<Text, i128>()
  for done, report in reports {
    invariant every each: Text { 0 <= (totals.get(each) else 0) <= done * Int.max_value() }

    if shift is some(name) and report.shift != name { continue }
    spec before = totals
    for model, count in report.vehicles {
      invariant every each: Text {
        added = if _rest.has(each) { 0 } else { count_in(report.vehicles, each) }
        (totals.get(each) else 0) == (before.get(each) else 0) + added
      }

      totals.get_or_insert(model, 0) += count
    }
  }

  totals
}
