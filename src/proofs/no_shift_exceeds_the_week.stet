// Shows that no shift earns on more of a model than the week built.
part of vehicles

pub proof fn no_shift_exceeds_the_week(week: Week, shift: Text?) {
  require reports_fit_the_week(week)
  claim every model: Text {
    count_earned_on(week, shift, model) <= count_in(week.vehicles, model)
  }
}
