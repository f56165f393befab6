import ./samples { sample_scheme }

// Two workers for 40 hours each, at exactly the standard pace, with one defect that needed no work.
const standard_week = Tally {
  earned_minutes: 4800,
  attended_minutes: 4800,
  available_minutes: 4800,
  own_idle_minutes: 0,
  running_minutes: 4800,
  rework_minutes: 0,
  defects: 1,
}

fn bonus_for(tally: Tally) -> Pesos { pay_for(sample_scheme(), tally).bonus }

test "the bonus is the curve's rate for each hour attended, times the quality multiplier" {
  expect bonus_for(standard_week) == 1600
  expect bonus_for(Tally { ..standard_week, defects: 0 }) == 1760
  expect bonus_for(Tally { ..standard_week, defects: 3 }) == 800
}

test "each figure is rounded before the next uses it" {
  tally = Tally {
    earned_minutes: 4700.5,
    attended_minutes: 4801,
    available_minutes: 4500,
    own_idle_minutes: 0,
    running_minutes: 4500,
    rework_minutes: 100,
    defects: 0,
  }

  expect pay_for(sample_scheme(), tally) == Pay {
    efficiency: Efficiency { pace: 104.46, rework: 2.08, net: 102.38 },
    pesos_per_hour: 21.59,
    before_quality: 1727.56,
    multiplier: 1.1,
    bonus: 1900.32,
  }
}

test "an excused stoppage that costs half the week's vehicles costs no bonus" {
  whole = Tally { ..standard_week, rework_minutes: 240 }
  halved = Tally { ..whole, earned_minutes: 2400, available_minutes: 2400, running_minutes: 2400 }
  expect bonus_for(whole) == 1200
  expect bonus_for(halved) == 1200
}

test "the pace is rounded once, and a half rounds up" {
  tally = Tally {
    ..standard_week,
    available_minutes: 4400,
    own_idle_minutes: 2400,
    running_minutes: 2000,
  }

  // Half of 180.005% is 90.0025%. Rounding the running pace first would give 90.01%.
  expect pace_of(Tally { ..tally, earned_minutes: 3600.1 }) == 90
  expect pace_of(Tally { ..tally, earned_minutes: 3600.2 }) == 90.01
}

test "a pace that fits isn't refused for the size of the products behind it" {
  expect pace_of(Tally { ..standard_week, earned_minutes: 4_800_000_000_000_000 })
    == 100_000_000_000_000
}

test "more rework than work leaves a bonus of nothing, and no debt" {
  expect bonus_for(Tally { ..standard_week, rework_minutes: 100_000 }) == 0
}

test "a week that's wholly excused pays the top of the curve" {
  expect bonus_for(Tally {
    ..standard_week,
    earned_minutes: 0,
    available_minutes: 0,
    running_minutes: 0,
  }) == 2400
}

test "a team that nobody attended has no bonus" {
  expect bonus_for(Tally {
    ..standard_week,
    attended_minutes: 0,
    available_minutes: 0,
    running_minutes: 0,
  }) == 0
}

test "a figure that's too large is refused" {
  absurd = Tally {
    ..standard_week,
    earned_minutes: 9_000_000_000_000_000,
    available_minutes: 1,
    running_minutes: 1,
  }

  expect bonus_for(absurd) fails TooLarge {}
}
