// The wording of the printed statement, by examples. printout.tests checks it on random statements.
import ./bonus { calculate }
import ./records { Week }
import ./samples {
  evening_suvs_week, line_stoppage, one_shift_plant, one_shift_week, printed_lines,
  printed_sections, sample_plant, sample_week, stint, stoppage_on, supplier_repair, with_team_c,
}

fn lines_for(week: Week) -> List<Text> { printed_lines(calculate(sample_plant(), week)) }

test "a team or a worker with no attendance is told why there's no bonus" {
  lines = lines_for(Week { ..sample_week(), attendance: [stint("1", "Trim", 0, 480)] })
  expect lines.has("Team bonus 0.00 nobody attended")
  expect lines.has("3 Carmen 0.00 didn't attend")
}

test "a week that's wholly excused says where its rate comes from" {
  lines = lines_for(Week { ..sample_week(), stoppages: [line_stoppage("Supplier", 0, 480)] })
  expect lines.has("Pesos per hour 30.00 the top of the curve, as every minute was excused")
}

test "own idle minutes are shown by stoppage, with the figures for the pace" {
  lines = lines_for(Week {
    ..sample_week(),
    stoppages: [
      line_stoppage("Trim", 0, 60),
      line_stoppage("Trim", 30, 120),
      line_stoppage("Supplier", 90, 150),
    ],
  })

  expect lines.has("Own idle minutes 180")
  expect lines.has("Own stoppage 120 2027-01-04 06:00 for 60 min, caused by Trim")
  expect lines.has("Own stoppage 60 2027-01-04 06:30 for 90 min, caused by Trim")
  expect lines.has("Minutes running 660 840 available - 180 own idle")
  expect lines.has("Pace 118.18% (960 earned / 660 running) x (960 attended - 180 own idle) / 960")
}

test "own repairs are shown, with the figures for the pace" {
  var week = Week {
    ..sample_week(),
    stoppages: [line_stoppage("Supplier", 0, 60)],
    defects: [
      Defect { caused_by: "Trim", rework_minutes: 25, repaired_by: "Trim" },
      Defect { caused_by: "Trim", rework_minutes: 15, repaired_by: "Trim" },
      Defect { caused_by: "Trim", rework_minutes: 7, repaired_by: "Chassis" },
    ],
  }

  lines = lines_for(week)
  expect lines.filter(line => line.starts_with("Own "))
    == ["Own repair minutes 40 the defects below that were repaired by Trim"]
  expect lines.has("Defect 25 caused by Trim, repaired by Trim")
  expect lines.has("Minutes running 800 840 available - 40 own repairs")
  expect lines.has(
    "Pace 115.00% (960 earned / 800 running) x (960 attended - 40 own repairs) / 960"
  )

  week.stoppages.push(line_stoppage("Trim", 60, 90))
  with_idle = lines_for(week)
  expect with_idle.has("Minutes running 740 840 available - 60 own idle - 40 own repairs")
  expect with_idle.has(
    "Pace 116.22% (960 earned / 740 running) x (960 attended - 60 own idle - 40 own repairs) / 960"
  )
}

test "a team that only repaired is told why its pace is 0" {
  defect = Defect { caused_by: "Trim", rework_minutes: 960, repaired_by: "Trim" }
  week = Week { ..sample_week(), vehicles: Map(), defects: [defect] }
  expect lines_for(week).has("Pace 0.00% no minutes running, and none earned")
}

test "a team that never ran is told why its pace is 0" {
  week = Week { ..sample_week(), vehicles: Map(), stoppages: [line_stoppage("Trim", 0, 480)] }
  expect lines_for(week).has("Pace 0.00% no minutes running, and none earned")
}

test "a name can't add a line to the report" {
  var week = sample_week()
  week.workers["1"] = "Ana\nTotal 9,999.00"
  expect lines_for(week).size == lines_for(sample_week()).size
}

fn printed_for_a(week: Week) -> List<Text> {
  printed_sections(calculate(one_shift_plant(), week))[1]
}

test "each repair for others and each own stoppage has its line" {
  lines = printed_for_a(Week {
    ..one_shift_week(2190, [stoppage_on(:tuesday, "A", 6, 7), stoppage_on(:wednesday, "A", 6, 8)]),
    defects: [supplier_repair(60), supplier_repair(120)],
  })

  expect lines.filter(line => line.starts_with("Excused") or line.starts_with("Not excused")) == [
    "Excused repair -60 caused by Supplier, repaired by A",
    "Excused repair -120 caused by Supplier, repaired by A",
    "Not excused 2027-01-05 06:00 for 60 min, caused by A",
    "Not excused 2027-01-06 06:00 for 120 min, caused by A",
  ]

  expect lines.has("Efficiency 92.50%") and lines.has("Team bonus 3,300.00 3,000.00 x 1.1")
}

test "an efficiency below zero is printed with its sign" {
  defect = Defect { caused_by: "A", rework_minutes: 1440 }
  lines = printed_for_a(one_shift_week(100, defects: [defect]))
  expect lines.has("Pace 4.17% earned / available")
  expect lines.has("Less rework 10.00% rework / attended")
  expect lines.has("Efficiency -5.83%") and lines.has("Pesos per hour 0.00 the curve at -5.83%")
  expect lines.has("Team bonus 0.00 0.00 x 1")
}

test "a team is headed by its shift, and its lines have that shift's counts" {
  (plant, week) = with_team_c(evening_suvs_week())
  (title, models) = each<(Text, List<Text>)>(
    ("Team A1, shift Day", ["Sedan 14,400 2,400"]),
    ("Team A2, shift Evening", ["Sedan 7,200 1,200", "SUV 7,920 990"]),
    ("Team C", ["Sedan 1,800 3,600", "SUV 495 990"]),
  )

  section = printed_sections(calculate(plant, week)).filter(lines => lines[0] == title)[0]
  expect section
      .filter(line => line.contains(" built x "))
      .map(line => Text(line.cut_text(" built").0))
    == models
}
