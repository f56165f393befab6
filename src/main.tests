// These tests run the real main on a simulated machine.
import server/scenarios { CommandResult, run_command, start_command, write_file }
import ./samples {
  example_before_shifts_json, example_plant_json, example_statement_text, example_week_json,
}

fn with_tool(scene: fn()) {
  scenarios.run(
    main,
    autostart: false,
    files: [("plant", example_plant_json), ("week", example_week_json)],
    scene,
  )
}

// Runs the example with a piece of its week's records replaced.
fn run_changed(from: Str, to: Str) -> CommandResult {
  write_file("changed", example_week_json.replace(from, to))
  run_command("plant changed")
}

// The same, for the plant's records.
fn run_changed_plant(from: Str, to: Str) -> CommandResult {
  write_file("changed", example_plant_json.replace(from, to))
  run_command("changed week")
}

fn refusal(message: Str) -> CommandResult {
  CommandResult { exit_code: 1, stderr: "team-bonus: {message}\n" }
}

test "the example's statement explains each step" with scenarios {
  with_tool(() => {
    expect run_command("plant week") == CommandResult { stdout: example_statement_text }
  })
}

test "the example's statement can be read by another program" with scenarios {
  with_tool(() => {
    statement = json.decode_strict<team_bonus.Statement>(run_command("plant week --json").stdout)
    expect statement.workers.map(worker => "{worker.id} {worker.total}")
      == ["1041 338.80", "1187 318.45", "1230 175.96"]
    expect statement == team_bonus.calculate(
      json.decode_strict<Plant>(example_plant_json),
      json.decode_strict<Week>(example_week_json),
    )
  })
}

test "the JSON gives own idle and running minutes" with scenarios {
  with_tool(() => {
    output = run_command("plant week --json").stdout
    expect output.contains(`"own_idle_minutes": 20,`)
      and output.contains(`"running_minutes": 1015,`)
  })
}

test "the JSON gives own repair minutes, even for a team with none" with scenarios {
  with_tool(() => {
    write_file(
      "changed",
      example_week_json.replace(`"repaired_by": "Trim"`, `"repaired_by": "Chassis"`),
    )
    output = run_command("plant changed --json").stdout
    expect output.contains(`"own_repair_minutes": 0,`)
    expect output.contains(`"own_repair_minutes": 25,`)
      and output.contains(`"running_minutes": 990,`)
  })
}

test "the JSON has the fields that it had before shifts, and only adds `shifts`" with scenarios {
  with_tool(() => {
    output = run_command("plant week --json").stdout
    expect output.replace("  \"shifts\": [],\n", "") == example_before_shifts_json
  })
}

test "a mistake in the records is named, and nothing is paid" with scenarios {
  with_tool(() => {
    expect run_changed(`"to": "2027-01-05 12:00"`, `"to": "2027-01-05 12:01"`)
      == refusal(`attendance[3] and attendance[4] count the same minutes for worker "1187"`)
    expect run_changed(`"Power"`, `"Powr"`)
      == refusal(`stoppages[2]: "Powr" is neither a team nor an outside cause`)
    expect run_changed(`"Supplier", "rework_minutes"`, `"Suplier", "rework_minutes"`)
      == refusal(`defects[2]: "Suplier" is neither a team nor an outside cause`)
    expect run_changed("SUV", "Pickup")
      == refusal(`station "Doors" has no standard minutes for model "Pickup"`)
    expect run_changed(
      `"from": "2027-01-05 10:00", "to": "2027-01-05 10:20"`,
      `"from": "2027-01-04 06:00", "to": "2027-01-05 14:00", "stopped": ["Chassis"]`,
    )
      == refusal(
        `team "Chassis" earned minutes from the vehicles built, but stoppages and repairs leave it `
          + "no minutes running"
      )
    expect run_changed(
      `"Supplier", "rework_minutes": 30`,
      `"Supplier", "rework_minutes": 1016, "repaired_by": "Chassis"`,
    )
      == refusal(
        `team "Chassis" has 1016 minutes of repairs for others, but attended only 1015 outside `
          + "stoppages; a repair made while the team was stopped is entered without repaired_by"
      )
    expect run_changed("130", "9223372036854775807")
      == refusal("a count, a standard or a rate is too large to calculate with")
    expect run_changed("130", "-130") == refusal(`changed: "vehicles.Sedan": can't be negative`)
    expect run_changed("09:45", "09:00")
      == refusal(`changed: "stoppages[0]": must end after it begins`)
    expect run_changed("stoppages", "stopages") == refusal(
      `changed: "stopages": line 14: stopages isn't allowed here. Did you mean stoppages?`
    )
    expect run_changed("1187\": ", "1041\": ") == refusal(`changed: "workers.1041": appears twice`)
  })
}

test "a figure with too many decimals is refused, not rounded" with scenarios {
  with_tool(() => {
    expect run_changed_plant("3.8", "3.801").exit_code == 0
    expect run_changed_plant("0.9", "0.901").exit_code == 0
    expect run_changed_plant("3.8", "3.8001") == refusal(
      `changed: "teams[0].stations[0].standard_minutes.Sedan": must have at most 3 digits after the point`
    )
    expect run_changed_plant("0.9", "0.9001") == refusal(
      `changed: "scheme.quality[2].multiplier": must have at most 3 digits after the point`
    )
    expect run_changed_plant("85", "85.001") == refusal(
      `changed: "scheme.curve[0].efficiency": must have at most 2 digits after the point`
    )
    expect run_changed_plant("30", "30.001") == refusal(
      `changed: "scheme.curve[2].pesos_per_hour": must have at most 2 digits after the point`
    )
  })
}

test "an entry that would be ignored or paid wrongly is refused as it's read" with scenarios {
  with_tool(() => {
    expect run_changed_plant("3.8", "-3.8")
      == refusal(`changed: "teams[0].stations[0].standard_minutes.Sedan": can't be negative`)
    expect run_changed_plant("outside_causes", "outside_cause") == refusal(
      `changed: "outside_cause": line 24: outside_cause isn't allowed here. Did you mean outside_causes?`
    )
    expect run_changed(`"SUV"`, `"Sedan"`) == refusal(`changed: "vehicles.Sedan": appears twice`)
    expect run_changed("130", "130.5")
      == refusal(`changed: "vehicles.Sedan": must be a whole number`)
    expect run_changed(`"to": "2027-01-05 12:00"`, `"to": "2027-01-05 06:00"`)
      == refusal(`changed: "attendance[3]": must end after it begins`)
    expect run_changed(`["Trim"]`, "[]") == refusal(
      `changed: "stoppages[2].stopped": must name a team, or be left out for the whole line`
    )
    expect run_changed("25", "-25")
      == refusal(`changed: "defects[0].rework_minutes": can't be negative`)
    expect run_changed("repaired_by", "repaired") == refusal(
      `changed: "defects[0].repaired": line 20: repaired isn't allowed here. Did you mean repaired_by?`
    )
    expect run_changed("09:45", "09:45:00Z")
      == refusal(`changed: "stoppages[0].to": must be a date and a time, such as 2027-01-04 06:00`)
  })
}

test "a missing file or operand exits with 2" with scenarios {
  with_tool(() => {
    expect run_command("plant x")
      == CommandResult { exit_code: 2, stderr: "team-bonus: \"x\": no such file or folder\n" }
    expect run_command("plant").exit_code == 2
    expect run_command("--help").stdout.contains("usage")
  })
}

test "a reader that goes away ends the tool with 141" with scenarios {
  with_tool(() => {
    process = start_command("plant week")
    process.close_output()
    expect process.wait_for_exit(1m) == 141
  })
}

test "damaged records are refused or paid exactly, and never crash" (
  position: u16,
  new_byte: u8,
  is_plant: Bool,
) {
  var plant_bytes = copy example_plant_json.bytes, week_bytes = copy example_week_json.bytes
  edit damaged = if is_plant { plant_bytes } else { week_bytes }
  damaged[Int(position) % damaged.size] = new_byte
  statement = team_bonus.calculate(
    json.decode_strict<Plant>(plant_bytes),
    json.decode_strict<Week>(week_bytes),
  ) catch _ {
    return
  }

  expect statement.workers.sum(worker => worker.total) == statement.total
}

const shifts_plant_json: Str = embed "../examples/two_shifts/plant.json"
const shifts_week_json: Str = embed "../examples/two_shifts/week.json"
const shifts_statement_text: Str = embed "../examples/two_shifts/statement.txt"

fn run_two_shifts(week: Str) -> CommandResult {
  write_file("plant", shifts_plant_json)
  write_file("week", week)
  run_command("plant week")
}

test "the example with two shifts explains each step" with scenarios {
  with_tool(() => {
    expect run_two_shifts(shifts_week_json) == CommandResult { stdout: shifts_statement_text }
  })
}

test "a report with a negative count, or no minutes, is refused as it's read" with scenarios {
  with_tool(() => {
    expect run_two_shifts(shifts_week_json.replace(`"Sedan": 55`, `"Sedan": -55`))
      == refusal(`week: "shift_reports[1].vehicles.Sedan": can't be negative`)
    expect run_two_shifts(
      shifts_week_json.replace(`05 14:00", "vehicles"`, `05 06:00", "vehicles"`)
    ) == refusal(`week: "shift_reports[2]": must end after it begins`)
  })
}

test "a report's overtime is true, false or left out" with scenarios {
  with_tool(() => {
    marked =
      shifts_statement_text.replace("05 06:00 for 480 min:", "05 06:00 for 480 min, overtime:")
    (value, expected) = each(
      ("true", CommandResult { stdout: marked }),
      ("false", CommandResult { stdout: shifts_statement_text }),
      ("1", refusal(`week: "shift_reports[2].overtime": must be true or false`)),
      ("null", refusal(`week: "shift_reports[2].overtime": is null`)),
    )

    field = `05 14:00", "overtime": ` + value + `, "vehicles"`
    expect run_two_shifts(shifts_week_json.replace(`05 14:00", "vehicles"`, field)) == expected
  })
}

fn with_grace(plant: Str, minutes: Str) -> Text {
  plant.replace(`"teams"`, `"grace_minutes": ` + minutes + `, "teams"`)
}

test "a grace is a whole number of minutes, from 0 to 60" with scenarios {
  with_tool(() => {
    (minutes, expected) = each(
      ("0", CommandResult { stdout: example_statement_text }),
      ("60", CommandResult { stdout: example_statement_text }),
      ("61", refusal(`plant: "grace_minutes": must be 0 to 60`)),
      ("-1", refusal(`plant: "grace_minutes": must be 0 to 60`)),
      ("2.5", refusal(`plant: "grace_minutes": must be a whole number`)),
    )

    write_file("plant", with_grace(example_plant_json, minutes))
    expect run_command("plant week") == expected
  })
}
