// Which teams may list the same station.
import ./bonus { calculate }
import ./checks { check_records }
import ./problems { Problem }
import ./records { Station }
import ./samples {
  bonuses, refusal_of, sample_plant, sample_week, station, two_shift_plant, two_shift_week,
  with_team_a3,
}

test "two teams can't both earn a station's minutes" {
  var plant = sample_plant()
  plant.teams[1].stations[0].name = "Doors"
  expect check_records(plant, sample_week()) fails Problem.repeated_station("Doors")
}

test "a station is shared only by teams that each have a different shift" {
  var plant = with_team_a3(each<Text?>("Day", "Evening", none))
  if each(false, true) { plant.teams.reverse() }
  expect calculate(plant, two_shift_week()) fails Problem.repeated_station("Doors")
}

test "a team with a shift can't list a station twice" {
  var plant = two_shift_plant()
  plant.teams[0].stations.push(station("Doors"))
  expect calculate(plant, two_shift_week()) fails Problem.repeated_station("Doors")
}

test "a third shift may share a station, with its standards in any order" {
  reordered = Station { name: "Doors", standard_minutes: Map.of_pairs([("SUV", 8), ("Sedan", 6)]) }
  statement = calculate(with_team_a3("Night", each(station("Doors"), reordered)), two_shift_week())
  expect bonuses(statement) == [5280, 5280, 5280, 5280, 0] and statement.total == 21_120
}

test "a shared station has the same standards in each team, even for a model that wasn't built" {
  sedans_only = Station { name: "Doors", standard_minutes: Map.of_pairs([("Sedan", 6)]) }
  doors = each(station("Doors", sedan: 6.5), station("Doors", suv: 8.001), sedans_only)
  expect refusal_of(with_team_a3("Night", doors), two_shift_week())
    == `station "Doors" doesn't have the same standard minutes in each team that lists it`
}
