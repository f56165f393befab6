// Refuses a plant in which a station's work could be earned twice, or at two standards.
part of checks

// A station as one team lists it, with that team's shift.
pub data Listing { shift: Text?, station: Station }

pub spec fn listings_of(teams: [Team]) -> [Listing] {
  teams.flat_map(team => team.stations.map(station => Listing { shift: team.shift, station }))
}

spec fn are_on_different_shifts(a: Listing, b: Listing) -> Bool {
  a.shift is not none and b.shift is not none and a.shift != b.shift
}

pub spec fn shares_only_across_shifts(listings: [Listing]) -> Bool {
  every later, b in listings {
    every a in listings[..later] {
      if a.station.name == b.station.name {
        are_on_different_shifts(a, b) and a.station.standard_minutes == b.station.standard_minutes
      }
    }
  }
}

fn check_stations(teams: [Team]) {
  claim succeeds == shares_only_across_shifts(listings_of(teams))
  claim if fails Problem(problem) { is_in_listings(problem, listings_of(teams)) }

  listings =
    teams.flat_map(team => team.stations.map(station => Listing { shift: team.shift, station }))
  var positions_by_station = Map<Text, List<Size>>()
  for later, listing in listings {
    invariant shares_only_across_shifts(listings[..later])
    invariant every earlier in 0..later {
      positions_by_station.get(listings[earlier].station.name) is some(seen) and seen.has(earlier)
    }

    invariant every name, seen in positions_by_station {
      every earlier in seen { earlier < later and listings[earlier].station.name == name }
    }

    edit positions = positions_by_station.get_or_insert(listing.station.name, [])
    for earlier in positions { check_sharing(listings[earlier], listing) }
    positions.push(later)
  }
}

fn check_sharing(a: Listing, b: Listing) {
  if a.shift is none or b.shift is none or a.shift == b.shift {
    fail Problem.repeated_station(b.station.name)
  }

  if a.station.standard_minutes != b.station.standard_minutes {
    fail Problem.standards_differ(b.station.name)
  }
}
