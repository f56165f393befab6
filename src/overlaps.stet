// Finds two entries that count the same minute for one worker, or for one shift.
import ./clock { ClockTime }

// The minute `to` isn't part of it.
pub data Span { owner: Str, from: ClockTime, to: ClockTime }

// Finds the first span that shares a minute with an earlier one of its owner's. Returns the
// position of the first such earlier one, and then its own.
pub fn first_overlap(spans: [Span]) -> (Size, Size)? {
  claim if result is some((earlier, later)) {
    earlier < later < spans.size and share_a_minute(spans[earlier], spans[later])
  } else {
    has_no_overlap(spans)
  }

  var positions_by_owner = Map<Text, List<Size>>()
  for later, span in spans {
    invariant has_no_overlap(spans[..later])
    invariant every earlier in 0..later {
      positions_by_owner.get(spans[earlier].owner) is some(seen) and seen.has(earlier)
    }

    invariant every owner, seen in positions_by_owner {
      every earlier in seen { earlier < later and spans[earlier].owner == owner }
    }

    edit positions = positions_by_owner.get_or_insert(span.owner, [])
    if positions.first_where(at => times_overlap(spans[at], span)) is some(earlier) {
      return (earlier, later)
    }

    positions.push(later)
  }

  none
}

fn times_overlap(a: Span, b: Span) -> Bool {
  a.from.minute < b.to.minute and b.from.minute < a.to.minute
}

spec fn has_no_overlap(spans: [Span]) -> Bool {
  every later in 0..spans.size {
    every earlier in 0..later { not share_a_minute(spans[earlier], spans[later]) }
  }
}

spec fn share_a_minute(a: Span, b: Span) -> Bool {
  a.owner == b.owner and not (a.to.minute <= b.from.minute or b.to.minute <= a.from.minute)
}
