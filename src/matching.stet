// Shares out places, such as sidings, when not every place suits everyone who wants one.

// Those with priority have their turns in one round, and the others in the next.
const priority_round = 0
const others_round = 1

pub spec fn times_held(holders: [Size?], who: Int) -> Int {
  holders.count(holder => holder is some(other) and other == who)
}

// Returns who holds each place. As many as possible get one. Those with priority are served first,
// and then the others, each group in order. Between them they hold as few places as they can that
// aren't preferred.
pub fn share_out(
  wanting: Size,
  places: Size,
  suits: fn(Size, Size) -> Bool,
  has_priority: fn(Size) -> Bool,
  is_preferred: fn(Size) -> Bool,
) -> List<Size?> {
  claim result.size == places
  claim every place, holder in result {
    if holder is some(who) { who < wanting and suits(who, place) }
  }

  claim every who in 0..wanting { times_held(result, who) <= 1 }

  // Nobody goes without while a place that suits them is free.
  claim every who in 0..wanting {
    every place, holder in result {
      if holder is none and times_held(result, who) == 0 { not suits(who, place) }
    }
  }

  // Nobody with priority goes without for the sake of someone who has none.
  claim every who in 0..wanting {
    every place, holder in result {
      if has_priority(who) and times_held(result, who) == 0 and suits(who, place) {
        holder is some(other) and has_priority(other)
      }
    }
  }

  // Nobody makes do with another place while a preferred one that suits them is free.
  claim every place, holder in result {
    every free, other in result {
      if holder is some(who) and other is none and is_preferred(free) and suits(who, free) {
        is_preferred(place)
      }
    }
  }

  var holders = List<Size?>.filled(places, none)

  // A turn has up to two searches for a way to a free place: first to a preferred one, and then to
  // any. Each kind of search has its own dead ends, which it doesn't try.
  //
  // When a search fails, the places that it tried become dead ends, since their holders suit
  // nothing but dead ends. They stay so: a held place is never free again, and whoever moves into a
  // dead end suits nothing else either.
  var dead_for_preferred = List.filled_by(places, place => not is_preferred(place))
  var dead_for_any = List.filled(places, false)
  for round in priority_round..=others_round {
    for who in 0..wanting {
      invariant every place, holder in holders { holder is not none or not dead_for_any[place] }
      invariant every other in 0..wanting {
        times_held(holders, other) <= Int(has_had_turn(other, has_priority(other), round, who))
      }

      invariant every other in 0..wanting {
        every place, holder in holders {
          if has_had_turn(other, has_priority(other), round, who)
              and times_held(holders, other) == 0
              and suits(other, place) {
            dead_for_any[place]
              and holder is some(rival)
              and (has_priority(rival) or not has_priority(other))
          }
        }
      }

      if has_priority(who) != (round == priority_round) { continue }

      // Where there's no way to any free place, there's none to a preferred one.
      var tried_for_preferred =
        List.filled_by(places, place => dead_for_preferred[place] or dead_for_any[place])
      if seat(who, wanting, edit holders, edit tried_for_preferred, suits, is_preferred) {
        continue
      }

      dead_for_preferred = tried_for_preferred

      var tried_for_any = dead_for_any
      if seat(who, wanting, edit holders, edit tried_for_any, suits, is_preferred) { continue }
      dead_for_any = tried_for_any
    }
  }

  holders
}

spec fn has_had_turn(who: Int, has_priority: Bool, round: Int, next: Int) -> Bool {
  own_round = if has_priority { priority_round } else { others_round }
  own_round < round or (own_round == round and who < next)
}

// Gives `who` a free place, or else one whose holder can move to another, and returns whether it
// could. It skips the places that are marked in `tried`, and marks each held one that it tries.
fn seat(
  who: Size,
  wanting: Size,
  edit holders: List<Size?>,
  edit tried: List<Bool>,
  suits: fn(Size, Size) -> Bool,
  is_preferred: fn(Size) -> Bool,
) -> Bool {
  proved require who < wanting and tried.size == holders.size
  proved require every place, holder in holders {
    if holder is some(other) { other < wanting and suits(other, place) }
  }

  claim holders.size == (old holders).size and tried.size == holders.size
  claim every place, holder in holders {
    if holder is some(other) { other < wanting and suits(other, place) }
  }

  // The others keep a place each, though it may be another one.
  claim every other in 0..wanting {
    times_held(holders, other) == times_held(old holders, other) + Int(result and other == who)
  }

  claim result or holders == old holders
  claim every place, was_tried in tried { result or was_tried or not suits(who, place) }
  claim every place, holder in holders {
    if holder is none {
      (old holders)[place] is none and tried[place] == (old tried)[place]
    }
  }

  // Whoever moves to a place that isn't preferred has no free one that is.
  claim every place, holder in holders {
    every free, other in holders {
      if holder is some(moved) and other is none and is_preferred(free) and suits(moved, free) {
        is_preferred(place) or holder == (old holders)[place]
      }
    }
  }

  // The searches that are waiting for this one find their places as they left them.
  claim every place, holder in old holders {
    if (old tried)[place] {
      tried[place] and (holder is none or holders[place] == holder)
    }
  }

  for place in 0..holders.size {
    invariant every free in 0..place {
      not (holders[free] is none and is_preferred(free) and suits(who, free))
    }

    if holders[place] is none and is_preferred(place) and suits(who, place) {
      holders[place] = who
      return true
    }
  }

  for place in 0..holders.size {
    invariant every free in 0..place {
      holders[free] is not none or tried[free] or not suits(who, free)
    }

    if holders[place] is none and not tried[place] and suits(who, place) {
      holders[place] = who
      return true
    }
  }

  for place in 0..holders.size {
    invariant holders == old holders and tried.size == holders.size
    invariant every at, was_tried in old tried { tried[at] or not was_tried }
    invariant every at in 0..place { tried[at] or not suits(who, at) }
    invariant every at, holder in holders { holder is not none or tried[at] == (old tried)[at] }

    if tried[place] or not suits(who, place) { continue }
    tried[place] = true
    if holders[place] is some(other)
        and seat(other, wanting, edit holders, edit tried, suits, is_preferred) {
      holders[place] = who
      return true
    }
  }

  false
}
