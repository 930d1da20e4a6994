// Shares out places, such as sidings, when not every place suits everyone who wants one.

pub spec fn times_held(holders: [Size?], who: Int) -> Int {
  holders.count(holder => holder is some(other) and other == who)
}

// Returns who holds each place. As many as possible get one, and the earlier are served first.
pub fn share_out(wanting: Size, places: Size, suits: fn(Size, Size) -> Bool) -> List<Size?> {
  claim result.size == places
  claim every place, holder in result {
    if holder is some(who) { who < wanting and suits(who, place) }
  }

  claim every who in 0..wanting { times_held(result, who) <= 1 }

  // Nobody goes without while a place that suits them is free.
  claim every who in 0..wanting {
    every place, holder in result {
      if holder is none and times_held(result, who) == 0 { not suits(who, place) }
    }
  }

  var holders = List<Size?>.filled(places, none), tried = List.filled(places, false)
  for who in 0..wanting {
    invariant every other in 0..wanting { times_held(holders, other) <= Int(other < who) }
    invariant every other in 0..who {
      every place, holder in holders {
        if holder is none and times_held(holders, other) == 0 { not suits(other, place) }
      }
    }

    // A search that fails moves nobody, so the places that it tried are still dead ends.
    if seat(who, wanting, edit holders, edit tried, suits) { tried = List.filled(places, false) }
  }

  holders
}

// Finds a free place, or else one whose holder can move to another.
fn seat(
  who: Size,
  wanting: Size,
  edit holders: List<Size?>,
  edit tried: List<Bool>,
  suits: fn(Size, Size) -> Bool,
) -> Bool {
  proved require who < wanting and tried.size == holders.size
  proved require every place, holder in holders {
    if holder is some(other) { other < wanting and suits(other, place) }
  }

  claim holders.size == (old holders).size and tried.size == holders.size
  claim every place, holder in holders {
    if holder is some(other) { other < wanting and suits(other, place) }
  }

  // The others keep a place each, though it may be another one.
  claim every other in 0..wanting {
    times_held(holders, other) == times_held(old holders, other) + Int(result and other == who)
  }

  claim result or holders == old holders
  claim every place, holder in holders {
    if holder is none {
      (old holders)[place] is none and (result or not suits(who, place))
    }
  }

  // The searches that are waiting for this one find their places as they left them.
  claim every place, holder in old holders {
    if (old tried)[place] {
      tried[place] and (holder is none or holders[place] == holder)
    }
  }

  for place in 0..holders.size {
    if holders[place] is none and suits(who, place) {
      holders[place] = who
      return true
    }
  }

  for place in 0..holders.size {
    invariant holders == old holders and tried.size == holders.size
    invariant every at, was_tried in old tried { tried[at] or not was_tried }

    if tried[place] or not suits(who, place) { continue }
    tried[place] = true
    if holders[place] is some(other) and seat(other, wanting, edit holders, edit tried, suits) {
      holders[place] = who
      return true
    }
  }

  false
}
