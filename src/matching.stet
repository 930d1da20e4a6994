// Shares out places, such as sidings, when not every place suits everyone who wants one.

// Returns who holds each place. As many as possible get one, and the earlier are served first.
pub fn share_out(wanting: Size, places: Size, suits: fn(Size, Size) -> Bool) -> List<Size?> {
  claim result.size == places
  claim every place, holder in result {
    if holder is some(who) { who < wanting and suits(who, place) }
  }

  var holders = List<Size?>.filled(places, none), tried = List.filled(places, false)
  for who in 0..wanting {
    // A search that fails moves nobody, so the places that it tried are still dead ends.
    if seat(who, wanting, edit holders, edit tried, suits) { tried = List.filled(places, false) }
  }

  holders
}

// Finds a free place, or else one whose holder can move to another.
fn seat(
  who: Size,
  wanting: Size,
  edit holders: List<Size?>,
  edit tried: List<Bool>,
  suits: fn(Size, Size) -> Bool,
) -> Bool {
  proved require who < wanting and tried.size == holders.size
  proved require every place, holder in holders {
    if holder is some(other) { other < wanting and suits(other, place) }
  }

  claim holders.size == (old holders).size and tried.size == holders.size
  claim every place, holder in holders {
    if holder is some(other) { other < wanting and suits(other, place) }
  }

  for place in 0..holders.size {
    if holders[place] is none and suits(who, place) {
      holders[place] = who
      return true
    }
  }

  for place in 0..holders.size {
    if tried[place] or not suits(who, place) { continue }
    tried[place] = true
    if holders[place] is some(other) and seat(other, wanting, edit holders, edit tried, suits) {
      holders[place] = who
      return true
    }
  }

  false
}
