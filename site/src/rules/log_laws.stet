// What the water may do to the logs. Like the laws of the climb, these are only for proofs.
import ./map { Place }
import ./river { Log, River, usual_volumes }

// What must never happen, even if the law below is wrong. Time takes no log from the viewer's hand,
// gives back only one that has reached the sea, and moves no lodged log but by a flood in its row.
pub spec fn is_accounted_for(before: Log, after: Log, waters: River) -> Bool {
  match before {
    :in_hand => after == :in_hand
    :lodged(place) => after == before or (after == :adrift(place) and is_flooded(waters, place))
    :adrift(place) => after != :in_hand or place == map.mouth
  }
}

// What becomes of the log with this number as the water moves on by a row. `waters` is the river
// afterward.
pub spec fn may_carry(before: Log, number: Int, waters: River) -> Bool {
  after = waters.logs[number]
  match before {
    :in_hand => after == :in_hand
    :lodged(place) => after == if is_flooded(waters, place) { :adrift(place) } else { before }
    :adrift(place) => match place.downstream() {
      none => after == :in_hand
      some(below) => after
        == if has_room(waters, below, number) { :lodged(below) } else { :adrift(below) }
    }
  }
}

// It's the top of a fork's pool, and has neither a flood nor another lodged log.
spec fn has_room(waters: River, place: Place, number: Int) -> Bool {
  place.row == 0
    and place.reach.head() is :fork(_, _)
    and not is_flooded(waters, place)
    and every other in 0..12 { other == number or waters.logs[other] != :lodged(place) }
}

// A log is astray from when it tears loose, and time never changes the row that it remembers.
pub spec fn keeps_its_row(before: River, after: River, number: Int) -> Bool {
  after.astray_from[number] == match (before.astray_from[number], before.logs[number]) {
    (some(row), _) => some(row)
    (none, :lodged(place)) if after.logs[number] != :lodged(place) => some(place)
    else => none
  }
}

// A log that has just been dropped lodges, or in a flood it's astray at once.
pub spec fn is_just_dropped(waters: River, number: Int, place: Place) -> Bool {
  if is_flooded(waters, place) {
    waters.logs[number] == :adrift(place) and waters.astray_from[number] == place
  } else {
    waters.logs[number] == :lodged(place) and waters.astray_from[number] is none
  }
}

pub spec fn is_left_alone(before: River, after: River, number: Int) -> Bool {
  after.logs[number] == before.logs[number]
    and after.astray_from[number] == before.astray_from[number]
}

pub spec fn is_flooded(waters: River, place: Place) -> Bool {
  5 * waters.at(place).volume() > 8 * usual_volumes[Int(place.reach)]
}
