// What the water and the viewer may do to the logs. Like the laws of the climb, these are only for
// proofs.
import ./map { Place }
import ./river { Log, River, Whereabouts, max_logs, usual_volumes }

// What must never happen, even if the law below is wrong. Time takes no log from the viewer's hand,
// gives back only one that has reached the sea, and moves no lodged log but by a flood in its row.
pub spec fn is_accounted_for(before: Log, after: Log, waters: River) -> Bool {
  (was, now) = (before.whereabouts, after.whereabouts)
  match was {
    :in_hand => now == :in_hand
    :lodged(place) => now == was or (now == :adrift(place) and is_flooded(waters, place))
    :adrift(place) => now != :in_hand or place == map.mouth
  }
}

// What becomes of the log with this number as the water moves on by a row. `waters` is the river
// afterward.
pub spec fn may_carry(before: Log, number: Int, waters: River) -> Bool {
  after = waters.logs[number].whereabouts
  match before.whereabouts {
    :in_hand => after == :in_hand
    :lodged(place) => after
      == if is_flooded(waters, place) { :adrift(place) } else { :lodged(place) }
    :adrift(place) => match place.downstream() {
      none => after == :in_hand
      some(below) => after
        == if has_room(waters, below, number) { :lodged(below) } else { :adrift(below) }
    }
  }
}

// It's the top of a fork's pool, and has neither a flood nor another lodged log.
spec fn has_room(waters: River, place: Place, number: Int) -> Bool {
  place.row == 0
    and place.reach.head() is :fork(_, _)
    and not is_flooded(waters, place)
    and every other in 0..12 {
      other == number or waters.logs[other].whereabouts != :lodged(place)
    }
}

// A log is astray from when it tears loose, and time never changes the row that it remembers.
pub spec fn keeps_its_row(before: River, after: River, number: Int) -> Bool {
  (was, now) = (before.logs[number], after.logs[number])
  now.astray_from == match (was.astray_from, was.whereabouts) {
    (some(row), _) => some(row)
    (none, :lodged(place)) if now.whereabouts != :lodged(place) => some(place)
    else => none
  }
}

// A log that has just been dropped lodges, or in a flood it's astray at once.
pub spec fn is_just_dropped(waters: River, number: Int, place: Place) -> Bool {
  log = waters.logs[number]
  if is_flooded(waters, place) {
    log.whereabouts == :adrift(place) and log.astray_from == place
  } else {
    log.whereabouts == :lodged(place) and log.astray_from is none
  }
}

pub spec fn is_left_alone(before: River, after: River, number: Int) -> Bool {
  after.logs[number] == before.logs[number]
}

// The log with this number has gone `to` somewhere, and the others are where they were.
pub spec fn changes_only(before: [Log], after: [Log], number: Int, to: Whereabouts) -> Bool {
  every other in 0..max_logs {
    after[other].whereabouts == if other == number { to } else { before[other].whereabouts }
  }
}

// There's a log in hand that isn't astray.
pub spec fn has_fresh_log(waters: River) -> Bool {
  any number in 0..max_logs {
    waters.logs[number].whereabouts == :in_hand and waters.logs[number].astray_from is none
  }
}

pub spec fn is_flooded(waters: River, place: Place) -> Bool {
  5 * waters.at(place).volume() > 8 * usual_volumes[Int(place.reach)]
}
