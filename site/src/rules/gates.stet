// The gates, each of which can send part of a stream down a side channel.
part of river

// An open gate takes this much of its stream.
pub const diverted_share = 55

// It takes nothing from a stream that's below this percentage of its usual volume.
const low_water = 50

pub fn River.is_open(self, gate: Gate) -> Bool { @open_gates.has(gate) }

// A gate that's `too_low` is open, but its stream can't feed the channel.
pub type GateState = shut | open | too_low

pub fn River.state_of(self, gate: Gate) -> GateState {
  if not @is_open(gate) { return :shut }
  volume = @at(gate.above.foot()).volume()
  if volume * 100 >= usual_volumes[Int(gate.above)] * low_water { :open } else { :too_low }
}

pub fn River.work_gate(edit self, gate: Gate) {
  claim every other: Gate { (@is_open(other) != old @is_open(other)) == (other == gate) }
  claim identical(self, River { ..old self, open_gates: @open_gates })

  if @is_open(gate) { @open_gates.swap_remove(gate) } else { @open_gates.add(gate) }
}

// What goes down a gate's channel, and then what stays in its stream.
fn River.divided_at(self, gate: Gate) -> (Band, Band) {
  claim every dye: Dye {
    result.0.drops_of(dye) == water_laws.diverted(self, gate, dye)
  }

  @at(gate.above.foot()).divide(if @state_of(gate) == :open { diverted_share } else { 0 })
}
