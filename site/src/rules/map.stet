// The river is cut into reaches, which run from one junction to the next. A reach is a number of
// rows long, and row 0 is at its head.
import ./climb_laws { is_just_above }
import ./water { Dye }

// What feeds a reach. `past` is the stream below a gate, and `through` is the gate's side channel.
pub type Head = spring(Dye) | fork(left: Reach, right: Reach) | past(Gate) | through(Gate)

pub table Reach   | rows: Int | rapids_from: Int? {
  estuary         | 31        | none
  north_lower     | 21        | none
  north_middle    | 24        | 11
  north_upper     | 38        | 19
  south_lower     | 39        | 18
  south_middle    | 26        | 9
  south_upper     | 20        | none
  cedar_lower     | 19        | none
  cedar_upper     | 23        | none
  snow_lower      | 23        | none
  snow_upper      | 25        | none
  iron_lower      | 28        | none
  iron_upper      | 24        | none
  moss_lower      | 16        | none
  moss_upper      | 32        | none
  heather_lower   | 24        | none
  heather_upper   | 24        | none
  slate_lower     | 19        | none
  slate_upper     | 25        | none
  snow_channel    | 43        | none
  iron_channel    | 25        | none
  long_channel    | 47        | none
  heather_channel | 49        | none
}

pub table Reach.head(self) -> Head {
  :estuary         => :fork(:north_lower, :south_lower)
  :north_lower     => :fork(:north_middle, :long_channel)
  :north_middle    => :fork(:cedar_lower, :north_upper)
  :north_upper     => :fork(:snow_lower, :iron_lower)
  :south_lower     => :fork(:south_middle, :slate_lower)
  :south_middle    => :past(:long)
  :south_upper     => :fork(:moss_lower, :heather_lower)
  :cedar_lower     => :fork(:cedar_upper, :snow_channel)
  :cedar_upper     => :spring(:cedar)
  :snow_lower      => :past(:snow)
  :snow_upper      => :spring(:snow)
  :iron_lower      => :past(:iron)
  :iron_upper      => :spring(:iron)
  :moss_lower      => :fork(:iron_channel, :moss_upper)
  :moss_upper      => :spring(:moss)
  :heather_lower   => :past(:heather)
  :heather_upper   => :spring(:heather)
  :slate_lower     => :fork(:heather_channel, :slate_upper)
  :slate_upper     => :spring(:slate)
  :snow_channel    => :through(:snow)
  :iron_channel    => :through(:iron)
  :long_channel    => :through(:long)
  :heather_channel => :through(:heather)
}

// A gate stands at the foot of the reach `above` it, and lets water into a side channel.
pub table Gate | label: Str        | above: Reach   | channel: Reach {
  snow         | "Snow channel"    | :snow_upper    | :snow_channel
  iron         | "Iron channel"    | :iron_upper    | :iron_channel
  long         | "Long channel"    | :south_upper   | :long_channel
  heather      | "Heather channel" | :heather_upper | :heather_channel
}

// The reach that this one flows on into, leaving side channels aside. The estuary has none.
pub fn Reach.below(self) -> Reach? {
  Reach.all.first_where(other => match other.head() {
    :fork(left, right) => left == self or right == self
    :past(gate) => gate.above == self
    else => false
  })
}

pub const rapids_rows = 6

pub data Place { reach: Reach, row: Int } where 0 <= row < reach.rows

pub fn Reach.top(self) -> Place { Place { reach: self, row: 0 } }

pub fn Reach.foot(self) -> Place { Place { reach: self, row: @rows - 1 } }

pub const mouth = Reach.estuary.foot()

pub fn Place.is_rapids(self) -> Bool {
  @reach.rapids_from is some(first) and first <= @row < first + rapids_rows
}

// The next place toward the sea. The mouth has none.
pub fn Place.downstream(self) -> Place? {
  claim (result is none) == (self == mouth)
  claim if result is some(below) { is_just_above(self, below) }

  if @row + 1 < @reach.rows { return Place { reach: @reach, row: @row + 1 } }
  (try @reach.below()).top()
}
