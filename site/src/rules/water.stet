// Water is counted in whole drops, and each drop keeps the dye of the spring that it rose from.

pub table Dye | label: Str {
  cedar       | "Cedar"
  snow        | "Snow"
  iron        | "Iron"
  moss        | "Moss"
  heather     | "Heather"
  slate       | "Slate"
}

pub const dye_count = 6

pub type Percent = Int where 0 <= it <= 100

// The banks are named as a fish that faces upstream would name them.
pub type Side = left | right

pub table Side.opposite(self) -> Side {
  :left  => :right
  :right => :left
}

pub data Water { drops: [Size; dye_count] = [0; dye_count] }

pub fn Water.pure(dye: Dye, volume: Size) -> Water {
  var water = Water {}
  water.drops[Int(dye)] = volume
  water
}

pub fn Water.volume(self) -> Int { @drops.sum() }

pub fn Water.joined(self, other: Water) -> Water {
  claim every dye in 0..dye_count { result.drops[dye] == @drops[dye] + other.drops[dye] }

  var sum = Water {}
  for dye in 0..dye_count { sum.drops[dye] = @drops[dye] + other.drops[dye] }
  sum
}

// Returns `part` out of every `whole` drops, and then the rest.
pub fn Water.split(self, part: Int, whole: Int) -> (Water, Water) {
  require 0 <= part <= whole and whole > 0
  claim every dye in 0..dye_count { result.0.drops[dye] + result.1.drops[dye] == @drops[dye] }
  claim every dye in 0..dye_count { result.0.drops[dye] == @drops[dye] * part / whole }

  var taken = Water {}, rest = Water {}
  for dye in 0..dye_count {
    taken.drops[dye] = @drops[dye] * part / whole
    rest.drops[dye] = @drops[dye] - taken.drops[dye]
  }

  (taken, rest)
}

// One row of a stream, from bank to bank. Below a fork its two halves smell different.
pub data Band { left: Water = Water {}, right: Water = Water {} }

pub fn Band.whole(self) -> Water {
  claim every dye in 0..dye_count { result.drops[dye] == @left.drops[dye] + @right.drops[dye] }

  @left.joined(@right)
}

pub fn Band.volume(self) -> Int {
  claim result == @left.drops.sum() + @right.drops.sum()

  @left.volume() + @right.volume()
}

pub fn Band.is_dry(self) -> Bool {
  claim result == every dye in 0..dye_count { @left.drops[dye] == 0 and @right.drops[dye] == 0 }

  @volume() == 0
}

pub fn Band.along(self, bank: Side) -> Water {
  if bank == :left { @left } else { @right }
}

pub fn Band.drops_of(self, dye: Dye) -> Int { @left.drops[Int(dye)] + @right.drops[Int(dye)] }

// Where two streams meet, each keeps to its own bank at first.
pub fn meet(left: Band, right: Band) -> Band {
  claim every dye: Dye {
    result.drops_of(dye) == left.drops_of(dye) + right.drops_of(dye)
  }

  if left.is_dry() { return right }
  if right.is_dry() { return left }
  Band { left: left.whole(), right: right.whole() }
}

// Returns the share that a side channel draws off, and then what stays in the stream.
pub fn Band.divide(self, share: Percent) -> (Band, Band) {
  claim every dye: Dye {
    result.0.drops_of(dye) + result.1.drops_of(dye) == @drops_of(dye)
  }

  (left, right) = (@left.split(share, 100), @right.split(share, 100))
  (Band { left: left.0, right: right.0 }, Band { left: left.1, right: right.1 })
}

// The two halves trade about equal volumes. At full strength, they end up smelling alike.
pub fn Band.stirred(self, strength: Percent) -> Band {
  claim every dye: Dye { result.drops_of(dye) == @drops_of(dye) }
  claim result.volume() == @volume()

  if @is_dry() { return self }
  (leaves_left, stays_left) = @left.split(strength * @right.volume(), 100 * @volume())
  (leaves_right, stays_right) = @right.split(strength * @left.volume(), 100 * @volume())
  Band { left: stays_left.joined(leaves_right), right: stays_right.joined(leaves_left) }
}
