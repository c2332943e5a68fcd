const home = Scent.pure(:cedar)

fn with_cedar(share: water.Percent) -> Scent { Scent { shares: [share, 100 - share, 0, 0, 0, 0] } }

// Returns the arm that's chosen, and how many casts that took.
fn choose(first_bank: Side, left: Scent, right: Scent) -> (Side, Int) {
  var search = Search(first_bank)
  loop {
    if search.verdict() is some(side) { return (side, search.casts) }
    search.sniff(home, if search.next_bank == :left { left } else { right })
  }
}

test "a strong scent takes one cast to each bank" (first_bank: Side) {
  expect choose(first_bank, with_cedar(90), with_cedar(10)) == (:left, 2)
  expect choose(first_bank, with_cedar(10), with_cedar(90)) == (:right, 2)
}

test "a fainter difference takes more casts" (first_bank: Side) {
  expect choose(first_bank, with_cedar(0), with_cedar(30)) == (:right, 4)
  expect choose(first_bank, with_cedar(35), with_cedar(30)) == (:left, 8)
}

test "with nothing to go on, a fish takes the arm that it ended up beside" (first_bank: Side) {
  expect choose(first_bank, with_cedar(0), with_cedar(0)) == (first_bank.opposite(), 8)
}
