import random { Rng }
import test_tabs { BrowserTab, becomes_true, css, wait }
import ./looking { hurry, open_unseen, opening_time }
import ./rules/fixtures { estuary_jam }
import ./rules/map { Gate, Reach }
import ./rules/salmon { Fry }
import ./rules/water { Dye, Water }

test "the card doesn't say that a fish takes a channel that has since run dry" {
  var waters = River(), rng = random.new(1)
  waters.work_gate(:snow)
  waters.settle()
  var climber = Climber(Fry.hatch(Water { drops: [20, 80, 0, 0, 0, 0] }).grown(9000), edit rng)
  while climber.place.reach != :cedar_lower or climber.search.verdict() is none {
    climber.advance(waters, edit rng)
  }

  expect climbing(climber, waters) == "She takes the right arm."
  waters.work_gate(:snow)
  waters.settle()
  expect climbing(climber, waters) == "She swims upstream."
}

fn reach_entered(take climber: Climber, waters: River, edit rng: Rng) -> Reach {
  start = copy climber.place.reach
  while climber.place.reach == start and climber.activity is not :spawning(_) {
    climber.advance(waters, edit rng)
  }

  climber.place.reach
}

fn arm_named(climber: Climber, waters: River) -> Reach? {
  :fork(left, right) = climber.place.reach.head() else return none
  match climbing(climber, waters) {
    "She takes the left arm." => left
    "She takes the right arm." => right
    else => none
  }
}

test "an arm that the card names is the one that she enters, with the gates open or since shut" {
  var open = River(), rng = random.new(1), arms_named = 0
  for gate in Gate.all { open.work_gate(gate) }
  open.settle()
  (rivers, dye) = ([open, River()], each(Dye.all))

  for _ in 0..100 {
    var climber = Climber(Fry.hatch(Water.pure(dye, 1)).grown(9000), edit rng)
    while climber.activity is not :spawning(_) {
      climber.advance(open, edit rng)
      for waters in rivers {
        named = arm_named(climber, waters) else continue
        expect reach_entered(climber, waters, edit rng) == named
        arms_named += 1
      }
    }
  }

  expect arms_named >= 100
}

// ## Whole stories, as the card tells them

// looking.tests says why each of these sets a time limit.

fn doing_on(tab: BrowserTab) -> Text { tab.texts(css(".doing")).join("") }

fn home_on(tab: BrowserTab) -> Text { tab.texts(css(".memory")).join("") }

test "a Cedar fish gets home, and her young come back looking for Cedar" with test_tabs {
  set_time_limit(48m)
  tab = open_unseen()
  hurry(tab, 5s - opening_time)
  tab.click("Follow a fish from Cedar")
  hurry(tab, 19500ms - 5s)
  expect doing_on(tab) == "She fights the rapids."
  hurry(tab, 28s - 19500ms)
  expect doing_on(tab) == "It smells like home. She's looking for gravel."
  hurry(tab, 65s - 28s)
  expect doing_on(tab) == "Her young have reached salt water."
  hurry(tab, 70s - 65s)
  expect tab.is_visible("Generation 2") and doing_on(tab) == "She's fattening at sea."
  expect home_on(tab) == "100% Cedar"
}

test "a fish swims on as the season changes her blend, and ends up lost" with test_tabs {
  set_time_limit(48m)
  tab = open_unseen()
  hurry(tab, 45s - opening_time)
  tab.click("Follow a fish from Snow + Iron")
  expect home_on(tab) == "54% Snow, 45% Iron"
  hurry(tab, 65s - 45s)
  expect doing_on(tab) == "It smells like home. She's looking for gravel."
  hurry(tab, 91s - 65s)
  expect doing_on(tab) == "The stream ends, and it isn't hers. She spawns here anyway."
  hurry(tab, 110s - 91s)
  expect home_on(tab) == "100% Iron"
}

test "five logs wear a fish out, and her young remember strange water" with test_tabs {
  set_time_limit(48m)
  tab = open_unseen()
  for place in estuary_jam { looking.touch_row(tab, place) }
  tab.click("Follow a fish from Iron")

  var said: List<Text> = [doing_on(tab)]
  for _ in 0..68 {
    wait(100ms)
    if said.last() != doing_on(tab) { said.push(doing_on(tab)) }
  }

  expect said.count(words => words == "She leaps a log.") == 5
  for at, words in said {
    if words == "She leaps a log." {
      expect said[at - 1] == "She slips up the slack water below a log."
    }
  }

  hurry(tab, 35s - 7s)
  expect doing_on(tab) == "Her strength is gone. This strange water will have to do."
  hurry(tab, 50s - 35s)
  expect home_on(tab) == "31% Snow, 68% Iron"
  hurry(tab, 70s - 50s)
  expect tab.is_visible("Generation 2") and home_on(tab) == "31% Snow, 68% Iron"
}

test "winter drains the channel where a fish has nested, and her card closes" with test_tabs {
  set_time_limit(48m)
  tab = open_unseen()
  tab.click("Snow channel: Shut")
  tab.click("Follow a fish from Snow")
  hurry(tab, 35s - opening_time)
  expect doing_on(tab) == "This is the place. She digs her nest."
  hurry(tab, 39s - 35s)
  expect doing_on(tab) == "The water has drained away from her young."
  hurry(tab, 40s - 39s)
  expect tab.count(css(".story")) == 1
  tab.click("Play")
  expect becomes_true(2s, () => tab.count(css(".story")) == 0)
  expect tab.is_visible("None of her young lived to come back.")
}
