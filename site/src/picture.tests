// What the GPU draws: the land, the water and the fish.
import shading { vec2 }
import test_tabs { BrowserTab, TestColor }
import ./looking { brightness, color_at, commonest, hue_at, hue_of, hues_along, open_world, skip }
import ./rules/runs { Run }
import ./scene/course
import ./twin { Twin }

// looking.tests says why each test sets a time limit.
with test_tabs

// The colors along a line through the woods north of the river.
fn woods(tab: BrowserTab) -> List<TestColor> {
  List.filled_by(10, k => color_at(tab, vec2(36 + F32(k) * 1.5, 20)))
}

test "the world opens in autumn, and snow falls in winter" {
  set_time_limit(48m)
  tab = open_world()
  (meadow, alder) = (vec2(100, 44), vec2(27.2, 8))
  expect commonest(woods(tab).map(hue_of)) == :green
  expect hue_at(tab, alder) is :red | :amber and color_at(tab, alder).r > 90
  expect hue_at(tab, course.station(:long_channel, 20).at) == :gray
  expect color_at(tab, meadow).b < 70
  skip(tab, 36s)
  expect color_at(tab, meadow).b > 130
}

test "six dyes rise among boulders, keep to their banks below a fork, and foam down to the sea" {
  set_time_limit(48m)
  tab = open_world()
  expect commonest(hues_along(tab, :cedar_upper, 4, 20)) == :amber
  expect commonest(hues_along(tab, :snow_upper, 4, 20)) == :cyan
  expect commonest(hues_along(tab, :iron_upper, 4, 20)) == :red
  expect commonest(hues_along(tab, :moss_upper, 4, 20)) == :green
  expect commonest(hues_along(tab, :heather_upper, 4, 20)) == :pink
  expect commonest(hues_along(tab, :slate_upper, 4, 20)) == :blue
  expect commonest(hues_along(tab, :south_upper, 1, 12, offset: -2)) == :green
  expect commonest(hues_along(tab, :south_upper, 1, 12, offset: 2)) == :pink

  sea = color_at(tab, vec2(3, 85))
  expect sea.b > sea.g > sea.r

  rapids =
    List.filled_by(12, k => color_at(tab, course.station(:south_lower, 23).beside(F32(k) / 2 - 3)))
  expect rapids.any(foam => hue_of(foam) == :gray and brightness(foam) > 170)
  expect hue_at(tab, course.station(:moss_upper, -1.4).at) == :gray
}

test "each salmon is drawn where it is, brighter than the water, in the color of its home" {
  set_time_limit(48m)
  tab = open_world()
  var seen = 0
  for (life, at) in Twin().lone_lives() {
    :climbing(climber) = life.stage else continue
    color = color_at(tab, at)
    expect hue_of(color) == looking.hue_for(Run.of(climber.salmon.home).dyes[0])
    expect brightness(color) > 210
    seen += 1
  }

  expect seen >= 15
}

test "salmon wait at sea, and fry swim down to it" {
  set_time_limit(48m)
  (tab, lives) = (open_world(), Twin().lone_lives())
  (_, adult) =
    lives.first_where(((life, at)) => life.stage is :at_sea(_) and at.y > 66) else panic("no adult")
  (_, shoal) = lives.first_where(((life, _)) => life.stage is :fry(_, _)) else panic("no fry")
  expect brightness(color_at(tab, adult)) > 130
  around =
    List.filled_by(25, k => color_at(tab, shoal + vec2(F32(k % 5 - 2), F32(k / 5 - 2)) * 0.17))
  expect around.any(color => brightness(color) > 200 and min(color.r, min(color.g, color.b)) > 130)
}

// The colors down Heather's stream, this far toward each bank in turn.
fn heather_colors(tab: BrowserTab, offset: F32) -> List<TestColor> {
  List.filled_by(40, k => {
    color_at(
      tab,
      course.station(:heather_lower, 9 + F32(k) / 4).beside(offset * F32(k % 2 * 2 - 1)),
    )
  })
}

fn is_foam(color: TestColor) -> Bool { min(color.r, min(color.g, color.b)) > 150 }

test "a flood is wide and rough but keeps its dye, and a low stream bares its gravel" {
  set_time_limit(48m)
  tab = open_world()
  expect commonest(heather_colors(tab, 1.9).map(hue_of)) is some(:pink)
  expect heather_colors(tab, 3).count(color => hue_of(color) == :pink) <= 2
  expect heather_colors(tab, 1.2).count(is_foam) <= 2

  looking.hurry(tab, 44s)
  looking.look(tab)
  expect commonest(heather_colors(tab, 3).map(hue_of)) == :pink
  expect 3 <= heather_colors(tab, 1.2).count(is_foam) <= 14

  looking.hurry(tab, 74s)
  looking.look(tab)
  expect commonest(heather_colors(tab, 1.9).map(hue_of)) == :gray
  expect commonest(heather_colors(tab, 0.3).map(hue_of)) == :pink
}

test "no tree stands in the spring flood" {
  set_time_limit(48m)
  tab = open_world()
  looking.hurry(tab, 82s)
  looking.look(tab)

  // Trees are green in spring, and nothing in Snow's water is.
  for half_rows in 6..44 {
    for offset in [F32(-3.6), 3.6] {
      expect hue_at(tab, course.station(:snow_lower, F32(half_rows) / 2).beside(offset)) != :green
    }
  }

  expect commonest(woods(tab).map(hue_of)) == :green
}

test "a fish that has come home sends out a ring, and leaves orange eggs" {
  set_time_limit(48m)
  (spawner, at) = Twin().lone_lives().first_where(((life, _)) => {
    life.stage is :climbing(climber)
      and climber.activity == :spawning(:home)
      and Run.of(climber.salmon.home).dyes != [:cedar]
  }) else panic("no fish is spawning")

  (tab, center) = (open_world(), at + vec2(1, 0))
  bank = List.filled_by(16, k => center + vec2(0, 3.2 + F32(k) * 0.1))
  skip(tab, 100ms * ((spawner.ticks - spawner.ticks_done) / 6) + 1100ms)
  with_ring = bank.map(point => brightness(color_at(tab, point)))
  skip(tab, 2s)
  expect List
    .filled_by(16, k => with_ring[k] - brightness(color_at(tab, bank[k])))
    .any(fade => fade > 25)
  expect hue_at(tab, at) == :amber and color_at(tab, at).r > 220
}
