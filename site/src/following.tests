// Following one family with the camera. A tab opens a fifth of a second into the year.
import random
import shading { Vec2, vec2 }
import test_tabs { BoundingBox, BrowserTab, becomes_true, css, wait }
import ./clock { Pace }
import ./looking {
  brightness, canvas, commonest, hue_of, hues_along, is_inside, open_unseen, open_world, skip,
}
import ./rules/map { Reach }
import ./rules/runs { Run }
import ./rules/water { Dye }
import ./scene/course
import ./twin { Twin }

// looking.tests says why each test sets a time limit.
with test_tabs

const card = css(".story")
const ring_radius = 2.4

// A tab, and a twin of its world that keeps in step and says where the family is.
type Visit { tab: BrowserTab, twin: Twin, ticks_per_frame: Int = 6, family: Int = 0 }

fn Visit.new(width: Int, height: Int) -> Visit {
  tab = open_unseen()
  tab.resize(width, height)
  Visit { tab, twin: Twin() }
}

fn Visit.play(edit self, frames: Int) {
  wait(100ms * frames)
  @twin.catch_up(frames * @ticks_per_frame)
}

fn Visit.play_until(edit self, seconds: Int) {
  @play((seconds * 60 - @twin.valley.now).ceil_div(@ticks_per_frame))
}

fn Visit.set_pace(edit self, pace: Pace) {
  @tab.click(pace.label)
  @ticks_per_frame = (6.0 * pace.speed).to_int_clamped()
}

fn Visit.pick(edit self, dye: Dye) {
  @tab.click("Follow a fish from {dye.label}")
  @family =
    Run { dyes: [dye] }.next_to_climb(@twin.valley.lives)?.id else panic("the run has died out")
}

// A name is given its spring's pixel, so two of them show where the camera is, and how close.
fn spring_pixel(tab: BrowserTab, dye: Dye) -> Vec2 {
  style = tab.attribute(css(".spring-name.{dye.name}"), "style") else panic("it has no place")
  vec2(pixels_after("--x: ", style), pixels_after("--y: ", style))
}

fn pixels_after(name: Str, style: Str) -> F32 {
  F32(style.cut_text(name).1?.cut('p').0.to_float() else panic("no {name} in {style}"))
}

const cedar_spring = course.station(:cedar_upper, 0).at
const slate_spring = course.station(:slate_upper, 0).at

fn pixels_per_unit(tab: BrowserTab) -> F32 {
  (spring_pixel(tab, :slate).y - spring_pixel(tab, :cedar).y) / (slate_spring.y - cedar_spring.y)
}

// The square round her ring, in the window.
fn Visit.ring(self) -> BoundingBox {
  life = @twin.valley.find(@family) else panic("the family has died out")
  body = @twin.bodies.body_of(life) else panic("her young are stranded")
  unit = pixels_per_unit(@tab)
  corner = (spring_pixel(@tab, :cedar) + (body.at - cedar_spring - ring_radius) * unit).to_f64()
  width = 2.0 * ring_radius * F64(unit)
  BoundingBox { x: corner.x, y: corner.y, width, height: width }
}

fn Visit.expect_in_sight(self, clear_of: Str = ".story, .spring-name") {
  (ring, boxes) = (@ring(), @tab.bounding_boxes(css("canvas, {clear_of}")))
  expect boxes.size > 1 and is_inside(ring, boxes[0])
  expect not boxes[1..].any(box => box.overlaps(ring))
}

// This takes a frame, and finds the ring's top and bottom in the picture itself.
fn Visit.expect_ring_drawn(edit self) {
  looking.look(@tab)
  @twin.catch_up(@ticks_per_frame)
  @expect_in_sight()
  ring = @ring()
  for y in [ring.y, ring.y + ring.height] {
    color = @tab.color_at(canvas, ring.x + ring.width / 2.0, y)
    expect hue_of(color) == :gray and brightness(color) > 180
  }
}

test "a fish that's followed has a ring, a card and a close-up, and other dyes fade" {
  set_time_limit(48m)
  tab = open_world()
  tab.click("Follow a fish from Snow")
  expect tab.texts(css(".memory")) == ["100% Snow"]
  expect tab.is_visible("Generation 1") and tab.is_visible("She swims upstream.")
  [fat_at_mouth] = gauges(tab) else panic("there should be one gauge")

  expect becomes_true(10s, () => tab.has_text(css(".doing"), "casts from bank to bank"))
  expect becomes_true(10s, () => tab.has_text(css(".doing"), "She takes the left arm."))
  [fat, left, right] = gauges(tab) else panic("there should be three gauges")
  expect fat < fat_at_mouth and left > right

  // While time stands still, the camera comes to rest with the fish in the middle.
  tab.click("Pause")
  skip(tab, 3s)
  box = tab.bounding_box(looking.canvas)
  (x, y, unit) = (box.width / 2.0, box.height / 2.0, box.height / 42.0)
  ring = tab.color_at(looking.canvas, x, y - 2.4 * unit)
  expect hue_of(ring) == :gray and brightness(ring) > 220
  across = List.filled_by(
    12,
    k => hue_of(tab.color_at(looking.canvas, x + 12.0 * unit, y + F64(k + 4) * unit)),
  )
  expect across.has(:cyan) and across.count(hue => hue is :pink | :blue) <= 2

  tab.click("Stop following")
  skip(tab, 3s)
  expect tab.is_visible("The Smell of Home")
  expect commonest(hues_along(tab, :heather_upper, 4, 12)) == :pink
}

fn gauges(tab: BrowserTab) -> List<Int> {
  tab.texts(css(".gauge")).filter_map(text => text.to_int())
}

test "on a phone, a Cedar fish is in sight as she digs, and so are her eggs and her young" {
  set_time_limit(48m)
  var visit = Visit(390, 800)
  visit.play_until(5)
  visit.pick(:cedar)
  for (seconds, words) in [(33, "She digs her nest."), (40, "Her eggs lie"), (56, "Her young")] {
    visit.play_until(seconds)
    expect visit.tab.has_text(css(".doing"), words)
    for (width, height) in [(390, 664), (320, 568), (390, 800)] {
      visit.expect_ring_drawn()
      visit.tab.resize(width, height)
    }
  }
}

test "on a phone held sideways, a Moss fish is in sight from two seconds on, until she spawns" {
  set_time_limit(48m)
  var visit = Visit(844, 390), frames_with_whiffs = 0
  visit.pick(:moss)
  visit.play_until(2)
  while not visit.tab.is_visible("Her eggs lie in the gravel.") {
    visit.expect_in_sight()
    if visit.tab.is_visible("Left bank") { frames_with_whiffs += 1 }
    visit.play(1)
  }

  expect frames_with_whiffs > 20
}

test "every run's family is in sight from the sea to its nest and back, in any window at any pace" {
  set_time_limit(48m)
  var visit = Visit(320, 550), rng = random.new(1), families_back_at_sea = 0
  for dye in Dye.all {
    visit.set_pace(Pace.all[Int(dye) % 3])
    visit.pick(dye)
    generation = visit.twin.valley.find(visit.family)?.generation
    visit.play(if visit.ticks_per_frame > 6 { 5 } else { 20 })
    visit.expect_in_sight()

    for frame in 0..1000 {
      if frame % 10 == 0 {
        (width, height) = looking.any_window(edit rng)
        visit.tab.resize(width, height)
        visit.set_pace([Pace.paused, :usual, :fast, :fast, :fast, :fast][rng.below(6)])
      }

      visit.play(1)
      life = visit.twin.valley.find(visit.family) else break
      visit.expect_in_sight()
      if life.generation != generation {
        families_back_at_sea += 1
        break
      }
    }
  }

  expect families_back_at_sea >= 3
}

type Control = wheel | pinch | keys

// The pointers keep to the bottom of the picture, where the card never is.
fn zoom(tab: BrowserTab, control: Control, is_closer: Bool) {
  y = tab.bounding_box(canvas).height - 20.0
  match control {
    :wheel => {
      tab.point_at(canvas, 100.0, y)
      tab.scroll_by(canvas, 0.0, if is_closer { -100.0 } else { 100.0 })
    }
    :pinch => {
      tab.finger_down(canvas, 100.0, y)
      tab.finger_down(canvas, 200.0, y, finger: 2)
      tab.finger_move(canvas, if is_closer { 230.0 } else { 170.0 }, y, finger: 2)
      tab.finger_up(finger: 2)

      // Fingers seldom lift together, or cleanly.
      tab.finger_move(canvas, 104.0, y - 3.0)
      tab.finger_up()
    }
    :keys => tab.press_in(canvas, if is_closer { "+" } else { "-" })
  }
}

fn is_about(found: F32, wanted: F32) -> Bool { (found / wanted - 1).abs() < 0.01 }

fn watch_cedar_dig(width: Int, height: Int) -> Visit {
  var visit = Visit(width, height)
  visit.play_until(5)
  visit.pick(:cedar)
  visit.set_pace(:fast)
  visit.play_until(33)
  visit.expect_in_sight()
  visit
}

test "after a zoom by wheel, pinch or key, the camera follows her young at that closeness" {
  set_time_limit(48m)
  control = each(Control.all)
  var visit = if control == :pinch { watch_cedar_dig(390, 800) } else { watch_cedar_dig(1280, 800) }
  usual = pixels_per_unit(visit.tab)
  zoom(visit.tab, control, true)
  chosen = pixels_per_unit(visit.tab)
  expect chosen > usual * 1.1

  visit.play_until(56)
  visit.expect_ring_drawn()
  expect is_about(pixels_per_unit(visit.tab), chosen) and not visit.tab.is_visible("Find her")
}

test "any run of zooms keeps her in sight, at the closeness where the last one left the view" {
  set_time_limit(48m)
  var visit = Visit(320, 550), rng = random.new(1), limits_met = Set<Bool>()
  visit.pick(:iron)
  visit.set_pace(:fast)
  visit.play(5)
  for round in 0..24 {
    (width, height) = looking.any_window(edit rng)
    visit.tab.resize(width, height)
    visit.play(1)

    // Six rounds go in and six go out, to reach both limits.
    (before, is_closer) = (pixels_per_unit(visit.tab), round / 6 % 2 == 0)
    for _ in 0..=rng.below(3) { zoom(visit.tab, Control.all[rng.below(3)], is_closer) }
    chosen = pixels_per_unit(visit.tab)
    if is_about(chosen, before) {
      limits_met.add(is_closer)
    } else {
      expect (chosen > before) == is_closer
    }

    for _ in 0..4 {
      visit.play(1)
      visit.expect_in_sight(clear_of: ".story")
    }

    expect is_about(pixels_per_unit(visit.tab), chosen)
  }

  expect limits_met.size == 2
}

fn drag(tab: BrowserTab) {
  y = tab.bounding_box(canvas).height - 20.0
  tab.point_at(canvas, 200.0, y)
  tab.pointer_down()
  tab.point_at(canvas, 140.0, y - 30.0)
  tab.pointer_up()
}

test "a drag lets go of her, and Find her follows the same family again, even while paused" {
  set_time_limit(48m)
  var visit = watch_cedar_dig(1280, 800)
  usual = pixels_per_unit(visit.tab)
  expect not visit.tab.is_visible("Find her")
  drag(visit.tab)
  zoom(visit.tab, :wheel, true)
  left_at = spring_pixel(visit.tab, :cedar)
  visit.play_until(56)
  expect spring_pixel(visit.tab, :cedar) == left_at
  expect not is_inside(visit.ring(), visit.tab.bounding_box(canvas))

  visit.set_pace(:paused)
  visit.tab.click("Find her")
  visit.play(19)
  visit.expect_ring_drawn()
  expect visit.tab.is_visible("Generation 1") and visit.tab.has_text(css(".doing"), "Her young")
  expect not visit.tab.is_visible("Find her") and is_about(pixels_per_unit(visit.tab), usual)
}

test "an arrow or a finger lets go of her too, keys can find her, and the world isn't changed" {
  set_time_limit(48m)
  var visit = Visit(320, 550)
  tab = copy visit.tab
  visit.pick(:moss)
  visit.play_until(5)
  visit.set_pace(:paused)
  (usual, before, card_before) = (pixels_per_unit(tab), tab.screen(), tab.bounding_box(card))
  zoom(tab, :keys, true)
  tab.press("down")
  expect tab.bounding_box(card) == card_before
  looking.work_by_keys(tab, "Find her")
  expect tab.is_focused(card)
  visit.play(20)
  visit.expect_in_sight()
  expect is_about(pixels_per_unit(tab), usual)

  // The finger that's left from a pinch goes on to drag.
  tab.finger_down(canvas, 100.0, 340.0)
  tab.finger_down(canvas, 200.0, 340.0, finger: 2)
  tab.finger_move(canvas, 230.0, 340.0, finger: 2)
  tab.finger_up(finger: 2)
  expect not tab.is_visible("Find her")
  tab.finger_move(canvas, 140.0, 340.0)
  tab.finger_up()
  tab.click("Find her")
  expect tab.screen() == before

  // Picking a run takes hold again, of its next fish to climb.
  drag(tab)
  visit.pick(:moss)
  visit.play(20)
  visit.expect_in_sight()
  expect not tab.is_visible("Find her")
}

// The pixels by which the camera has moved either of two springs from where they were.
fn distance_from(springs: [Vec2], tab: BrowserTab) -> F32 {
  max(
    (spring_pixel(tab, :cedar) - springs[0]).length(),
    (spring_pixel(tab, :slate) - springs[1]).length(),
  )
}

test "0 shows the whole river without letting go of her, and so does Stop following" {
  set_time_limit(48m)
  tab = open_unseen()
  tab.resize(1280, 800)
  tab.click("Pause")
  wait(100ms)
  opening = [spring_pixel(tab, :cedar), spring_pixel(tab, :slate)]
  tab.focus(canvas)
  for key in ["+", "+", "right"] { tab.press(key) }
  expect distance_from(opening, tab) > 100
  tab.press("0")
  expect distance_from(opening, tab) < 0.01

  tab.click("Follow a fish from Moss")
  wait(3s)
  tab.press_in(canvas, "0")
  wait(3s)
  picture = tab.bounding_box(canvas)
  expect tab.bounding_boxes(css(".gate")).all(button => is_inside(button, picture))
  expect is_about(pixels_per_unit(tab), F32(picture.height) / 100)
  expect tab.is_visible(card) and not tab.is_visible("Find her")

  for key in ["+", "right"] { tab.press(key) }
  expect tab.is_visible("Find her")
  tab.click("Stop following")
  wait(4s)
  expect distance_from(opening, tab) < 0.01
}
