// Each reach is drawn as a ribbon, from the very water that the fish smell.
import gpu
import graphics { RenderPass }
import shading { Rgba, Vec2, abs, mix, noise, rgb, saturate, smoothstep, vec2 }
import ../rules/calendar { ticks_per_second }
import ../rules/effort { going_at }
import ../rules/map { Place, Reach }
import ../rules/river { River }
import ../rules/scent { Scent }
import ../rules/valley { Valley, ticks_per_row }
import ./course { Station }
import ./dyes { Tint }
import ./light { Light, rough_noise }
import ./surface

pub const current = F32(ticks_per_second) / ticks_per_row

// A ribbon reaches this many rows past each end, where it fades into its neighbors.
const overlap = 3

// It also reaches this far up each bank, where its weight dies away.
const margin = 2

// What's flowing past a line across a stream. `seam` is where the water of the two banks meets,
// from -1 at the left bank to 1 at the right. `spate` is 1 in a flood.
data Flow { left: Tint, right: Tint, seam: F32, half_width: F32, foam: F32, calm: F32, spate: F32 }

fn Flow.at(waters: River, place: Place) -> Flow {
  (band, going) = (waters.at(place), going_at(waters, place))
  Flow {
    left: Tint.of(Scent.of(band.left)),
    right: Tint.of(Scent.of(band.right)),
    seam: F32(band.left.volume() - band.right.volume()) / F32(max(band.volume(), 1)),
    half_width: course.wet_half_width(waters, place),
    foam: if going is :rapids | :leap { 1 } else { 0 },
    calm: if going == :slack { 1 } else { 0 },
    spate: if waters.is_in_flood(place) { 1 } else { 0 },
  }
}

fn Flow.mix(self, other: Flow, t: F32) -> Flow {
  Flow {
    left: @left.mix(other.left, t),
    right: @right.mix(other.right, t),
    seam: mix(@seam, other.seam, t),
    half_width: mix(@half_width, other.half_width, t),
    foam: mix(@foam, other.foam, t),
    calm: mix(@calm, other.calm, t),
    spate: mix(@spate, other.spate, t),
  }
}

// A rib crosses a ribbon from bank to bank. The last of a reach isn't joined to the next.
data Rib { station: Station, flow: Flow, from_sea: F32, presence: F32, is_last: Bool }

const rows_from_sea: List<Int> = Reach.all.map(rows_from_head)

fn rows_from_head(reach: Reach) -> Int {
  reach.rows + (if reach.below() is some(below) { rows_from_head(below) } else { 0 })
}

// Foam takes a few rows to die down, and calm water a few to pick up speed.
fn flows_of(reach: Reach, waters: River) -> List<Flow> {
  var flows = List.filled_by(reach.rows, row => Flow.at(waters, Place { reach, row }))
  for row in 1..reach.rows {
    flows[row].foam = mix(flows[row].foam, flows[row - 1].foam, 0.55)
    flows[row].calm = mix(flows[row].calm, flows[row - 1].calm, 0.4)
  }

  flows
}

// The rules move the water a whole row at a time, so the picture slides it there in between.
fn ribs_of(reach: Reach, world: Valley) -> List<Rib> {
  flows = flows_of(reach, world.river)
  slide = F32(world.now.floor_mod(ticks_per_row)) / ticks_per_row
  List.filled_by(reach.rows + 2 * overlap, k => {
    row = k - overlap
    (here, above) = (flows[row.clamp(0, reach.rows - 1)], flows[(row - 1).clamp(0, reach.rows - 1)])
    rows_down = F32(row) + 0.5
    Rib {
      station: course.station(reach, rows_down),
      flow: Flow { ..here.mix(above, slide), foam: here.foam, calm: here.calm },
      from_sea: F32(rows_from_sea[Int(reach)]) - rows_down,
      presence: smoothstep(
        0.5 - overlap,
        overlap - 0.5,
        min(rows_down, F32(reach.rows) - rows_down),
      ),
      is_last: row == reach.rows + overlap - 1,
    }
  })
}

// A point on a ribbon. `at.x` is the distance from the sea, and `at.y` is toward the right bank.
data Spot { at: Vec2, flow: Flow, presence: F32 }

pub fn draw(edit pass: RenderPass, world: Valley, sought: Tint, now: Light) {
  ribs = gpu.Buffer.of(Reach.all.flat_map(reach => ribs_of(reach, world)))
  camera = pass.camera
  pass.draw(
    :triangle_strip,
    4,
    ribs.size,
    :sum,
    (corner, first) => {
      if ribs.items()[first].is_last { return none }
      rib = ribs.items()[first + corner / 2]
      across = (rib.flow.half_width + margin) * (F32(corner % 2) * 2 - 1)
      spot = Spot { at: vec2(rib.from_sea, across), flow: rib.flow, presence: rib.presence }
      (camera.project(rib.station.beside(across)), spot)
    },
    (_, spot, _) => spot.color(sought, now),
  )
}

fn Spot.color(self, sought: Tint, now: Light) -> Rgba {
  // The pattern is carried downstream, and eddies that lag behind it bend its threads.
  carried = @at + vec2(now.seconds * current, 0)
  lagging = @at + vec2(now.seconds * current * 0.55, 0)
  eddy =
    (noise(lagging * vec2(0.17, 0.3)) - 0.5) * 2.4 + (noise(carried * vec2(0.5, 0.7)) - 0.5) * 0.7
  swirled = carried + vec2(0, eddy * (1 - @flow.calm * 0.25))

  side = smoothstep(-0.7, 0.7, @at.y + eddy * 0.5 - @flow.seam * @flow.half_width)
  dye = @flow.left.mix(@flow.right, side).marbled(swirled, sought)
  thickness = mix(0.06 + 0.66 * dyes.billows(swirled).powi(2), 0.12, @flow.calm * 0.7)
  water = surface.clear_water + dye * thickness

  inside = @flow.half_width - abs(@at.y)
  (heave, crests, surge) = @roughness(swirled, inside, now)
  color = (water * (1 + heave)).mix(rgb(0.75, 0.85, 0.9), max(@whiteness(now), crests))
  surface.contribution(color, inside + surge, @presence * saturate(@flow.half_width))
}

// A flood heaves, breaks in thin crests that leave its dyes in sight, and surges up its banks.
fn Spot.roughness(self, swirled: Vec2, inside: F32, now: Light) -> (F32, F32, F32) {
  if @flow.spate <= 0 { return (0, 0, 0) }
  rushing = swirled + vec2(now.seconds * current * 0.25, 0)
  swell = rough_noise((rushing * vec2(0.55, 0.8)).rotate(vec2(0.8, 0.6)))
  lace = rough_noise((rushing * vec2(1, 2.6)).rotate(vec2(0.9, -0.7)))
  surge = (swell - 0.3) * 0.8 * @flow.spate
  breaking = smoothstep(0.48, 0.68, swell) * smoothstep(0.42, 0.68, lace)
  froth = smoothstep(0.7, 0.1, inside + surge) * smoothstep(0.4, 0.65, lace)
  ((swell - 0.5) * 1.8 * @flow.spate, max(breaking * 0.75, froth * 0.45) * @flow.spate, surge)
}

fn Spot.whiteness(self, now: Light) -> F32 {
  rushing = @at + vec2(now.seconds * current * 1.6, 0)
  spray = noise(rushing * vec2(0.4, 2)) * 0.45 + rough_noise(rushing.rotate(vec2(1.6, 1.3))) * 0.55
  smoothstep(0.62, 1, spray + @flow.foam * 0.3) * saturate(@flow.foam * 3) * 0.85
}
