// How scents look.
import shading { Rgb, Vec2, Vec3, black, exp, noise, smoothstep, srgb, vec2, vec3 }
import ../rules/scent { Scent }
import ../rules/water { Dye, dye_count }

pub table hex_of(dye: Dye) -> u32 {
  :cedar   => 0xffb52e
  :snow    => 0x4fe0ff
  :iron    => 0xff4d3d
  :moss    => 0x78e645
  :heather => 0xff6bd8
  :slate   => 0x8078ff
}

pub const colors: [Rgb; dye_count] = all_colors()

const unnoticed = srgb(0x66717a)

fn all_colors() -> [Rgb; dye_count] {
  var all = [black; dye_count]
  for dye in Dye.all { all[Int(dye)] = srgb(hex_of(dye)) }
  all
}

// A scent for a shader: the shares, from 0 to 1, of the three northern dyes and the three southern.
pub data Tint { north: Vec3 = Vec3.zero(), south: Vec3 = Vec3.zero() }

pub const all_dyes = Tint { north: vec3(1, 1, 1), south: vec3(1, 1, 1) }

pub fn Tint.of(scent: Scent) -> Tint {
  [a, b, c, d, e, f] = scent.shares
  Tint { north: vec3(F32(a), F32(b), F32(c)) / 100, south: vec3(F32(d), F32(e), F32(f)) / 100 }
}

pub fn Tint.mix(self, other: Tint, t: F32) -> Tint {
  Tint { north: @north.mix(other.north, t), south: @south.mix(other.south, t) }
}

inline fn Tint.shares(self) -> [F32; dye_count] {
  [@north.x, @north.y, @north.z, @south.x, @south.y, @south.z]
}

// Six colors that were simply averaged would make gray. So the dyes are drawn as threads that wind
// round each other, and each takes up about its own share of the water. They lie along x. A dye
// that isn't part of the `sought` scent is left almost clear.
pub fn Tint.marbled(self, at: Vec2, sought: Tint) -> Rgb {
  var sum = black, total: F32 = 0.0001
  for dye in 0..dye_count {
    thread = noise(at * vec2(0.1, 1.15) + vec2(17.3, 41.7) * F32(dye + 1))
    weight = @shares()[dye].powi(3) * exp(thread * 14)
    sum += unnoticed.mix(colors[dye], smoothstep(0, 0.1, sought.shares()[dye])) * weight
    total += weight
  }

  sum / total
}

// The dyes side by side, each as wide as its share, as `along` goes from 0 to 1.
pub fn Tint.banded(self, along: F32) -> Rgb {
  var color = black, start: F32 = 0, is_bare = true
  for dye in 0..dye_count {
    if @shares()[dye] > 0.04 and (along >= start or is_bare) {
      (color, is_bare) = (colors[dye], false)
    }

    start += @shares()[dye]
  }

  color
}

// From 0 to 1, how thick the dye lies at a point of the same pattern.
pub fn billows(at: Vec2) -> F32 {
  smoothstep(0.15, 0.9, noise(at * vec2(0.17, 1.3)) * 0.6 + noise(at * vec2(0.22, 3.1)) * 0.4)
}
