// The page's world is the same on every visit, so a twin of it can tell a test where to look.
import shading { Vec2 }
import ./rules/life { Life }
import ./rules/valley { Valley }
import ./scene/swimmers { Swimmers }

pub data Twin { valley: Valley, bodies: Swimmers }

// The world of a tab that has just been opened. It ran for 70 seconds before the page showed it,
// and has had two frames of six ticks since.
pub fn Twin.new() -> Twin {
  valley = Valley(1, lead_in: 70 * 60)
  var twin = Twin { valley, bodies: Swimmers(valley) }
  twin.catch_up(2 * 6)
  twin
}

pub fn Twin.catch_up(edit self, ticks: Int) {
  for _ in 0..ticks {
    @valley.tick()
    @bodies.catch_up(@valley)
  }
}

// Each life that has no other near it, and where it is.
pub fn Twin.lone_lives(self) -> List<(Life, Vec2)> {
  all = @valley.lives.filter_map(life => (life, (try @bodies.body_of(life)).at))
  all.filter(((_, at)) => all.count(((_, other)) => (other - at).length() < 2) == 1)
}
