// Each life has a body in the picture, which eases after its goal and turns to face its way.
import shading { Vec2, vec2 }
import ../rules/calendar { ticks_per_second }
import ../rules/life { Life }
import ../rules/valley { Valley }
import ./dyes { Tint }
import ./paths { Goal }

// `stroke` is the angle that the tail has reached in its beat. A body keeps its `tint` after it has
// spawned, while it fades away over the nest.
pub data Body { at: Vec2, heading: Vec2 = vec2(1, 0), stroke: F32 = 0, tint: Tint = Tint {} }

// A body is found by its life's id and generation.
pub type Swimmers { bodies: Map<(Int, Int), Body> = Map() }

pub fn Swimmers.new(world: Valley) -> Swimmers {
  var swimmers = Swimmers {}
  swimmers.catch_up(world)
  swimmers
}

pub fn Swimmers.body_of(self, life: Life) -> Body? { @bodies.get((life.id, life.generation)) }

// Call this after each of the valley's ticks.
pub fn Swimmers.catch_up(edit self, world: Valley) {
  var moved = Map<(Int, Int), Body>()
  for life in world.lives {
    goal = paths.goal_of(life, world) else continue
    var body = @body_of(life) else Body.starting_at(goal)
    body.swim_toward(goal, is_straining(life))
    if life.stage.memory() is some(home) { body.tint = Tint.of(home) }
    moved[(life.id, life.generation)] = body
  }

  @bodies = moved
}

fn Body.starting_at(goal: Goal) -> Body {
  Body { at: goal.at, heading: goal.facing.normalize() else vec2(0, 1), stroke: goal.at.x }
}

fn Body.swim_toward(edit self, goal: Goal, is_hard: Bool) {
  velocity = (goal.at - @at) * 7
  @at += velocity / ticks_per_second
  wanted = (velocity + goal.facing).normalize() else @heading
  @heading = @heading.mix(wanted, 0.15).normalize() else wanted
  @stroke += if is_hard { 0.42 } else { 0.1 + min(velocity.length(), 8) * 0.025 }
}

fn is_straining(life: Life) -> Bool {
  :climbing(climber) = life.stage else return false
  climber.place.is_rapids() or climber.activity is :leaping | :spawning(_)
}
