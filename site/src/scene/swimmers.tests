import ../rules/map { Gate }
import ./course

test "a climber's body stays by its row, and a cast ends on the side that it sniffs" {
  var world = Valley(1, lead_in: 40 * ticks_per_second), casts = 0
  var swimmers = Swimmers(world)
  for gate in Gate.all { world.river.work_gate(gate) }
  for _ in 0..20 * ticks_per_second {
    world.tick()
    swimmers.catch_up(world)
    for life in world.lives {
      :climbing(climber) = life.stage else continue
      body = swimmers.body_of(life) else panic("a climber has no body")
      middle = course.middle_of(climber.place)
      expect (body.at - middle.at).length() < course.bed_half_width(climber.place.reach) + 3
      if climber.activity != :casting or not life.is_due() { continue }
      rightward = (body.at - middle.at).dot(middle.upstream.perpendicular())
      expect if climber.search.next_bank == :right { rightward > 1 } else { rightward < -1 }
      casts += 1
    }
  }

  expect casts > 100
}
