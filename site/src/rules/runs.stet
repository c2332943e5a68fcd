// A run is all the fish that remember the same dyes. There are six at first, and strays found more.
import ./life { Life }
import ./scent { Scent }
import ./water { Dye }

// A dye that's fainter than this in a memory doesn't make it another run's.
const faintest_share = 8

pub data Run { dyes: List<Dye> }

pub fn Run.of(home: Scent) -> Run {
  Run { dyes: Dye.all.filter(dye => home.shares[Int(dye)] >= faintest_share) }
}

pub fn Run.title(self) -> Text { @dyes.map(dye => dye.label).join(" + ") }

pub fn Run.includes(self, life: Life) -> Bool {
  life.stage.memory() is some(home) and Run.of(home) == self
}

pub data Count { run: Run, fish: Int = 0 }

// Counts a nest's young as one fish. The six first runs are listed even if they've died out.
pub fn census(lives: [Life]) -> List<Count> {
  var counts = Map.of(Dye.all, dye => (Run { dyes: [dye] }, 0))
  for life in lives {
    if life.stage.memory() is some(home) { counts.get_or_insert(Run.of(home), 0) += 1 }
  }

  counts
    .map((run, fish) => Count { run, fish })
    .sorted_by(count => (count.run.dyes.size, count.run.dyes.map(dye => Int(dye))))
}

// The member of a run that's nearest to the start of its climb.
pub fn Run.next_to_climb(self, lives: [Life]) -> Life? {
  lives.filter(life => @includes(life)).min_by(life => match life.stage {
    :climbing(climber) if climber.place.reach == :estuary => (0, -climber.place.row)
    :at_sea(_) => (1, life.ticks - life.ticks_done)
    else => (2, 0)
  })
}
