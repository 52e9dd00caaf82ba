// The table as the clock left each of its latest whole seconds.
import ./room { steps_per_second }
import ./world { World }

// How far back it reaches, by the clock.
const kept_seconds = 120

// It has the seconds from `first` on, with none missing.
pub type History { pub readonly first: Int = 0, worlds: List<World> = [] }
  claim @first >= 0 and @first + @worlds.size <= Int.max_value()
  claim every k, world in @worlds { world.steps == (@first + k) * steps_per_second }

pub fn History.new() -> History { History {} }

// The second after the last one that it has.
pub fn History.end(self) -> Int { @first + @worlds.size }

pub fn History.at(self, second: Int) -> read World? {
  if @first <= second < @end() { @worlds[second - @first] } else { none }
}

// Its last second is the last one before this step, and none is over two minutes older.
pub spec fn History.leads_up_to(self, steps: Int) -> Bool {
  @end() == (steps + steps_per_second - 1) / steps_per_second
    and 0 <= steps / steps_per_second - @first <= kept_seconds
}

pub spec fn History.has_kept(self, world: World) -> Bool {
  @at(world.steps / steps_per_second) is some(kept) and world.is_a_view_of(kept)
}

// Each second that it has is just as the other history has it.
pub spec fn History.is_part_of(self, other: History) -> Bool {
  every k, world in @worlds {
    other.at(@first + k) is some(same) and identical(world, same)
  }
}

// It's the earlier history, with this world if that's at a whole second, and without any second
// that's too old after the next step.
pub spec fn History.has_recorded(self, world: World, earlier: History) -> Bool {
  @first == max(earlier.first, (world.steps + 1) / steps_per_second - kept_seconds)
    and every k, kept in @worlds {
      if earlier.at(@first + k) is some(same) {
        identical(kept, same)
      } else {
        identical(kept, world)
      }
    }
}

// The clock is about to take a step from this world.
pub fn History.record(edit self, world: World) {
  proved require @leads_up_to(world.steps)
  claim @leads_up_to(world.steps + 1) and @has_recorded(world, old self)

  if world.steps % steps_per_second == 0 { @worlds.push(world) }
  if world.steps - @first * steps_per_second == (kept_seconds + 1) * steps_per_second - 1 {
    @worlds.remove(0)
    @first += 1
  }
}

pub fn History.forget_from(edit self, second: Int) {
  proved require @first <= second <= @end()

  @worlds.truncate(second - @first)
}
