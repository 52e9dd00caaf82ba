// The table as the clock left each of its latest whole seconds.
import ./room { steps_per_second }
import ./world { World }

// How far back it reaches, by the clock.
const kept_seconds = 120

// It has the seconds from `first` on, with none missing.
pub type History { pub readonly first: Int = 0, worlds: List<World> = [] }
  claim @first >= 0 and @first + @worlds.size <= Int.max_value()
  claim every k, world in @worlds { world.steps == (@first + k) * steps_per_second }

pub fn History.new() -> History { History {} }

// The second after the last one that it has.
pub fn History.end(self) -> Int { @first + @worlds.size }

pub fn History.at(self, second: Int) -> read World? {
  if @first <= second < @end() { @worlds[second - @first] } else { none }
}

// Its last second is the last one before this step, and none is over two minutes older.
pub spec fn History.leads_up_to(self, steps: Int) -> Bool {
  @end() == (steps + steps_per_second - 1) / steps_per_second
    and 0 <= steps / steps_per_second - @first <= kept_seconds
}

// It has this world's second, with just the same flower and the same water and dye in the jars.
pub spec fn History.has_kept(self, world: World) -> Bool {
  @at(world.steps / steps_per_second) is some(kept)
    and kept.steps == world.steps
    and identical(kept.plumbing, world.plumbing)
}

// The clock is about to take a step from this world.
pub fn History.record(edit self, world: World) {
  proved require @leads_up_to(world.steps)
  claim @leads_up_to(world.steps + 1)
  claim @first == max(old @first, (world.steps + 1) / steps_per_second - kept_seconds)

  if world.steps % steps_per_second == 0 { @worlds.push(world) }
  if world.steps - @first * steps_per_second == (kept_seconds + 1) * steps_per_second - 1 {
    @worlds.remove(0)
    @first += 1
  }
}

pub fn History.forget_from(edit self, second: Int) {
  proved require @first <= second <= @end()

  @worlds.truncate(second - @first)
}
