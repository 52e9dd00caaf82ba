// The clock on the chalkboard, with the water that the flower has drunk.
import ./flower { water_drunk }
import ./jars
import ./room { steps_per_second }
import ./world { World }

const milliliter = jars.capacity / 100

pub data Reading { seconds: Int = 0, milliliters: Int = 0 }

pub fn read(world: World) -> Reading {
  claim 0 <= world.steps - result.seconds * steps_per_second < steps_per_second

  // It's right to the nearest milliliter, where a full jar is a hundred.
  claim -jars.capacity
    <= (result.milliliters * jars.capacity - water_drunk(world.plumbing) * 100) * 2
    <= jars.capacity

  Reading {
    seconds: world.steps / steps_per_second,
    milliliters: (water_drunk(world.plumbing) + milliliter / 2).floor_div(milliliter),
  }
}

pub fn as_time(seconds: Int) -> Text { "{seconds / 60}:{(seconds % 60).zero_pad(2)}" }

expect [0, 9, 60, 130, 4503].map(as_time) == ["0:00", "0:09", "1:00", "2:10", "75:03"]

test "a new flower drinks 13 ml in half a minute, and topping up doesn't change that" {
  var world = World(2, [3; 6])
  expect read(world) == Reading { seconds: 0, milliliters: 0 }
  for _ in 0..30 * 60 { world.step() }
  expect water_drunk(world.plumbing) == 5_000_000_000 - world.plumbing.jars[3].water
  world.squeeze_dropper(3, none)
  expect read(world) == Reading { seconds: 30, milliliters: 13 }
}
