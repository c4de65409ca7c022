// What a run draws at random from its --seed.
import random { Rng }

// Each has its own stream, so that changing the faults leaves the map and the readings alone.
// Changing a number would change what every seed gives.
pub table Stream | number: Int {
  map            | 0
  readings       | 1
  crashes        | 2
  network        | 3
}

pub fn Stream.rng(self, seed: Int) -> Rng { random.stream(seed, @number) }
