// The simulated network, which decides when each packet arrives.
import random
import ./protocol { Time }

const longest_trip = 5

pub type Network { rng: random.Rng }

pub fn Network.new(seed: Int) -> Network { Network { rng: random.new(seed) } }

pub fn Network.arrival(edit self, now: Time) -> Time { now + 1 + @rng.below(longest_trip) }
