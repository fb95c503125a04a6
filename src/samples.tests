// Plain values for any test, whether or not it runs the server.
import random
import ./listing { Listing }

pub fn pick<T: Copy>(edit rng: random.Rng, choices: [T]) -> T { choices[rng.below(choices.size)] }

pub fn hour(n: Int) -> Moment { Moment.from_seconds(n * 3600) }

// A plate that the account lists from hour 0, for good.
pub fn own(account: Str, plate: Str) -> Listing { Listing { account, plate, from: hour(0) } }
