// The rates that a feed pump can be set to, which are the multiples of its step.
must only panic explicitly

pub type FeedStep = Int where 1 <= it <= 10_000  // kg/h
