// The state of the interface, and what each key does to it.
import random
import ./drill { Drill }

const travelers: List<Text> = [
  "A beekeeper with a humming suitcase",
  "A vet who has come about the goats",
  "A best man who still has the rings",
  "A cellist with a ticket for her cello",
  "A nurse coming off a long shift",
  "A man carrying a melting ice sculpture",
  "A referee, already in his kit",
  "A baker with a three-tier cake",
  "A grandmother with six jars of jam",
  "A student who is late for an exam",
  "A magician who is one rabbit short",
  "A hiker who has had enough of hiking",
  "The front half of a pantomime horse",
  "A clock repairer with no watch",
  "A retired stationmaster, testing you",
  "A florist behind a very large fern",
  "A lighthouse keeper on her day off",
]

pub type App {
  pub readonly drill: Drill,
  // The first is at the desk, and goes to the back when she's been answered.
  queue: List<Text>,
}

pub fn App.new(seed: u64) -> App {
  var queue = copy travelers, rng = random.new(seed)
  rng.shuffle(edit queue)
  App { drill: Drill.new(seed), queue }
}

pub fn App.traveler(self) -> Str { @queue[0] }
