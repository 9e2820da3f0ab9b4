// The state of the interface, and what each key does to it.
import random
import ./drill { Drill }
import ./entry { Entry, Problem }
import ./question { Mode }

const travelers: List<Text> = [
  "A beekeeper with a humming suitcase",
  "A vet who has come about the goats",
  "A best man who still has the rings",
  "A cellist with a ticket for her cello",
  "A nurse coming off a long shift",
  "A man carrying a melting ice sculpture",
  "A referee, already in his kit",
  "A baker with a three-tier cake",
  "A grandmother with six jars of jam",
  "A student who is late for an exam",
  "A magician who is one rabbit short",
  "A hiker who has had enough of hiking",
  "The front half of a pantomime horse",
  "A clock repairer with no watch",
  "A retired stationmaster, testing you",
  "A florist behind a very large fern",
  "A lighthouse keeper on her day off",
]

pub type App {
  pub readonly drill: Drill,
  pub readonly entry: Entry,
  pub readonly problem: Problem? = none,
  pub is_help_open: Bool = false,
  // Whether the last key was a q, so that another would quit.
  pub is_asking_to_quit: Bool = false,
  // The first is at the desk, and goes to the back when she's been answered.
  queue: List<Text>,
}

pub fn App.new(seed: u64, mode: Mode = :first_train, with_luggage: Bool = false) -> App {
  var queue = copy travelers, rng = random.new(seed)
  rng.shuffle(edit queue)
  App { drill: Drill.new(seed, mode, with_luggage), entry: Entry.new(mode), queue }
}

pub fn App.traveler(self) -> Str { @queue[0] }

pub fn App.type_char(edit self, key: Char) {
  if @drill.marked is not none {
    if key == ' ' { @call_next() }
    return
  }

  @problem = none
  @add_to_entry(key) catch problem { @problem = problem }
}

fn App.add_to_entry(edit self, key: Char) {
  takes_stations = @drill.mode is :whole_journey
  if key.to_digit(10) is some(digit) {
    @entry.type_digit(digit)
  } else if key is ':' | '.' {
    @entry.type_colon()
  } else if @drill.question.timetable.train_with_letter(key) is some(train) {
    @entry.choose(train)
  } else if takes_stations
      and @drill.question.timetable.station_with_initial(key) is some(station) {
    @entry.change_at(station, @drill.question.trip)
  } else if key.lower_ascii() is 'a'..='z' {
    fail if takes_stations { Problem.unknown_letter } else { Problem.unknown_train }
  }
}

pub fn App.erase(edit self) {
  @problem = none
  @entry.erase()
}

// Hands in the answer, or moves on if it's been marked.
pub fn App.enter(edit self) {
  if @drill.marked is not none { return @call_next() }

  answer = @entry.answer() catch problem {
    @problem = problem
    return
  }

  // allow(slow-guard): an answer has five trains at most
  @drill.submit(answer)
}

fn App.call_next(edit self) {
  @drill.call_next()
  @queue.push(@queue.remove(0))
  (@entry, @problem) = (Entry.new(@drill.mode), none)
}
