// What's remembered between visits.
import json { Json }
import ./attempt { Attempt, SavedAttempt, Star }
import ./levels { Level }

pub data Logbook { current: Level = :first_light, entries: List<Entry> = [] }
pub Logbook is Json

// A level's best result, and its latest attempt.
pub data Entry { level: Level, stars: Int, latest: SavedAttempt }
pub Entry is Json

// Logbook's fields have defaults, so any JSON object would otherwise pass for an empty one.
data Listing { entries: List<Entry> }
Listing is Json

pub fn read_logbook(text: Str) -> Logbook? {
  _ = try json.try_decode<Listing>(text)
  json.try_decode<Logbook>(text)
}

pub fn Logbook.stars(self, level: Level) -> Int { @entry(level)?.stars else 0 }

pub fn Logbook.flown(self) -> List<Level> { Level.all.filter(level => @stars(level) > 0) }

pub fn Logbook.attempt(self, level: Level) -> Attempt {
  claim result.level == level
  claim if @entry(level) is some(entry) {
    if Attempt.resumed(level, entry.latest) returns resumed { result == resumed }
  }

  if @entry(level) is some(entry) {
    Attempt.resumed(level, entry.latest)
  } else {
    Attempt(level, 0)
  }
}

pub fn Logbook.record(edit self, attempt: Attempt) {
  spec earned = Star.all.count(star => attempt.has_earned(star))
  claim @stars(attempt.level) == max(old @stars(attempt.level), earned)
  claim @current == attempt.level and @entry(attempt.level)?.latest == attempt.saved()

  // Playing one net never costs another its stars or its game.
  claim every other: Level { other == attempt.level or @entry(other) == old @entry(other) }

  level = attempt.level
  stars = max(@stars(level), Star.all.count(star => attempt.has_earned(star)))
  @entries.retain(entry => entry.level != level)
  @entries.push(Entry { level, stars, latest: attempt.saved() })
  @current = level
}

pub fn Logbook.entry(self, level: Level) -> Entry? {
  @entries.first_where(entry => entry.level == level)
}
