// Keeps the logbook in the browser's storage, which other tabs write to as well.
import storage
import tab
import ./attempt { Attempt }
import ./logbook { Logbook, read_logbook }
import ./play

live saved =
  storage.slot("logbook", Logbook {}, from_text: read_logbook, on.outside_change: catch_up())

pub live logbook = @saved.value

// A tab that has read or saved its games keeps them, even if what's saved is spoiled afterward. A
// save that fails leaves a value in the slot too, which is no reason to stop saying so.
var has_failed_to_replace = false
pub live has_lost_games = @saved.is_unreadable and (@saved.found is none or @has_failed_to_replace)

pub fn record(attempt: Attempt) {
  is_replacing = @has_lost_games
  @saved.change(it => it.record(attempt))
  @has_failed_to_replace = is_replacing and @saved.has_failed
}

// Tabs on the same net share its game, or a move in one would be saved over those made in another.
fn catch_up() {
  entry = @logbook.entry(play.attempt.level) else return
  if entry.latest != play.attempt.saved() { play.show(@logbook.attempt(entry.level)) }
}

// A browser may freeze a hidden tab, which then misses what the others save.
task catch_up_when_shown {
  run while tab.visible

  @saved.read_again()
}
