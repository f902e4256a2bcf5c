// The game that's on the screen, and everything that the player can do to it.
import storage
import tab
import ./attempt { Attempt }
import ./crosses { is_too_small }
import ./gap { Gap, Verdict }
import ./levels { Level }
import ./logbook { Logbook, read_logbook }
import ./sketch { Sketch, outlined }
import ./sound
import ./viewport
import ./words { News }

live saved =
  storage.slot("logbook", Logbook {}, from_text: read_logbook, on.outside_change: catch_up())

pub live logbook = @saved.value

// A tab that has read or saved its games keeps them, even if what's saved is spoiled afterward. A
// save that fails leaves a value in the slot too, which is no reason to stop saying so.
var has_failed_to_replace = false
pub live has_lost_games = @saved.is_unreadable and (@saved.found is none or @has_failed_to_replace)

// This doesn't follow the logbook's current net, so each tab can play a different one.
pub var attempt = @logbook.attempt(@logbook.current)
pub var news = News.nothing
pub var is_penciling = false

// The gap under the pointer or the keyboard's focus.
pub var aimed: Gap? = none

// The gap that was last chosen or tried, which may have been filled since.
pub var studied: Gap? = none

// The gap that was chosen since the pencil was last used. Writing over a sketch doesn't choose it.
var chosen: Gap? = none

pub live game = @attempt.game
pub live rim = @game.net.rim
pub live sketches = @attempt.sketches

// The net whose open gaps take drops.
pub live board = if @is_penciling { outlined(@game.net, @sketches) } else { @game.net }

// Only an empty gap has a cross. With the pencil off, a sketch leaves its gap empty.
pub fn is_crossed_out(gap: Gap) -> Bool { @board.is_open(gap) and is_too_small(@attempt, gap) }

// A gap that a sketch opened goes away with that sketch, or with the pencil.
pub live shown: Gap? = [@aimed, @studied]
  .filter_map(gap => gap)
  .first_where(gap => @board.is_open(gap) or @board.filled.has(gap))

pub live hinted: Gap? = if @news is :hinted(advice) { advice.gap() } else { none }

// The first net is filled by eye, and the pattern is the reward.
pub live knows_pattern = @attempt.level != :first_light or @game.is_won()

// Whatever happens next puts the balloon down, so a second click can't drop it twice.
pub live held: Int? = match @news {
  :picked(number) => number
  :hinted(:fill(gap)) => gap.number()
  else => none
}

// Take back applies to the balloon that was chosen, or that a hint marks, or else to the latest.
pub live retractable: Gap? = if @studied is some(gap) and @game.net.filled.has(gap) {
  gap
} else if @news is :hinted(:take_back(gap)) {
  gap
} else {
  @game.net.filled.last()
}

// Rub out applies to the sketch that was chosen, or else to the latest.
pub live erasable: Sketch? =
  @sketches.first_where(sketch => sketch.gap == @chosen) else @sketches.last()

// A level that was left half filled goes on from there.
pub fn open(level: Level) {
  latest = @logbook.attempt(level)
  begin(if latest.game.is_won() { Attempt(level, latest.seed) } else { latest })
}

pub fn start_over() { begin(Attempt(@attempt.level, @attempt.seed)) }

pub fn deal_again() { begin(@attempt.redealt()) }

fn begin(next: Attempt) {
  @is_penciling = false
  show(next)
  save()
}

// Tabs on the same net share its game, or a move in one would be saved over those made in another.
fn catch_up() {
  entry = @logbook.entry(@attempt.level) else return
  if entry.latest != @attempt.saved() { show(@logbook.attempt(entry.level)) }
}

// A browser may freeze a hidden tab, which then misses what the others save.
task catch_up_when_shown {
  run while tab.visible

  @saved.read_again()
}

fn show(next: Attempt) {
  @attempt = next
  if not @attempt.has_pencil() { @is_penciling = false }
  @news = :nothing
  @aimed = none
  @studied = none
  @chosen = none
  viewport.show_all()
}

fn save() {
  latest = @attempt
  is_replacing = @has_lost_games
  @saved.change(it => it.record(latest))
  @has_failed_to_replace = is_replacing and @saved.has_failed
}

// Picking the balloon that a hint has named leaves the hint showing.
pub fn pick(number: Int) {
  if @held != number { @news = :picked(number) }
}

pub fn put_down() {
  if @held is not none { @news = :nothing }
}

pub fn aim(gap: Gap?) { @aimed = gap }

pub fn study(gap: Gap?) {
  @studied = gap
  @chosen = gap
}

pub fn toggle_pencil() {
  @is_penciling = not @is_penciling and @attempt.has_pencil()
  @chosen = none
}

// Tries the held balloon in the gap, or sketches it there. If none is held, this only studies the
// gap.
pub fn drop_in(gap: Gap) {
  study(gap)
  number = @held else return
  if @is_penciling { return sketch_in(gap, number) }
  verdict = @attempt.drop(number, gap) else return
  @news = :dropped(number, gap)
  finish_drop(verdict, number)
}

fn finish_drop(verdict: Verdict, number: Int) {
  @aimed = none
  save()
  sound.play_verdict(verdict, @game.net, number)
  if @game.is_won() {
    @is_penciling = false
    viewport.show_all()
    sound.play_flight(@game.net)
  }
}

fn sketch_in(gap: Gap, number: Int) {
  stroke = @attempt.sketch(number, gap) else return
  @news = if stroke == :drawn { :sketched(number, gap) } else { :too_far_ahead }
  @aimed = none
  @chosen = none
  save()
}

pub fn inflate() {
  last = copy (@sketches.last() else return)
  count = @sketches.size
  inflation = @attempt.inflate()
  @news = match inflation {
    :all_fit => :inflated(count)
    :misfit(sketch) => :dropped(sketch.number, sketch.gap)
    :overdrawn(number) => :overdrawn(number)
  }

  if inflation is :overdrawn(_) { return }
  tried = if inflation is :misfit(sketch) { sketch } else { last }
  @studied = tried.gap
  @chosen = none
  finish_drop(tried.gap.judge(tried.number), tried.number)
}

// With the pencil on, Take back becomes Rub out.
pub fn undo() {
  if @is_penciling { rub_out() } else { take_back() }
}

fn rub_out() {
  sketch = @erasable else return
  size_before = @sketches.size
  @attempt.rub_out(sketch.gap)
  @news = :rubbed_out(sketch.number, size_before - @sketches.size - 1)
  @aimed = none
  @studied = sketch.gap
  @chosen = none
  save()
}

fn take_back() {
  if @game.is_won() { return }
  gap = @retractable else return
  size_before = @game.hand.size
  @attempt.take_back(gap)
  @news = :took_back(gap.number(), @game.hand.size - size_before - 1)
  @aimed = none
  @studied = gap
  save()
}

pub fn hint() {
  advice = @attempt.hint() else return
  @is_penciling = false
  @news = :hinted(advice)
  @aimed = none
  @studied = advice.gap()
  save()
  viewport.show_all()
}
