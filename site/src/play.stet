// The game that's on the screen, and everything that the player can do to it.
import ./attempt { Attempt }
import ./attention
import ./crosses { calls_for_cross }
import ./gap { Gap, Verdict }
import ./levels { Level }
import ./saves
import ./sketch { Sketch, outlined }
import ./sound
import ./viewport
import ./words { News }

// This doesn't follow the logbook's current net, so each tab can play a different one.
pub var attempt = saves.logbook.attempt(saves.logbook.current)
pub var news = News.nothing
pub var is_penciling = false

pub live game = @attempt.game
pub live rim = @game.net.rim
pub live sketches = @attempt.sketches

// The net whose open gaps take drops. With the pencil on, the sketches count as its balloons.
pub live playable_net = if @is_penciling { outlined(@game.net, @sketches) } else { @game.net }

// Only an empty gap has a cross. With the pencil off, a sketch leaves its gap empty.
pub fn is_crossed_out(gap: Gap) -> Bool {
  @playable_net.is_open(gap) and calls_for_cross(@attempt, gap)
}

// A gap that a sketch opened goes away with that sketch, or with the pencil.
pub live shown: Gap? = [attention.aimed, attention.selected]
  .filter_map(gap => gap)
  .first_where(gap => @playable_net.is_open(gap) or @playable_net.filled.has(gap))

pub live hinted: Gap? = if @news is :hinted(advice) { advice.gap() } else { none }

// The pattern is the reward for filling a net by eye.
pub live knows_pattern = not @attempt.level.is_filled_by_eye() or @game.is_won()

// Whatever happens next puts the balloon down, so a second click can't drop it twice.
pub live held: Int? = match @news {
  :picked(number) => number
  :hinted(:fill(gap)) => gap.number()
  else => none
}

// Take back applies to the selected gap's balloon, or to one that a hint marks, or else the latest.
pub live retractable: Gap? = if attention.selected is some(gap) and @game.net.filled.has(gap) {
  gap
} else if @news is :hinted(:take_back(gap)) {
  gap
} else {
  @game.net.filled.last()
}

// Rub out applies to the sketch that was just chosen, or else to the latest. Writing over a sketch
// is a move, and so doesn't choose it.
pub live erasable: Sketch? =
  @sketches.first_where(sketch => attention.is_freshly_chosen(sketch.gap)) else @sketches.last()

// A level that was left half filled goes on from there.
pub fn open(level: Level) {
  latest = saves.logbook.attempt(level)
  begin(if latest.game.is_won() { Attempt(level, latest.seed) } else { latest })
}

pub fn start_over() { begin(Attempt(@attempt.level, @attempt.seed)) }

pub fn deal_again() { begin(@attempt.redealt()) }

fn begin(next: Attempt) {
  @is_penciling = false
  show(next)
  saves.record(@attempt)
}

// Puts another game on the screen, without saving it.
pub fn show(next: Attempt) {
  @attempt = next
  if not @attempt.has_pencil() { @is_penciling = false }
  @news = :nothing
  attention.clear()
  viewport.show_all()
}

// Picking the balloon that a hint has named leaves the hint showing.
pub fn pick(number: Int) {
  if @held != number { @news = :picked(number) }
}

pub fn put_down() {
  if @held is not none { @news = :nothing }
}

pub fn toggle_pencil() {
  @is_penciling = not @is_penciling and @attempt.has_pencil()
  attention.forget_choice()
}

// Every move ends here.
fn finish_move(news: News, gap: Gap) {
  @news = news
  attention.follow_move(gap)
  saves.record(@attempt)
}

// Tries the held balloon in the gap, or sketches it there. If none is held, this only chooses the
// gap.
pub fn drop_in(gap: Gap) {
  attention.choose(gap)
  number = @held else return
  if @is_penciling { return sketch_in(gap, number) }
  verdict = @attempt.drop(number, gap) else return
  finish_move(:dropped(number, gap), gap)
  answer_drop(verdict, number)
}

// Sounds the verdict, and lets a full net fly.
fn answer_drop(verdict: Verdict, number: Int) {
  sound.play_verdict(verdict, @game.net, number)
  if @game.is_won() {
    @is_penciling = false
    viewport.show_all()
    sound.play_flight(@game.net)
  }
}

fn sketch_in(gap: Gap, number: Int) {
  stroke = @attempt.sketch(number, gap) else return
  finish_move(if stroke == :drawn { :sketched(number, gap) } else { :too_far_ahead }, gap)
}

pub fn inflate() {
  last = copy (@sketches.last() else return)
  count = @sketches.size
  match @attempt.inflate() {
    :all_fit => finish_inflating(:inflated(count), last)
    :misfit(sketch) => finish_inflating(:dropped(sketch.number, sketch.gap), sketch)
    :overdrawn(number) => @news = :overdrawn(number)
  }
}

fn finish_inflating(news: News, last_tried: Sketch) {
  finish_move(news, last_tried.gap)
  answer_drop(last_tried.gap.judge(last_tried.number), last_tried.number)
}

// With the pencil on, Take back becomes Rub out.
pub fn undo() {
  if @is_penciling { rub_out() } else { take_back() }
}

fn rub_out() {
  sketch = @erasable else return
  size_before = @sketches.size
  @attempt.rub_out(sketch.gap)
  finish_move(:rubbed_out(sketch.number, size_before - @sketches.size - 1), sketch.gap)
}

fn take_back() {
  if @game.is_won() { return }
  gap = @retractable else return
  size_before = @game.hand.size
  @attempt.take_back(gap)
  finish_move(:took_back(gap.number(), @game.hand.size - size_before - 1), gap)
}

pub fn hint() {
  advice = @attempt.hint() else return
  @is_penciling = false
  finish_move(:hinted(advice), advice.gap())
  viewport.show_all()
}
