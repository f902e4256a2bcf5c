// The game that's on the screen, and everything that the player can do to it.
import ./attempt { Attempt }
import ./gap { Gap }
import ./words { News }

pub var attempt = Attempt(:first_light, 0)
pub var news = News.dawn

// The gap under the pointer or the keyboard's focus.
pub var aimed: Gap? = none

pub live game = @attempt.game
pub live rim = @game.net.rim

// Whatever happens next puts the balloon down, so a second click can't drop it twice.
pub live held: Int? = if @news is :picked(number) { number } else { none }

pub fn pick(number: Int) { @news = :picked(number) }

pub fn put_down() {
  if @held is not none { @news = :dawn }
}

pub fn aim(gap: Gap?) { @aimed = gap }

pub fn drop_in(gap: Gap) {
  number = @held else return
  if @attempt.drop(number, gap) is none { return }
  @news = :dropped(number, gap)
  @aimed = none
}
