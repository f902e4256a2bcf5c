import widgets/dialog
import widgets/tooltips
import ./balloon { Sheen }
import ./board { Board }
import ./click
import ./controls { Controls }
import ./drag
import ./fleet { DistantNets }
import ./flight { Farewell }
import ./hand { Hand }
import ./help { handle_key }
import ./masthead { Masthead }
import ./notebook { Notebook }
import ./pencil { PencilCase }
import ./play
import ./pointer { CarriedBalloon }
import ./saves
import ./scenery { Hills, Sky }
import ./viewport { Viewport }

live is_flying = play.game.is_won()

// The whole page hears each press. click.stet and drag.stet begin with the order of its events.
view Page() {
  <main
    class="dark"
    on.keydown={handle_key(event)}
    on.pointerdown={click.press(event)}
    on.mousedown={click.mouse_down(event)}
    on.pointerup={
      drag.end(event)
      click.lift(event)
    }
    on.pointercancel={drag.end(event)}
  >
    <Sheen/>
    <Sky is_flying={@is_flying}/>
    <DistantNets/>
    <Masthead/>
    <section class="panel tray" class.crowded={play.attempt.level.size > 12} tabindex="-1">
      if @is_flying {
        <Farewell/>
      } else {
        <Hand/>
        <p id="news" role="status">{play.news.sentence(play.attempt)}</p>
        <Controls/>
      }
    </section>
    <Stage key={play.attempt.level}/>
    <div class="notes">
      if saves.has_lost_games {
        <p id="notice" role="alert">
          "Your saved games couldn't be read, so your sky starts empty."
        </p>
      }
      <Notebook/>
    </div>
    <CarriedBalloon/>
    <dialog.ConfirmDialog/>
    <tooltips.Tooltips/>
  </main>
}

view Stage() {
  <div class="stage">
    <Hills is_flying={@is_flying}/>
    if play.attempt.has_pencil() { <PencilCase/> }
    <div
      class="craft"
      class.flying={@is_flying}
      role="presentation"
      on.click={click.on_stage(event)}
    >
      <Viewport><Board/></Viewport>
    </div>
  </div>
}
