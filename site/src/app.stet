import extra/zoomable { Zoom, Zoomable }
import widgets/dialog
import widgets/tooltips
import ./balloon { Sheen }
import ./board { Board }
import ./controls { Controls }
import ./fleet { DistantNets }
import ./flight { Farewell }
import ./hand { Hand }
import ./help { run_shortcut }
import ./masthead { Masthead }
import ./notebook { Notebook }
import ./play
import ./pointer { CarriedBalloon }
import ./scenery { Hills, Sky }

live is_flying = play.game.is_won()

view Page() {
  <main class="dark" on.keydown={run_shortcut(event)}>
    <Sheen/>
    <Sky is_flying={@is_flying}/>
    <DistantNets/>
    <Masthead/>
    <section class="panel tray" class.crowded={play.attempt.level.size > 12} tabindex="-1">
      if @is_flying {
        <Farewell/>
      } else {
        <Hand/>
        <p id="news" role="status">{play.news.sentence(play.attempt)}</p>
        <Controls/>
      }
    </section>
    <Stage key={play.attempt.level}/>
    <div class="notes"><Notebook/></div>
    <CarriedBalloon/>
    <dialog.ConfirmDialog/>
    <tooltips.Tooltips/>
  </main>
}

view Stage() {
  var zoom = Zoom.new()

  task show_whole_net {
    run while @is_flying or play.hinted is not none
    restart on @is_flying

    @zoom = Zoom.new()
  }

  <div class="stage">
    <Hills is_flying={@is_flying}/>
    <div class="craft" class.flying={@is_flying}>
      <Zoomable label="View of the net" zoom={edit @zoom} fills={true} wheel_zooms={true}>
        <Board/>
      </Zoomable>
    </div>
  </div>
}
