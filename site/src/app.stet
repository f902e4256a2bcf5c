import extra/zoomable { Zoomable }
import ./balloon { Sheen }
import ./board { Board }
import ./hand { Hand }
import ./notebook { Notebook }
import ./play
import ./pointer { CarriedBalloon }
import ./scenery { Hills, Sky }

view Page() {
  <main class="dark" on.keydown.escape={play.put_down()}>
    <Sheen/>
    <Sky/>
    <header><h1>"A Sky Full of Balloons"</h1></header>
    <section class="panel tray">
      <Hand/>
      <p id="news" role="status">{play.news.sentence()}</p>
    </section>
    <div class="stage">
      <Hills/>
      <Zoomable label="View of the net" fills={true} wheel_zooms={true}>
        <Board/>
      </Zoomable>
    </div>
    <div class="notes"><Notebook/></div>
    <CarriedBalloon/>
  </main>
}
