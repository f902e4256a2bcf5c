import extra/zoomable { Zoomable }
import ./balloon { Sheen }
import ./board { Board }
import ./levels { Level }
import ./scenery { Hills, Sky }

view Page() {
  <main class="dark">
    <Sheen/>
    <Sky/>
    <header><h1>"A Sky Full of Balloons"</h1></header>
    <div class="stage">
      <Hills/>
      <Zoomable label="View of the net" fills={true} wheel_zooms={true}>
        <Board net={Level.first_light.game(0).net}/>
      </Zoomable>
    </div>
  </main>
}
