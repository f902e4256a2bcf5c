// The net that's being filled.
import ./balloon { Balloon }
import ./layout { disc_of }
import ./net { Net }
import ./rigging { Mesh, Rigging }

pub view Board(net: Net) {
  <svg id="net" viewBox="-530 -530 1060 1230" role="group" aria-label="The net">
    <Mesh/>
    for balloon in net.balloons() key (balloon.number, balloon.x, balloon.y) {
      <Balloon number={balloon.number} disc={disc_of(net.rim, balloon)}/>
    }
    <Rigging/>
  </svg>
}
