// The frame that the net is seen through, which can be zoomed and panned.
import page
import extra/zoomable { Zoom, Zoomable }

pub var zoom = Zoom.new()

pub view Viewport(children: view()) {
  <div class="viewport" class.zoomed={@zoom.scale > 1.0}>
    <Zoomable label="View of the net" zoom={edit @zoom} fills={true} wheel_zooms={true}>
      children()
    </Zoomable>
  </div>
}

pub fn show(part: Zoom) { @zoom = part }

pub fn show_all() { @zoom = Zoom.new() }

// Pans to whatever the keyboard has reached.
pub fn follow_focus() {
  if @zoom.scale == 1.0 { return }
  focused = page.rect("#net :focus-visible") else return
  net = page.rect("#net") else panic("the focus is in the net")
  @zoom = Zoom.new(
    scale: @zoom.scale,
    x: (focused.x + focused.width / 2.0 - net.x) / net.width,
    y: (focused.y + focused.height / 2.0 - net.y) / net.height,
  )
}
