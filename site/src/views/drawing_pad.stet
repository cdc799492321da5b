// A cloth to draw on with a mouse, a pen or a finger.
import colors { Color }
import ../art/motif { Art }
import ../art/shape { half_width }
import ../art/sketch { Spot, Stroke }
import ./picture { Picture }

// `pen` is a stroke with no spots, which says how the next one will be drawn.
pub view DrawingPad(strokes: List<Stroke>, fills: List<Color>, pen: Stroke, on.stroke: Stroke) {
  var stroke: Stroke? = none
  var pointer = 0

  live settled = Art.drawn(strokes).layers()
  live layers = if @stroke is some(wet) { @settled + [wet.layer()] } else { @settled }
  live room = sketch.most_detail - strokes.sum(one => one.detail())

  fn begin(event: PointerEvent) {
    if @stroke is not none or event.button != 0 { return }
    (@stroke, @pointer) = (pen, event.id)
    extend(event)
  }

  fn extend(event: PointerEvent) {
    left = @room
    if event.id == @pointer and edit @stroke is some(wet) and wet.detail() < left {
      wet.extend_to(spot_of(event))
    }
  }

  fn finish(event: PointerEvent) {
    if event.id == @pointer and @stroke.take() is some(drawn) and drawn.shows() { on.stroke(drawn) }
  }

  <div>
    <div
      class="pad"
      on.pointerdown={begin(event)}
      on.pointermove={extend(event)}
      on.pointerup={finish(event)}
      on.pointercancel={if event.id == @pointer { @stroke = none }}
    >
      <Picture layers={@layers} fills={fills} label="Your drawing"/>
      if pen.repeat == :stamp { <span class="stamp-guide"></span> }
    </div>
    if @room <= 0 {
      <p class="danger" role="alert">"The drawing has no room for more detail."</p>
    }
  </div>
}

fn spot_of(event: PointerEvent) -> Spot {
  (on_cloth(event.x / event.width), on_cloth(event.y / event.height))
}

// A stroke may run a little over the edge, so that a shape can fill a corner.
fn on_cloth(share: F64) -> i16 {
  i16(((share.clamp(-0.1, 1.1) * 2.0 - 1.0) * half_width).round().to_int_clamped())
}
