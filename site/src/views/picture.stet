// Pictures of the cloth.
import colors { Color }
import ../art/shape { Layer }
import ../rules/cloth { Cloth, Step }
import ../rules/color { from_hex }

// Wax is `fresh` in the step that puts it on.
type Coat = bare | waxed | fresh

// If it's given each region's coat, it also draws the wax and the pencil lines of the motif.
pub view Picture(
  layers: List<Layer>,
  fills: List<Color>,
  label: Str,
  coats: List<Coat> = [],
  on.pick: Int,
) {
  <span class="cloth">
    <svg viewBox="-200 -200 400 400" width="800" role="img" aria-label={label}>
      for at, layer in layers key at {
        coat = coats.get(layer.region)
        if coat is some(known) { <Outline layer={layer} coat={known}/> }
        <Part layer={layer} fill={fills[layer.region]} on.pick={on.pick(layer.region)}/>
        if coat is some(known) and known != :bare { <Wax layer={layer} coat={known}/> }
      }
    </svg>
  </span>
}

// The cloth as a step leaves it.
pub view Stage(layers: List<Layer>, after: Cloth, step: Step, label: Str) {
  live coats = List.filled_by(after.patches.size, region => {
    if step.waxes(region) {
      Coat.fresh
    } else if after.patches[region].is_waxed {
      :waxed
    } else {
      :bare
    }
  })

  <Picture layers={layers} fills={after.colors()} coats={@coats} label={label}/>
}

// It's drawn beneath its layer, so that only its outer edge shows.
view Outline(layer: Layer, coat: Coat) {
  edge = if coat == :fresh { 2.0 } else { 1.4 }

  <path
    d={layer.path}
    class="line outline {coat.name}"
    stroke-width={(layer.line_width else 0.0) + edge}
  />
}

view Wax(layer: Layer, coat: Coat) {
  <path
    d={layer.path}
    class="wax {coat.name} {if layer.line_width is none { "area" } else { "line" }}"
    stroke-width={layer.line_width}
    data-covers={layer.region}
  />
}

// The hatching that stands for wax, which the page draws once for all its pictures to share. Each
// has a light and a dark line, so that it shows on any color.
pub view WaxPatterns() {
  <svg class="patterns" aria-hidden="true">
    <pattern
      id="waxed"
      width="4.5"
      height="8"
      patternUnits="userSpaceOnUse"
      patternTransform="rotate(45)"
    >
      <rect width="0.8" height="8" fill="#fff6d8" opacity="0.7"/>
      <rect x="0.8" width="0.7" height="8" fill="#8a5a12" opacity="0.45"/>
    </pattern>
    <pattern
      id="fresh"
      width="8"
      height="8"
      patternUnits="userSpaceOnUse"
      patternTransform="rotate(-45)"
    >
      <rect width="8" height="8" fill="#5c3408"/>
      <rect width="1.8" height="8" fill="#ffd977"/>
    </pattern>
  </svg>
}

pub view WaxKey() {
  <p class="key muted">
    for (coat, meaning) in [(Coat.fresh, "Wax to put on"), (Coat.waxed, "Wax already there")]
        key coat {
      <span>
        <svg viewBox="0 0 20 20" aria-hidden="true">
          <rect class="wax area {coat.name}" width="20" height="20"/>
        </svg>
        {meaning}
      </span>
    }
  </p>
}

// Shows where one region is, in ink on paper.
pub view Stencil(layers: List<Layer>, region: Int) {
  <svg class="stencil" viewBox="-200 -200 400 400" aria-hidden="true">
    for at, layer in layers key at {
      <Part
        layer={layer}
        fill={from_hex(if layer.region == region { 0x2b1d12 } else { 0xf1e7d2 })}
      />
    }
  </svg>
}

// The style sheet turns off an area's stroke and a line's fill.
view Part(layer: Layer, fill: Color, on.pick) {
  (red, green, blue) = (fill.red(), fill.green(), fill.blue())

  <path
    d={layer.path}
    class={if layer.line_width is none { "area" } else { "line" }}
    fill="rgb({red} {green} {blue})"
    stroke="rgb({red} {green} {blue})"
    stroke-width={layer.line_width}
    data-region={layer.region}
    role="presentation"
    on.click={on.pick()}
  />
}
