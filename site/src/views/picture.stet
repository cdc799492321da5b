// Pictures of the cloth, and of single colors.
import colors { Color }
import ../art/shape { Layer }
import ../rules/color { from_hex, to_hex }

pub view Picture(layers: List<Layer>, fills: List<Color>, label: Str, on.pick: Int) {
  <span class="cloth">
    <svg viewBox="-200 -200 400 400" role="img" aria-label={label}>
      for at, layer in layers key at {
        <Part layer={layer} fill={fills[layer.region]} on.pick={on.pick(layer.region)}/>
      }
    </svg>
  </span>
}

// Shows where one region is, in ink on paper.
pub view Stencil(layers: List<Layer>, region: Int) {
  <svg class="stencil" viewBox="-200 -200 400 400" aria-hidden="true">
    for at, layer in layers key at {
      <Part
        layer={layer}
        fill={from_hex(if layer.region == region { 0x2b1d12 } else { 0xf1e7d2 })}
      />
    }
  </svg>
}

// The style sheet turns off an area's stroke and a line's fill.
view Part(layer: Layer, fill: Color, on.pick) {
  (red, green, blue) = (fill.red(), fill.green(), fill.blue())

  <path
    d={layer.path}
    class={if layer.line_width is none { "area" } else { "line" }}
    fill="rgb({red} {green} {blue})"
    stroke="rgb({red} {green} {blue})"
    stroke-width={layer.line_width}
    data-region={layer.region}
    role="presentation"
    on.click={on.pick()}
  />
}

pub view Swatch(shown: Color) {
  <svg class="swatch" viewBox="0 0 1 1" preserveAspectRatio="none" aria-hidden="true">
    <rect width="1" height="1" fill="rgb({shown.red()} {shown.green()} {shown.blue()})"/>
  </svg>
}

// It reports a color once it has been settled on, since each one starts a new search.
pub view ColorField(label: Str, shown: Color, on.choose: Color) {
  <input
    type="color"
    aria-label={label}
    value={to_hex(shown)}
    on.change={if colors.parse(value) is some(chosen) { on.choose(chosen) }}
  />
}
