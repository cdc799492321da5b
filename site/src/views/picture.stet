// Pictures of the cloth.
import colors { Color }
import ../art/shape { Layer }

pub view Picture(layers: List<Layer>, fills: List<Color>, label: Str) {
  <svg class="cloth" viewBox="-200 -200 400 400" role="img" aria-label={label}>
    for at, layer in layers key at {
      <Part layer={layer} fill={fills[layer.region]}/>
    }
  </svg>
}

// The style sheet turns off an area's stroke and a line's fill.
view Part(layer: Layer, fill: Color) {
  (red, green, blue) = (fill.red(), fill.green(), fill.blue())

  <path
    d={layer.path}
    class={if layer.line_width is none { "area" } else { "line" }}
    fill="rgb({red} {green} {blue})"
    stroke="rgb({red} {green} {blue})"
    stroke-width={layer.line_width}
    data-region={layer.region}
  />
}
