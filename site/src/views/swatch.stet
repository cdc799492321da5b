// Single colors, to show and to choose.
import colors { Color }
import ../rules/color { to_hex }

pub view Swatch(shown: Color) {
  <svg class="swatch" viewBox="0 0 1 1" preserveAspectRatio="none" aria-hidden="true">
    <rect width="1" height="1" fill="rgb({shown.red()} {shown.green()} {shown.blue()})"/>
  </svg>
}

// It reports a color once it has been settled on, since each one starts a new search.
pub view ColorField(label: Str, shown: Color, on.choose: Color) {
  <input
    type="color"
    aria-label={label}
    value={to_hex(shown)}
    on.change={if colors.parse(value) is some(chosen) { on.choose(chosen) }}
  />
}
