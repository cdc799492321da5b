// Says whether a plan meets its targets.
import icons { Icon }
import ../art/motif { Motif }
import ../rules/plan { Plan }
import ../wording
import ./swatch { Swatch }

pub view Verdict(shown: Motif, planned: Plan) {
  <p class="verdict" class.flagged={not planned.flagged.is_empty()} role="status">
    if planned.flagged.is_empty() {
      <Icon name={icons.circle_check}/>
      "Every color is on target"
    } else {
      <Icon name={icons.triangle_alert}/>
      "Off target: {wording.region_names(shown, planned.flagged)}"
    }
  </p>
}

// Each target that a plan misses, beside the color that it gives.
pub view Shortfalls(shown: Motif, planned: Plan) {
  <ul class="shortfalls">
    for region in planned.flagged {
      <li>
        <Swatch shown={planned.goal.targets[region]}/>
        <Icon name={icons.arrow_right}/>
        <Swatch shown={planned.finished.color_of(region)}/>
        <strong>{shown.regions[region].name}</strong>
        <small
          class="muted"
          tabindex="0"
          data-tip="How different the two look. A ΔE of 2 is barely visible."
        >
          {wording.gap_text(planned.gap_at(region))}
        </small>
      </li>
    }
  </ul>
}
