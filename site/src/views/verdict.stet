// Says whether a plan meets its targets.
import icons { Icon }
import ../art/motif { Motif }
import ../rules/plan { Plan }
import ../wording

pub view Verdict(shown: Motif, planned: Plan) {
  <p class="verdict" class.flagged={not planned.flagged.is_empty()} role="status">
    if planned.flagged.is_empty() {
      <Icon name={icons.circle_check}/>
      "Every color is on target"
    } else {
      <Icon name={icons.triangle_alert}/>
      "Off target: {wording.region_names(shown, planned.flagged)}"
    }
  </p>
}
