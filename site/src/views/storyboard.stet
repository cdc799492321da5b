// A whole sequence at a glance, with a picture of the cloth after each step.
import icons { Icon }
import ../art/motif { Motif }
import ../art/shape { Layer }
import ../rules/cloth { Step }
import ../rules/plan { Plan }
import ../wording
import ./changed_dyes { ChangedDyes }
import ./picture { Stage }
import ./swatch { Swatch }

// Drying changes nothing that can be seen, so it shares a card with the step before it.
pub view Storyboard(shown: Motif, layers: List<Layer>, planned: Plan, current: Int? = none) {
  live stages = planned.stages()

  <ol class="storyboard">
    for at, step in planned.steps key at {
      if step is :dry { continue }
      then_dries = planned.steps.get(at + 1) is some(:dry)
      is_current = current == at or (then_dries and current == at + 1)
      <li aria-current={if is_current { "step" }}>
        <Stage
          layers={layers}
          after={@stages[at]}
          step={step}
          label="The cloth after step {at + 1}"
        />
        <h3>
          <StepIcon step={step}/>
          <span class="title">{wording.step_title(planned.steps, at)}</span>
          <small class="muted">
            if then_dries { "Steps {at + 1}–{at + 2}" } else { "Step {at + 1}" }
          </small>
        </h3>
        <p>
          {wording.step_detail(shown, step)} if then_dries { ", then dry" }
        </p>
        if step is :dip(bath) and bath.amounts is some(weighed) {
          <div class="amounts">{wording.bath_amounts(weighed)}</div>
        }
        <ChangedDyes steps={[step]}/>
      </li>
    }
  </ol>
}

pub view StepIcon(step: Step) {
  <span class="step-icon">
    match step {
      :wax(_) => <Icon name={icons.brush}/>
      :dip(bath) => <Swatch shown={bath.layer().color()}/>
      :dry => <Icon name={icons.wind}/>
      :boil_out => <Icon name={icons.flame}/>
    }
  </span>
}
