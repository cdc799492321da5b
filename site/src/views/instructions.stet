// What to do now, and the buttons that move through a job.
import icons { Icon }
import ../art/motif { Motif }
import ../art/shape { Layer }
import ../rules/cloth { Cloth, Step }
import ../rules/plan { Plan }
import ../state/bench { Work }
import ../state/studio
import ../state/workshop
import ../wording
import ./changed_dyes { ChangedDyes }
import ./revision_dialog { RevisionDialog }
import ./picture { Stencil }
import ./storyboard { StepIcon }
import ./swatch { Swatch }
import ./verdict { Shortfalls }

type Trouble = miss | shortage

pub view Instructions(work: Work, layers: List<Layer>, planned: Plan) {
  var trouble: Trouble? = none

  live shortages = studio.current.stock.shortages(work.job.steps[work.job.done..])

  (done, steps) = (work.job.done, work.job.steps)

  <section class="panel instructions" tabindex="-1">
    <progress aria-label="Steps done" value={done} max={steps.size}></progress>
    <div class="words" aria-live="polite">
      if work.job.next_step() is some(step) {
        <small class="muted">"Step {done + 1} of {steps.size}"</small>
        <h2><StepIcon step={step}/>{wording.command(step)}</h2>
        <p>{wording.guidance(step)}</p>
        <ChangedDyes steps={[step]}/>
        for short in studio.current.stock.shortages([step]) key short.dye {
          <p class="alert warning short-bath">
            "Your jar is {wording.grams(short.lack)} short for this bath. Done will empty it."
          </p>
        }
        missed = work.job.missed_at(done).sorted()
        if not missed.is_empty() {
          <p class="alert warning">
            "Recorded as missed here: {wording.region_names(work.motif, missed)}"
          </p>
        }
      } else {
        <h2>"Ayekoo! Your cloth is finished."</h2>
        <p>"It took {wording.workload(planned)}."</p>
      }
    </div>
    if not @shortages.is_empty() {
      <div class="alert warning shortage">
        <p role="status">"There isn't enough dye to finish. {wording.shortages(@shortages)}"</p>
        <button on.click={@trouble = :shortage}>"Replan with what I have"</button>
      </div>
    }
    <div class="detail">
      match work.job.next_step() {
        some(:wax(regions)) => <ToWax shown={work.motif} layers={layers} regions={regions}/>
        some(step) => <Effects
          shown={work.motif}
          before={planned.start.after_all(steps[..done])}
          step={step}
        />
        none => <Shortfalls shown={work.motif} planned={planned}/>
      }
    </div>
    <footer>
      <button disabled={done == 0} on.click={workshop.go_back()}>
        <Icon name={icons.arrow_left}/>"Back"
      </button>
      <button disabled={work.job.possible_misses().is_empty()} on.click={@trouble = :miss}>
        <Icon name={icons.life_buoy}/>"I missed a region"
      </button>
      // A double click would pass over a step unseen, and a waxing that's skipped ruins the cloth.
      if done < steps.size {
        <button class="primary" on.click={if event.click_count < 2 { workshop.finish_step(done) }}>
          <Icon name={icons.check}/>"Done"
        </button>
      } else {
        <button class="primary" on.click={if event.click_count < 2 { bench.clear() }}>
          "Clear the bench"
        </button>
      }
    </footer>
  </section>

  // The key clears the ticks if another tab changes the job that they were about.
  if @trouble is some(kind) {
    <RevisionDialog
      key={work.job}
      work={work}
      layers={layers}
      is_replanning={kind == :shortage}
      on.close={@trouble = none}
    />
  }
}

view ToWax(shown: Motif, layers: List<Layer>, regions: List<Int>) {
  <ul class="to-wax">
    for region in regions {
      <li><Stencil layers={layers} region={region}/>{shown.regions[region].name}</li>
    }
  </ul>
}

// What a step does to each region.
view Effects(shown: Motif, before: Cloth, step: Step) {
  live after = before.after(step)

  <ul class="effects">
    for region, patch in before.patches key region {
      <li>
        <Swatch shown={before.color_of(region)}/>
        if step is :dip(_) and not patch.is_waxed {
          <Icon name={icons.arrow_right}/>
          <Swatch shown={@after.color_of(region)}/>
        }
        <strong>{shown.regions[region].name}</strong>
        <small class="muted">{effect(step, patch.is_waxed)}</small>
      </li>
    }
  </ul>
}

table effect(step: Step, is_waxed: Bool) -> Str {
  :boil_out | true  => "wax comes off"
  _         | true  => "under wax"
  :dip(_)   | false => "takes the dye"
  _         | false => "bare"
}
