// The way from a design to a cloth on the bench, which passes any warnings first.
import icons { Icon }
import widgets/dialog
import ../rules/job { Job }
import ../state/bench { Work }
import ../state/studio
import ../state/workshop
import ./picture { Picture }
import ./verdict { Shortfalls }

pub view StartButton(on.start) {
  var is_asking = false

  live unfinished = if workshop.work is some(work) and work.job.is_under_way() {
    some(work)
  } else {
    none
  }

  fn start(accepted: [Int]) {
    (current, planned) = (studio.current, studio.plan)
    started = Job.start(planned.goal, current.cloth_color, planned.steps, accepted, current.weight)
    @is_asking = started is none
    bench.start(Work { motif: studio.motif, job: started else return })
    on.start()
  }

  <button
    class="primary"
    disabled={studio.plan.steps.is_empty()}
    on.click={if @unfinished is none { start([]) } else { @is_asking = true }}
  >
    "Start dyeing" <Icon name={icons.arrow_right}/>
  </button>
  if @is_asking {
    <Warnings unfinished={@unfinished} on.accept={start(value)} on.close={@is_asking = false}/>
  }
}

// `on.accept` gets the regions that this showed as off target.
view Warnings(unfinished: Work?, on.accept: List<Int>, on.close) {
  flagged = studio.plan.flagged

  <dialog.AlertDialog aria-labelledby="warnings-title" on.close={on.close()}>
    <div class="stack">
      <h2 id="warnings-title">"Before you start"</h2>
      if unfinished is some(work) {
        <p class="alert warning">
          "Your {work.motif.name} cloth is at step {work.job.done + 1} of {work.job.steps.size}. Starting another forgets it."
        </p>
      }
      if not flagged.is_empty() {
        <p>"These baths won't reach {flagged.size.with_noun("target color")}."</p>
        <div class="comparison">
          <figure>
            <Picture layers={studio.layers} fills={studio.motif.targets()} label="Your targets"/>
            <figcaption>"Your targets"</figcaption>
          </figure>
          <figure>
            <Picture
              layers={studio.layers}
              fills={studio.plan.finished.colors()}
              label="What you'll get"
            />
            <figcaption>"What you'll get"</figcaption>
          </figure>
        </div>
        <Shortfalls shown={studio.motif} planned={studio.plan}/>
      }
      <footer>
        <button autofocus on.click={on.close()}>"Not yet"</button>
        <button class="primary" on.click={on.accept(flagged)}>"Start anyway"</button>
      </footer>
    </div>
  </dialog.AlertDialog>
}
