// The screen that leads the designer through a cloth, one step at a time.
import icons { Icon }
import extra/zoomable { Zoomable }
import ../state/bench { Work }
import ../state/studio
import ../state/workshop
import ../wording
import ./instructions { Instructions }
import ./picture { Picture, Stage, WaxKey }
import ./start { StartButton }
import ./storyboard { Storyboard }
import ./verdict { Verdict }

pub view WorkshopScreen() {
  if workshop.work is some(work) {
    <Bench work={work}/>
  } else {
    <section class="panel vacant">
      <Picture
        layers={studio.layers}
        fills={studio.plan.finished.colors()}
        label="The cloth as it will be dyed"
      />
      <h2>"There's no cloth on the bench"</h2>
      <p class="muted">"{studio.motif.name} takes {wording.workload(studio.plan)}."</p>
      <Verdict shown={studio.motif} planned={studio.plan}/>
      <StartButton/>
    </section>
  }
}

view Bench(work: Work) {
  live art = work.motif.art
  live layers = @art.layers()
  live planned = work.job.plan()

  <div class="bench">
    <section class="panel now">
      <Zoomable class="zoom" label="The cloth">
        if work.job.next_step() is some(step) {
          <Stage
            layers={@layers}
            after={@planned.stages()[work.job.done]}
            step={step}
            label="The cloth after this step"
          />
        } else {
          <Picture layers={@layers} fills={@planned.finished.colors()} label="The finished cloth"/>
        }
      </Zoomable>
      <footer>
        if work.job.next_step() is none {
          <strong>"How it should look now"</strong>
        } else {
          <strong>"How it should look after this step"</strong>
          <WaxKey/>
        }
      </footer>
    </section>
    <Instructions work={work} layers={@layers} planned={@planned}/>
    <section class="panel whole">
      <header>
        <h2>"This {work.motif.name} cloth, stage by stage"</h2>
        <button on.click={Window.print()}><Icon name={icons.printer}/>"Print"</button>
      </header>
      <Verdict shown={work.motif} planned={@planned}/>
      <Storyboard shown={work.motif} layers={@layers} planned={@planned} current={work.job.done}/>
    </section>
  </div>
}
