// The screen that lays out the plan for the design, to check or to print.
import icons { Icon }
import ../state/studio
import ../wording
import ./bath_chart { BathChart }
import ./picture { WaxKey }
import ./start { StartButton }
import ./storyboard { Storyboard }
import ./totals { ToBuy, Totals }
import ./verdict { Verdict }

pub view SequenceScreen(on.start) {
  <div class="toolbar">
    <div>
      <Verdict shown={studio.motif} planned={studio.plan}/>
      <small class="workload muted">{wording.workload(studio.plan)}</small>
    </div>
    if not studio.plan.steps.is_empty() {
      <div class="row">
        <button on.click={Window.print()}><Icon name={icons.printer}/>"Print"</button>
        <StartButton on.start={on.start()}/>
      </div>
    }
  </div>
  <ToBuy/>
  if studio.plan.steps.is_empty() and not studio.to_buy.is_empty() {
    <p class="panel">"There's too little dye in your jars for a bath that would help."</p>
  } else if studio.plan.steps.is_empty() {
    <p class="panel">"There's nothing to dye yet. Choose a color that your dyes can make."</p>
  } else {
    <div class="stack">
      <section class="panel">
        <h2>"Dye for {wording.together("{studio.current.weight}", "g")} of cloth"</h2>
        <Totals planned={studio.plan}/>
      </section>
      <section class="panel">
        <header><h2>"{studio.motif.name}, stage by stage"</h2><WaxKey/></header>
        <Storyboard shown={studio.motif} layers={studio.layers} planned={studio.plan}/>
      </section>
      <section class="panel">
        <h2>"Each region in each bath"</h2>
        <BathChart shown={studio.motif} planned={studio.plan}/>
      </section>
    </div>
  }
}
