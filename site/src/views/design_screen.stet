// The screen on which a motif is chosen and colored.
import icons { Icon }
import ../state/studio
import ../wording
import ./motifs { Motifs, OwnMotifButtons }
import ./palette { Palette }
import ./picture { Picture }
import ./regions { Regions }
import ./shelf { Settings, Shelf }
import ./totals { ToBuy }
import ./verdict { Verdict }
import ./weights { Weights }

pub view DesignScreen(on.next) {
  var picked = 0

  // Another motif may have fewer regions.
  live selected = if @picked < studio.motif.regions.size { @picked } else { 0 }

  <div class="toolbar">
    <Motifs/>
    <div class="outlook">
      <Verdict shown={studio.motif} planned={studio.plan}/>
      <small class="workload muted">{wording.workload(studio.plan)}</small>
    </div>
    <button class="primary" on.click={on.next()}>
      "See the sequence" <Icon name={icons.arrow_right}/>
    </button>
  </div>
  <ToBuy/>
  <div class="bench">
    <section class="panel">
      <Preview on.pick={@picked = value}/>
      <Palette region={@selected}/>
    </section>
    <Regions selected={@selected} on.select={@picked = value}/>
    <div class="stack">
      <Shelf/>
      <Weights/>
      <Settings/>
    </div>
  </div>
}

view Preview(on.pick: Int) {
  var shows_dyed = false

  <header>
    <h2>{studio.motif.name}</h2>
    <OwnMotifButtons/>
    <div class="segmented" role="group" aria-label="Colors to show">
      <button class="small" aria-pressed={not @shows_dyed} on.click={@shows_dyed = false}>
        "Target"
      </button>
      <button class="small" aria-pressed={@shows_dyed} on.click={@shows_dyed = true}>
        "As dyed"
      </button>
    </div>
  </header>
  <div class="preview">
    <Picture
      layers={studio.layers}
      fills={if @shows_dyed { studio.plan.finished.colors() } else { studio.motif.targets() }}
      label={
        if @shows_dyed { "The cloth as it will be dyed" } else { "The cloth in its target colors" }
      }
      on.pick={on.pick(value)}
    />
  </div>
}
