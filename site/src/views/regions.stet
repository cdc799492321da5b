// The list of a motif's regions, each with its target and what the plan makes of it.
import icons { Icon }
import ../advice
import ../art/motif { Region }
import ../rules/recipe
import ../state/studio
import ../state/workshop
import ../wording
import ./picture { Stencil }
import ./swatch { ColorField, Swatch }

pub view Regions(selected: Int, on.select: Int) {
  <section class="panel" aria-labelledby="regions-title">
    <header>
      <h2 id="regions-title">"Regions"</h2>
      <small class="muted">"Target → as dyed"</small>
    </header>
    <ul class="regions">
      for at, region in studio.motif.regions key at {
        <Row at={at} region={region} is_selected={at == selected} on.select={on.select(at)}/>
      }
    </ul>
  </section>
}

view Row(at: Int, region: Region, is_selected: Bool, on.select) {
  live is_flagged = studio.plan.flagged.has(at)

  <li class.selected={is_selected} class.flagged={@is_flagged}>
    <button
      class="plain"
      aria-label="Select {region.name}"
      aria-pressed={is_selected}
      on.click={on.select()}
    >
      <Stencil layers={studio.layers} region={at}/>
      <span>
        <strong>{region.name}</strong>
        <small class="mix">{wording.mix_name(studio.plan.baths_on(at))}</small>
      </span>
    </button>
    <ColorField
      label="Target for {region.name}"
      shown={region.target}
      on.choose={studio.change(it => it.set_target(at, value))}
    />
    <Icon name={if @is_flagged { icons.triangle_alert } else { icons.arrow_right }}/>
    <span
      class="outcome"
      tabindex="0"
      data-tip="{wording.gap_text(studio.plan.gap_at(at))} from the target"
    >
      <Swatch shown={studio.plan.finished.color_of(at)}/>
    </span>
    if @is_flagged { <Remedies at={at} region={region}/> }
  </li>
}

view Remedies(at: Int, region: Region) {
  live missing = advice.dye_for(studio.current, region, workshop.dyes)

  <div class="remedies">
    <p>
      if not studio.to_buy.is_empty() and not studio.usual_plan.flagged.has(at) {
        "There isn't enough dye in your jars for this."
      } else if @missing is none {
        "This is too light for your cloth, since dye only darkens."
      } else {
        "Your dyes don't come close to this in {recipe.most_baths} baths."
      }
    </p>
    <button
      class="small"
      aria-label="Accept the dyed color for {region.name}"
      on.click={
        shown = studio.plan
        studio.change(it => it.accept_color(shown, at))
      }
    >
      "Accept the dyed color"
    </button>
    if @missing is some(dye) and studio.current.shelf.has_room() {
      <button
        class="small"
        aria-label="Add a dye for {region.name}"
        on.click={
          on_bench = workshop.dyes
          studio.change(it => it.take_suggested_dye(dye.name, dye.color, on_bench))
        }
      >
        "Add a dye"
      </button>
    }
  </div>
}
