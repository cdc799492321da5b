// The list of a motif's regions, each with its target and what the plan makes of it.
import icons { Icon }
import ../art/motif { Region }
import ../state/studio
import ../wording
import ./picture { ColorField, Stencil, Swatch }

pub view Regions(selected: Int, on.select: Int) {
  <section class="panel" aria-labelledby="regions-title">
    <header>
      <h2 id="regions-title">"Regions"</h2>
      <small class="muted">"Target → as dyed"</small>
    </header>
    <ul class="regions">
      for at, region in studio.motif.regions key at {
        <Row at={at} region={region} is_selected={at == selected} on.select={on.select(at)}/>
      }
    </ul>
  </section>
}

view Row(at: Int, region: Region, is_selected: Bool, on.select) {
  live is_flagged = studio.plan.flagged.has(at)

  <li class.selected={is_selected} class.flagged={@is_flagged}>
    <button
      class="plain"
      aria-label="Select {region.name}"
      aria-pressed={is_selected}
      on.click={on.select()}
    >
      <Stencil layers={studio.layers} region={at}/>
      <span>
        <strong>{region.name}</strong>
        <small class="mix">{wording.mix_name(studio.plan.baths_on(at))}</small>
      </span>
    </button>
    <ColorField
      label="Target for {region.name}"
      shown={region.target}
      on.choose={studio.change(it => it.set_target(at, value))}
    />
    <Icon name={if @is_flagged { icons.triangle_alert } else { icons.arrow_right }}/>
    <span class="outcome" data-tip="{wording.gap_text(studio.plan.gap_at(at))} from the target">
      <Swatch shown={studio.plan.finished.color_of(at)}/>
    </span>
  </li>
}
