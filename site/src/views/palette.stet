// Colors that the designer's dyes can make, to give to the selected region.
import ../advice
import ../state/studio
import ../wording
import ./swatch { Swatch }

const color_count = 36

pub view Palette(region: Int) {
  live mixes = advice.palette(studio.current, color_count)

  <p class="muted">
    "Pick a color that your dyes make for "
    <strong>{studio.motif.regions.get(region)?.name else ""}</strong>
    ", or tap another part."
  </p>
  <div class="mixes" role="group" aria-label="Colors that your dyes make">
    for at, mix in @mixes key at {
      name = wording.mix_name(mix.baths)
      <button
        class="plain"
        aria-label="Color it {name}"
        data-tip={name}
        on.click={studio.change(it => it.set_target(region, mix.color))}
      >
        <Swatch shown={mix.color}/>
      </button>
    }
  </div>
}
