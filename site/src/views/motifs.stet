// The buttons that choose, draw, change and remove motifs.
import icons { Icon }
import widgets/dialog
import ../art/motif { Motif }
import ../state/studio
import ./picture { Picture }
import ./sketch_dialog { SketchDialog }

pub view Motifs() {
  var is_drawing = false

  <div class="motifs" role="group" aria-label="Motifs">
    for at, choice in studio.current.motifs key at { <MotifButton at={at} choice={choice}/> }
    <button class="plain" on.click={@is_drawing = true}>
      <span class="blank"><Icon name={icons.pencil}/></span>
      <small>"Draw one"</small>
    </button>
  </div>
  if @is_drawing {
    <SketchDialog original={none} on.close={@is_drawing = false}/>
  }
}

view MotifButton(at: Int, choice: Motif) {
  live art = choice.art
  live layers = @art.layers()

  <button
    class="plain"
    aria-label="Use {choice.name}"
    aria-pressed={at == studio.current.chosen}
    on.click={studio.change(it => it.chosen = at)}
  >
    <Picture layers={@layers} fills={choice.targets()} label={choice.name}/>
    <small>{choice.name}</small>
  </button>
}

// Only a motif that the designer drew can be redrawn or removed.
pub view OwnMotifButtons() {
  var redrawing: Motif? = none

  if studio.motif.art is :drawn(_) {
    <button
      class="ghost icon small"
      aria-label="Redraw"
      data-tip="Redraw"
      on.click={@redrawing = studio.motif}
    >
      <Icon name={icons.pencil}/>
    </button>
    <button
      class="ghost icon small"
      aria-label="Remove motif"
      data-tip="Remove motif"
      on.click={remove(studio.motif)}
    >
      <Icon name={icons.trash_2}/>
    </button>
  }
  if @redrawing is some(original) {
    <SketchDialog original={original} on.close={@redrawing = none}/>
  }
}

action remove(unwanted: Motif) {
  skip if running

  if await dialog.confirm("Remove {unwanted.name}?", accept: "Remove", is_destructive: true) {
    studio.change(it => it.remove_motif(unwanted))
  }
}
