// The dialog in which the designer draws a motif of her own, or changes one.
import icons { Icon }
import router
import unicode
import widgets/dialog
import ../art/drawing { Drawing }
import ../art/motif { Motif, Region }
import ../art/sketch { Brush, Repeat, Stroke }
import ../rules/color { from_hex }
import ../state/studio
import ./drawing_pad { DrawingPad }
import ./swatch { Swatch }

// These are the targets that new regions start with, and the example's dyes can make them all.
const inks: List<u32> = [
  0x0f4077, 0xfaf5e8, 0xf0b51c, 0xc02106, 0x3bb8b8, 0x388816, 0xd74e0d, 0x2d1905,
]

// A motif's own regions, and then a spare one in each ink that it has room for.
fn regions_to_draw(original: Motif?) -> List<Region> {
  var regions: List<Region> = original?.regions else []
  for ink in inks.map(from_hex) {
    if regions.size >= inks.size or regions.any(region => region.target == ink) { continue }
    var number = regions.size
    while regions.any(region => region.name == "Region {number}") { number += 1 }
    regions.push(Region {
      name: if number == 0 { "Ground" } else { "Region {number}" },
      target: ink,
    })
  }

  regions
}

fn name_of(original: Motif?) -> Text { original?.name else "My motif" }

fn strokes_of(original: Motif?) -> List<Stroke> {
  if original?.art is some(:drawn(strokes)) { strokes } else { [] }
}

const discard_question = "Discard what you've drawn?"

pub view SketchDialog(original: Motif?, on.close) {
  var name = name_of(original)
  var regions = regions_to_draw(original)
  var sheet = Drawing(strokes_of(original))
  var pen = Stroke { region: 1, brush: :bold, repeat: :eight, spots: [] }

  live strokes = @sheet.strokes
  live kept = @sheet.kept_regions()
  live problem = problem_with(@name, @kept.map(at => @regions[at]))
  live dropped = dropped_names(original, @regions, @strokes, @kept)
  live is_unchanged = @name == name_of(original)
    and @regions == regions_to_draw(original)
    and @strokes == strokes_of(original)

  task guard_unsaved_work {
    run while not @is_unchanged

    await router.ask_before_leaving(discard_question)
  }

  fn save() {
    (drawn, replaced) = (Motif.drawn(@name.trim(), @regions, @strokes), original)
    studio.change(it => it.save_motif(drawn, replaced))
    on.close()
  }

  action leave() {
    skip if running

    if @is_unchanged
        or await dialog.confirm(
          discard_question,
          accept: "Discard",
          decline: "Keep drawing",
          is_destructive: true,
        ) {
      await on.close()
    }
  }

  <dialog.AlertDialog class="roomy" aria-labelledby="sketch-title" on.close={leave()}>
    <div class="stack">
      <h2 id="sketch-title">"Draw a motif"</h2>
      <div class="easel">
        <DrawingPad
          strokes={@strokes}
          fills={@regions.map(region => region.target)}
          pen={@pen}
          on.stroke={@sheet.add(value)}
        />
        <div class="tools">
          <label>"Motif name" <input maxlength="30" value={edit @name}/></label>
          <Inks regions={edit @regions} pen={edit @pen}/>
          <PenChoices pen={edit @pen}/>
          <button disabled={@strokes.is_empty()} on.click={@sheet.undo()}>
            <Icon name={icons.undo_2}/>"Undo a stroke"
          </button>
        </div>
      </div>
      <footer>
        <p class="muted" role="status">
          if @dropped.is_empty() {
            {@problem else "You'll choose its colors next."}
          } else {
            <strong class="dropped">
              "{@dropped.join(", ")} can't be seen, and will be dropped."
            </strong>
            if @problem is some(message) { " {message}" }
          }
        </p>
        <button on.click={leave()}>"Cancel"</button>
        <button class="primary" disabled={@problem is not none} on.click={save()}>
          "Save motif"
        </button>
      </footer>
    </div>
  </dialog.AlertDialog>
}

// A spare ink that she hasn't drawn with isn't yet a region to lose.
fn dropped_names(
  original: Motif?,
  regions: [Region],
  strokes: [Stroke],
  kept: [Size],
) -> List<Text> {
  var names = List<Text>()
  for at, region in regions {
    is_hers = at < (original?.regions.size else 0) or strokes.any(stroke => stroke.region == at)
    if is_hers and not kept.has(at) {
      names.push(if region.name.is_blank() { "An unnamed region" } else { region.name })
    }
  }

  names
}

// The steps call for a region by its name, so each needs one of its own.
fn problem_with(name: Str, regions: [Region]) -> Text? {
  names = regions.map(region => unicode.name_key(region.name))
  if regions.size < 2 { return "Drag on the cloth to draw." }
  if name.is_blank() { return "Give the motif a name." }
  if names.has("") or Set.of(names).size < names.size {
    return "Give each region a name of its own."
  }

  none
}

view Inks(edit regions: List<Region>, edit pen: Stroke) {
  <div role="group" aria-label="Region to draw">
    <strong>"Region to draw"</strong>
    <div class="inks">
      for at, region in @regions key at {
        <button
          class="plain"
          aria-label="Draw {region.name}"
          aria-pressed={at == @pen.region}
          on.click={@pen.region = at}
        >
          <Swatch shown={region.target}/>
        </button>
      }
    </div>
  </div>
  <label>
    "Region name" <input key={@pen.region} maxlength="24" value={edit @regions[@pen.region].name}/>
  </label>
}

view PenChoices(edit pen: Stroke) {
  <div role="group" aria-label="Brush">
    <strong>"Brush"</strong>
    <div class="segmented">
      for brush in Brush.all {
        <button class="small" aria-pressed={brush == @pen.brush} on.click={@pen.brush = brush}>
          {brush.label}
        </button>
      }
    </div>
  </div>
  <div role="group" aria-label="Repeat">
    <strong>"Repeat"</strong>
    <div class="segmented">
      for repeat in Repeat.all {
        <button class="small" aria-pressed={repeat == @pen.repeat} on.click={@pen.repeat = repeat}>
          {repeat.label}
        </button>
      }
    </div>
  </div>
}
