// The dyes that the designer has, and the cloth that she starts from.
import icons { Icon }
import widgets/toasts
import ../rules/color { Tolerance }
import ../rules/dye { Bath, Dye, full_strength }
import ../shelf { longest_name, most_dyes }
import ../state/studio
import ../state/workshop
import ../wording
import ./swatch { ColorField, Swatch }

pub view Shelf() {
  <section class="panel" aria-labelledby="dyes-title">
    <header><h2 id="dyes-title">"Your dyes"</h2></header>
    <p class="muted">"Enter each as it looks on white cloth after one full-strength bath."</p>
    if studio.current.shelf.dyes.is_empty() {
      <p class="alert">"Add a dye, or the cloth will stay as it is."</p>
    }
    <ul class="dyes" tabindex="-1">
      for at, dye in studio.current.shelf.dyes key (at, dye.id()) { <DyeRow at={at} dye={dye}/> }
    </ul>
    if studio.current.shelf.has_room() {
      <NewDye/>
    } else {
      <p class="muted">"The shelf holds {most_dyes} dyes. Remove one to add another."</p>
    }
  </section>
}

view DyeRow(at: Int, dye: Dye) {
  <li>
    <ColorField
      label="Color of {dye.name}"
      shown={dye.color}
      on.choose={studio.change(it => it.recolor_dye(dye.name, value))}
    />
    <div>
      <DyeName id="dye-name-{at}" name={dye.name}/>
      <span class="ramp" tabindex="0" data-tip="On your cloth at ¼, ½, ¾ and full\u{a0}strength">
        for strength in 1..=full_strength {
          <Swatch shown={studio.current.sample([Bath { dye, strength }])}/>
        }
      </span>
    </div>
    <button
      class="ghost icon small"
      aria-label="Remove {dye.name}"
      on.click={studio.change(it => it.remove_dye(dye.name))}
    >
      <Icon name={icons.x}/>
    </button>
  </li>
}

// The field lies unseen over the name until it has the focus, so a long name can still wrap. Enter
// and Escape pass the focus to the name, which puts a phone's keyboard away.
view DyeName(id: HtmlName, name: Text) {
  var draft: Text? = none

  fn keep() {
    typed = @draft.take() else return
    (before, on_bench) = (copy name, workshop.dyes)
    if studio.current.shelf.why_not_rename(before, typed, on_bench) is some(reason) {
      toasts.show("{reason} {before} keeps its name.", kind: :error, duration: 8s)
    } else {
      studio.change(it => it.rename_dye(before, typed, on_bench))
    }
  }

  <div class="name">
    <input
      aria-label="Name of {name}"
      maxlength={longest_name}
      autocomplete="off"
      enterkeyhint="done"
      value={@draft else name}
      on.input={@draft = value}
      on.blur={keep()}
      on.keydown.enter={Window.focus(id)}
      on.keydown.escape={
        @draft = none
        Window.focus(id)
      }
    />
    // This follows the typing, so that no row moves under the click that leaves the field.
    <strong id={id} tabindex="-1">{@draft else name}</strong>
    <Icon name={icons.pencil}/>
  </div>
}

view NewDye() {
  var name = ""
  var full_color = color.from_hex(0x7a4a26)
  var problem: Text? = none

  fn add() {
    (typed, chosen, on_bench) = (@name, @full_color, workshop.dyes)
    @problem = studio.current.shelf.why_not_add(typed)
    if @problem is not none { return }
    studio.change(it => it.add_or_put_back_dye(typed, chosen, on_bench))
    @name = ""
  }

  <form on.submit={add()}>
    <ColorField label="Color of the new dye" shown={@full_color} on.choose={@full_color = value}/>
    <input
      aria-label="Name of the new dye"
      placeholder="Name a new dye"
      maxlength={longest_name}
      value={edit @name}
    />
    <button aria-label="Add dye">"Add"</button>
  </form>
  if @problem is some(message) { <p class="danger" role="alert">{message}</p> }
}

pub view Settings() {
  <section class="panel" aria-label="Cloth and matching">
    <div class="setting">
      <strong>"Undyed cloth"</strong>
      <ColorField
        label="Color of the undyed cloth"
        shown={studio.current.cloth_color}
        on.choose={studio.change(it => it.cloth_color = value)}
      />
    </div>
    <div class="setting">
      <strong>"Match"</strong>
      <div class="segmented" role="group" aria-label="How closely to match">
        for choice in Tolerance.all {
          <button
            class="small"
            aria-pressed={choice == studio.current.tolerance}
            data-tip="Within {wording.gap_text(choice.widest_gap)}"
            on.click={studio.change(it => it.tolerance = choice)}
          >
            {choice.label}
          </button>
        }
      </div>
    </div>
    <small class="muted">
      "A looser match flags fewer colors, and can save baths. Real dyes vary, so try a scrap first."
    </small>
  </section>
}
