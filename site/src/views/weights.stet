// The fields for the cloth's weight and each dye's amounts, which are folded away until wanted.
import icons { Icon }
import widgets/toasts
import ../entry
import ../rules/dye { Dye }
import ../state/studio
import ../wording

// This outlasts the screen, since she goes to and fro between these and the sequence.
var is_open = false

pub view Weights() {
  <section class="panel weights" aria-label="Amounts">
    <button class="plain fold" aria-expanded={@is_open} on.click={@is_open = not @is_open}>
      <strong>"Weights and jars"</strong>
      <Icon name={if @is_open { icons.chevron_up } else { icons.chevron_down }}/>
    </button>
    if @is_open { <Fields/> }
  </section>
}

view Fields() {
  <div class="fields whole-cloth">
    <strong>"Dry cloth"</strong>
    <Field
      label="Weight of the dry cloth"
      shown="{studio.current.weight}"
      unit="g"
      on.enter={enter_weight(value)}
    />
  </div>
  if not studio.current.shelf.dyes.is_empty() {
    <div class="fields muted" aria-hidden="true">
      <span></span>
      <small>"Full bath"</small>
      <small>"In the jar"</small>
    </div>
    for at, one in studio.current.shelf.dyes key (at, one.id()) { <DyeFields dye={one}/> }
    <small class="muted">
      "A full bath is a percentage of the cloth's weight. A blank jar has plenty."
    </small>
  }
}

view DyeFields(dye: Dye) {
  jar = studio.current.stock.jar(dye)

  <div class="fields">
    <strong>{dye.name}</strong>
    <Field
      label="Full bath of {dye.name}"
      shown={wording.decimal(jar.percent)}
      unit="%"
      on.enter={enter_percent(dye, value)}
    />
    <Field
      label="Jar of {dye.name}"
      shown={jar.holds().map(holds => wording.decimal(holds)) else ""}
      unit="g"
      on.enter={enter_jar(dye, value)}
    />
  </div>
}

// If what's typed is refused, the field goes back to what it showed.
view Field(label: Str, shown: Text, unit: Str, on.enter: Text) {
  <span class="input">
    <input inputmode="decimal" aria-label={label} value={shown} on.change={on.enter(value)}/>
    <span class="muted">{unit}</span>
  </span>
}

fn enter_weight(typed: Str) {
  weight = entry.weight(typed)
    else return refuse("The cloth's weight has to be a whole number of grams, from 1 to 50,000.")
  studio.change(it => it.weight = weight)
}

fn enter_percent(dye: Dye, typed: Str) {
  most = wording.together("20.0", "percent")
  percent = entry.percent(typed)
    else return refuse("A full bath of {dye.name} has to be from 0.1 to {most}, in tenths.")
  studio.change(it => it.stock.set_percent(dye, percent))
}

fn enter_jar(dye: Dye, typed: Str) {
  holds = entry.jar(typed)
  if holds is none and not typed.is_blank() {
    most = wording.together("100,000", "grams")
    return refuse("The jar of {dye.name} has to be blank, or from 0 to {most}, in tenths.")
  }

  studio.change(it => it.stock.set_holds(dye, holds))
}

// The press that leaves a field may also leave the screen, and a toast is still seen then.
fn refuse(reason: Str) {
  toasts.show("{reason} It hasn't been changed.", kind: :error, duration: 8s)
}
