// A guide for a batik workshop, which works out what to wax before each dye bath.
import icons { Icon }
import widgets/dialog
import widgets/shortcuts
import widgets/tabs
import widgets/toasts
import widgets/tooltips
import ./state/bench
import ./state/studio
import ./state/workshop
import ./views/design_screen { DesignScreen }
import ./views/picture { WaxPatterns }
import ./views/sequence_screen { SequenceScreen }
import ./views/workshop_screen { WorkshopScreen }

table Screen | label: Str {
  design     | "Design"
  sequence   | "Sequence"
  workshop   | "Workshop"
}

// Someone who comes back to a cloth on the bench goes straight to it.
var screen = if workshop.work is none { Screen.design } else { Screen.workshop }

// The button that was pressed goes with its screen, so the focus moves to the new one.
fn go_to(next: Screen) {
  @screen = next
  Window.focus("screen")
  Window.scroll_to("top")
}

type Shortcut = undo | redo

const commands = [
  shortcuts.Command { id: Shortcut.undo, label: "Undo", keys: "mod+z" },
  shortcuts.Command { id: Shortcut.redo, label: "Redo", keys: "mod+shift+z" },
]

var listener = shortcuts.Listener()

fn run_shortcut(event: KeyEvent) {
  match @listener.press(event, commands) {
    some(:undo) => studio.undo_change()
    some(:redo) => studio.redo_change()
    none => {}
  }
}

view Page() {
  <div on.keydown={if @screen == :design { run_shortcut(event) }}>
    <header id="top" class="masthead">
      <hgroup>
        <h1>"Wax and Dye"</h1>
        <p>"What to wax before each bath"</p>
      </hgroup>
      <tabs.Tabs
        id="screens"
        aria-label="Screens"
        items={Screen.all}
        selected={@screen}
        on.select={@screen = value}
      >
        view label(item) { {item.label} }
      </tabs.Tabs>
      if @screen == :design { <UndoButtons/> }
    </header>
    <main id="screen" tabindex="-1">
      if studio.is_unreadable {
        <p class="alert warning" role="alert">
          "Your saved design couldn't be read, so this is "
          if studio.is_example { "the example." } else { "the last one that this tab had." }
        </p>
      }
      if bench.is_unreadable {
        <p class="alert warning" role="alert">"The saved steps for your cloth couldn't be read."</p>
      }
      <tabs.Panel id="screens">
        match @screen {
          :design => <DesignScreen on.next={go_to(:sequence)}/>
          :sequence => <SequenceScreen on.start={go_to(:workshop)}/>
          :workshop => <WorkshopScreen/>
        }
      </tabs.Panel>
    </main>
    <WaxPatterns/>
    <dialog.ConfirmDialog/>
    <toasts.ToastList/>
    <tooltips.Tooltips/>
  </div>
}

view UndoButtons() {
  <div class="history">
    <button
      class="ghost icon"
      aria-label="Undo"
      data-tip="Undo"
      disabled={not studio.can_undo}
      on.click={studio.undo_change()}
    >
      <Icon name={icons.undo_2}/>
    </button>
    <button
      class="ghost icon"
      aria-label="Redo"
      data-tip="Redo"
      disabled={not studio.can_redo}
      on.click={studio.redo_change()}
    >
      <Icon name={icons.redo_2}/>
    </button>
  </div>
}
