// Where the design is saved. That's :unsent, the area that outlasts a crash. Earlier pages saved it
// in :local, so a design that's found there is shown, and is moved just before the first change.
// Only this file knows that there are two places.
import storage
import ../design { Design }

const slot_name = "design"

// `on.outside_change` runs when the design was saved by something else, such as another tab.
pub helper open(on.outside_change) {
  live in_local = storage.slot(slot_name, design.example())

  live saved =
    storage.slot(slot_name, @in_local.value, area: :unsent, on.outside_change: on.outside_change())

  pub live value = @saved.value

  pub live is_unreadable =
    @saved.is_unreadable or (@saved.found is none and @in_local.is_unreadable)

  pub live is_example = @saved.found is none and @in_local.found is none

  // Returns the design as it was before the change.
  pub fn change(make_change: pure fn(edit Design)) -> Design {
    move_from_local()
    before = copy @saved.value
    @saved.change(it => make_change(edit it))
    before
  }

  pub fn set(next: Design) { @saved.set(next) }

  // This isn't done as the page opens, when a later design may be about to come back from a crash.
  fn move_from_local() {
    if Storage.get(:unsent, slot_name) is not none { return }
    text = Storage.get(:local, slot_name) else return

    // There may be no room for both. So the old one goes first, once it's sure that it can go back.
    if not Storage.set(:local, slot_name, text) { return }
    _ = Storage.set(:local, slot_name, none)
    if not Storage.set(:unsent, slot_name, text) { _ = Storage.set(:local, slot_name, text) }
    @saved.read_again()
  }
}
