// The design that's being worked on, which is saved in the browser, and the plan that follows from
// it.
import storage
import extra/undo
import ../design { Design }
import ./workshop

var history = undo.History<Design>.new(max_steps: 100)

const slot_name = "design"

// Earlier pages saved it here, where a crash could lose it. It's shown until the first change.
live older = storage.slot(slot_name, design.example())

// This area outlasts a crash. Undo would erase another tab's work, so it starts over when one
// saves.
live saved =
  storage.slot(slot_name, @older.value, area: :unsent, on.outside_change: @history.clear())

// The bench saves a finished bath and its dye in one write, and the jars here follow that.
pub live current = @saved.value.caught_up(workshop.ledger)
pub live is_unreadable = @saved.is_unreadable or (@saved.found is none and @older.is_unreadable)
pub live is_example = @saved.found is none and @older.found is none
pub live motif = @current.motif()
live plans = @current.plans()
pub live plan = @plans.fitted
pub live usual_plan = @plans.usual
pub live to_buy = @current.stock.shortages(@usual_plan.steps)
pub live can_undo = @history.can_undo()
pub live can_redo = @history.can_redo()

// This is apart from the motif so that a new color doesn't redraw the shapes.
live art = @motif.art
pub live layers = @art.layers()

// Makes a change as one step that can be undone.
pub fn change(make_change: pure fn(edit Design)) {
  move_older_save()
  before = copy @current
  @saved.change(it => {
    it = it.caught_up(before.stock.ledger)
    make_change(edit it)
  })

  if @current != before { @history.record(before) }
}

// This isn't done as the page opens, when a later design may be about to come back from a crash.
fn move_older_save() {
  if Storage.get(:unsent, slot_name) is not none { return }
  text = Storage.get(:local, slot_name) else return

  // There may be no room for both. So the old one goes first, once it's sure that it can go back.
  if not Storage.set(:local, slot_name, text) { return }
  _ = Storage.set(:local, slot_name, none)
  if not Storage.set(:unsent, slot_name, text) { _ = Storage.set(:local, slot_name, text) }
  @saved.read_again()
}

pub fn undo_change() {
  var restored = copy @current
  if @history.undo(edit restored) { restore(restored) }
}

pub fn redo_change() {
  var restored = copy @current
  if @history.redo(edit restored) { restore(restored) }
}

fn restore(earlier: Design) { @saved.set(@current.restored(earlier)) }

// This keeps the jars right even if the bench's save is damaged later. It isn't a step to undo.
pub fn save_jars() {
  if @current.stock.jars != @saved.value.stock.jars {
    change(_ => {})
  }
}
