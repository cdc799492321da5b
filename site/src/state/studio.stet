// The design that's being worked on, which is saved in the browser, and the plan that follows from
// it.
import extra/undo
import ../design { Design }
import ./bench
import ./design_slot

var history = undo.History<Design>.new(max_steps: 100)

// Undo would erase another tab's work, so it starts over when one saves.
live saved = design_slot.open(on.outside_change: @history.clear())

// The jars allow for every bath that's been finished since they were saved, as bench.stet explains.
pub live current = @saved.value.caught_up(bench.ledger)
pub live is_unreadable = @saved.is_unreadable
pub live is_example = @saved.is_example
pub live motif = @current.motif()
live plans = @current.plans()
pub live plan = @plans.fitted
pub live usual_plan = @plans.usual
pub live to_buy = @current.stock.shortages(@usual_plan.steps)
pub live can_undo = @history.can_undo()
pub live can_redo = @history.can_redo()

// This is apart from the motif so that a new color doesn't redraw the shapes.
live art = @motif.art
pub live layers = @art.layers()

// Makes a change as one step that can be undone.
pub fn change(make_change: pure fn(edit Design)) {
  ledger = bench.ledger
  replaced = @saved.change(it => {
    it = it.caught_up(ledger)
    make_change(edit it)
  })

  before = replaced.caught_up(ledger)
  if @current != before { @history.record(before) }
}

pub fn undo_change() {
  var restored = copy @current
  if @history.undo(edit restored) { restore(restored) }
}

pub fn redo_change() {
  var restored = copy @current
  if @history.redo(edit restored) { restore(restored) }
}

fn restore(earlier: Design) { @saved.set(@current.restored(earlier)) }

// Saves the jars as `current` shows them, if baths have changed them. It isn't a step to undo.
pub fn save_jars() {
  if @current.stock.jars == @saved.value.stock.jars { return }
  ledger = bench.ledger
  _ = @saved.change(it => it = it.caught_up(ledger))
}
