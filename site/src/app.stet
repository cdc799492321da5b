// A guide for a batik workshop, which works out what to wax before each dye bath.
import icons { Icon }
import widgets/tooltips
import ./state/studio
import ./views/design_screen { DesignScreen }

view Page() {
  <div>
    <header class="masthead">
      <hgroup>
        <h1>"Wax and Dye"</h1>
        <p>"What to wax before each bath"</p>
      </hgroup>
      <UndoButtons/>
    </header>
    <main><DesignScreen/></main>
    <tooltips.Tooltips/>
  </div>
}

view UndoButtons() {
  <div class="history">
    <button
      class="ghost icon"
      aria-label="Undo"
      data-tip="Undo"
      disabled={not studio.can_undo}
      on.click={studio.undo_change()}
    >
      <Icon name={icons.undo_2}/>
    </button>
    <button
      class="ghost icon"
      aria-label="Redo"
      data-tip="Redo"
      disabled={not studio.can_redo}
      on.click={studio.redo_change()}
    >
      <Icon name={icons.redo_2}/>
    </button>
  </div>
}
