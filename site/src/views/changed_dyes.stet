// Names the dyes that some steps call for, and that are no longer on the shelf as they were.
import ../rules/cloth { Step }
import ../state/studio

pub view ChangedDyes(steps: List<Step>) {
  for at, changed in studio.current.shelf.changed_dyes(steps) key at {
    (name, fate) = (changed.dye.name, if changed.is_removed { "removed" } else { "recolored" })
    <p class="changed-dye">
      "{name} has been {fate}. The picture assumes the dye as it was."

      // A rename to this name is refused, but Undo or Redo can still bring one back.
      if changed.is_removed and studio.current.shelf.why_not_add(name) is not none {
        " The {name} on your shelf is another dye."
      }
    </p>
  }
}
