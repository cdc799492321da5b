// What a sequence takes of each dye.
import ../rules/plan { Plan }
import ../rules/stock
import ../state/studio
import ../wording
import ./swatch { Swatch }

pub view Totals(planned: Plan) {
  <ul class="totals">
    for at, one in studio.current.shelf.dyes key at {
      total = stock.total(planned.steps, one)
      <li>
        <Swatch shown={one.color}/>
        <strong>{one.name}</strong>
        <span class="total">{wording.grams(total)}</span>
        <span class="left muted">
          if studio.current.stock.jar(one).holds() is some(holds) {
            "{wording.grams(holds - total)} will be left"
          } else {
            "Plenty will be left"
          }
        </span>
      </li>
    }
  </ul>
}

// What the jars lack for the sequence that plenty of dye would give.
pub view ToBuy() {
  if not studio.to_buy.is_empty() {
    more = studio.to_buy.map(short => "{wording.grams(short.lack)} more {short.dye.name}")
    <p class="alert warning to-buy" role="status">
      "This is planned with what's in your jars. The usual sequence needs {more.join(", ")}."
    </p>
  }
}
