// What a sequence takes of each dye.
import ../rules/plan { Plan }
import ../rules/stock
import ../state/studio
import ../wording
import ./swatch { Swatch }

pub view Totals(planned: Plan) {
  <ul class="totals">
    for at, one in studio.current.dyes key at {
      <li>
        <Swatch shown={one.color}/>
        <strong>{one.name}</strong>
        <span class="total">{wording.grams(stock.total(planned.steps, one.name))}</span>
      </li>
    }
  </ul>
}
