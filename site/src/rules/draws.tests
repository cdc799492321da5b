import ./dye { Dye }
import ./plan { Goal }
import ./samples { blue, measured, white, yellow }
import ./stock { Ledger }

// The baths take 21.0 g of Yellow, 10.5 g of Blue and 5.3 g of Yellow.
fn three_baths() -> Job {
  supply = measured([], [])
  baths = [supply.bath(yellow, 4), supply.bath(blue, 2), supply.bath(yellow, 1)]
  steps = baths.flat_map(bath => [Step.dip(bath), :dry])
  Job.start(Goal { targets: [white], tolerance: :close }, white, steps, [0], weight: 700)
    else panic("it was refused")
}

type Move = done | back | enter(u8?) | start_again

// The model knows only Yellow's jar, and what each step took from it.
test "a jar follows any series of moves, and an older copy of it catches up" (moves: List<Move>) {
  var current = three_baths(), draws = List<Draw?>(), stock = measured([yellow], [300]).stock
  var holds: Int? = 300, took = List<Int>(), as_entered = copy stock
  for next in moves {
    match next {
      :done => if current.is_under_way() {
        took.push(min([210, 0, 0, 0, 53, 0][current.done], holds else 0))
        holds = holds.map(grams => grams - took[current.done])
        current.finish_step(current.done)
      }
      :back => if took.pop() is some(returned) {
        holds = holds.map(grams => grams + returned)
        current.go_back()
      }
      :enter(grams) => {
        holds = grams.map(tenths => Int(tenths))
        stock.set_holds(Dye { ..yellow, name: "YELLOW" }, holds)
        as_entered = stock
      }
      :start_again => (current, draws, took) = (three_baths(), [], [])
    }

    settle(edit draws, edit stock, current)
    expect stock.jar(yellow).holds() == holds and stock.jar(blue).holds() is none
    expect as_entered.caught_up(stock.ledger) == stock
    expect stock.caught_up(as_entered.ledger) == stock and stock.caught_up(Ledger {}) == stock
  }
}

test "a saved draw keeps its field names, so that this page and an earlier one both read it" {
  saved = `{"jar":"gold","grams":210}`
  expect json.encode(json.decode<Draw>(saved)) == saved
}
