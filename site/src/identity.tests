// Compares the dye that each of a cloth's baths means with a model, in which every dye has a number
// that's never given again.
import colors { Color }
import extra/undo
import ./advice
import ./art/motif { Region }
import ./design { Design }
import ./rules/cloth { Step }
import ./rules/color { from_hex }
import ./rules/dye { Dye }
import ./rules/samples { dip, scattered }
import ./sample_designs { stocked }

// There are few names, so that they often clash or are used again.
type Name = Int where 0 <= it < 3
type Place = Int where 0 <= it < 3

const names: List<Text> = ["Sun dye", "SUN DYE 2", "Violet"]

// A revision may drop all of a cloth's baths, and "Take it back" then brings them back.
type Move =
  | suggest
  | add(Name)
  | rename(Place, Name)
  | recolor(Place)
  | remove(Place)
  | undo
  | redo
  | start
  | revise
  | take_back

data Known { number: Int, name: Text, color: Color }

fn Known.is_called(self, name: Str) -> Bool { @name.lower_ascii() == name.lower_ascii() }

// What Undo brings back, in the page and in the model.
data Studio { real: Design, shelf: List<Known> = [], removed: List<Known> = [] }

data Cloth { steps: List<Step> = [], baths: List<Known> = [] }

fn Studio.steps_shown(self, on_bench: Cloth) -> List<Step> {
  on_bench.steps.map(step => step.with_names_of(@real.shelf.known_dyes()))
}

fn Studio.dyes_shown(self, on_bench: Cloth) -> List<Dye> {
  @steps_shown(on_bench).filter_map(step => if step is :dip(bath) { some(bath.dye) } else { none })
}

fn Studio.name_shown(self, bath: Known) -> Text {
  ((@shelf + @removed.reversed()).first_where(one => one.number == bath.number) else bath).name
}

fn Studio.lacks(self, wanted: Known) -> Bool { @shelf.all(one => one.number != wanted.number) }

fn Studio.is_free(self, name: Str) -> Bool { not @shelf.any(one => one.is_called(name)) }

// The removed dye that the steps show under this name.
fn Studio.called_for(self, on_bench: Cloth, name: Str) -> Known? {
  on_bench.baths
    .map(bath => Known { ..bath, name: @name_shown(bath) })
    .last_where(bath => @lacks(bath) and bath.is_called(name))
}

fn Studio.change(edit self, next: Move, on_bench: Cloth, number: Int) {
  (color, shown) = (scattered(u32(number)), @dyes_shown(on_bench))
  match next {
    :suggest if @real.shelf.has_room() => {
      dye = advice.dye_for(@real, Region { name: "Sun", target: from_hex(0x804020) }, shown)
        else panic("no dye")
      expect @is_free(dye.name) and @called_for(on_bench, dye.name) is none
      @real.take_suggested_dye(dye.name, color, shown)
      @shelf.push(Known { number, name: dye.name, color })
    }
    :add(pick) if @real.shelf.has_room() => {
      name = names[pick]
      @real.add_or_put_back_dye(name, color, shown)
      last_seen = @removed.map(one => Known { ..one, name: @name_shown(one) })
      put_back = @called_for(on_bench, name)?.number
        else last_seen.last_where(one => @lacks(one) and one.is_called(name))?.number
        else number
      if @is_free(name) { @shelf.push(Known { number: put_back, name, color }) }
    }
    :rename(at, pick) if at < @shelf.size => {
      name = names[pick]
      @real.rename_dye(@shelf[at].name, name, shown)
      if (@is_free(name) or @shelf[at].is_called(name)) and @called_for(on_bench, name) is none {
        @shelf[at].name = name
      }
    }
    :recolor(at) if at < @shelf.size => {
      @real.recolor_dye(@shelf[at].name, color)
      @shelf[at].color = color
    }
    :remove(at) if at < @shelf.size => {
      @real.remove_dye(@shelf[at].name)
      @removed.push(@shelf.remove(at))
    }
    else => {}
  }
}

fn Studio.check(self, on_bench: Cloth) {
  expect @real.shelf.dyes.map(one => (one.name, one.color))
    == @shelf.map(one => (one.name, one.color))

  // Each jar holds its dye's number, which tells whose jar a bath would draw on.
  var stock = copy @real.stock
  for at, one in @real.shelf.dyes { stock.set_holds(one, @shelf[at].number) }
  for at, step in @steps_shown(on_bench) {
    :dip(bath) = step else panic("it isn't a bath")
    meant = on_bench.baths[at]
    now = @shelf.first_where(one => one.number == meant.number)
    expect bath.dye.name == @name_shown(meant) and stock.jar(bath.dye).holds() == now?.number
    expect @real.shelf.changed_dyes([step]).map(changed => changed.is_removed)
      == if now?.color == meant.color { List<Bool>() } else { [now is none] }
  }
}

fn play(moves: [Move]) {
  var now = Studio { real: stocked([]) }, history = undo.History<Studio>.new()
  var on_bench = Cloth {}, replaced = Cloth {}
  for number, next in moves {
    before = copy now
    match next {
      :undo => if history.undo(edit now) { now.real = before.real.restored(now.real) }
      :redo => if history.redo(edit now) { now.real = before.real.restored(now.real) }
      :start => {
        on_bench = Cloth { steps: now.real.shelf.dyes.map(one => dip(one)), baths: now.shelf }
        replaced = on_bench
      }
      :revise => on_bench = Cloth {}
      :take_back => on_bench = replaced
      else => {
        now.change(next, on_bench, number)
        if now != before { history.record(before) }
      }
    }

    now.check(on_bench)
  }
}

test "a bath keeps its dye, and knows if that's changed, through any series of edits" (
  moves: List<Move>,
) {
  play([Move.add(2), :suggest, :start] + moves)
}

test "a bath keeps its dye, and knows if that's changed, through every short series of edits" {
  choices: List<Move> = [
    :suggest, :add(0), :rename(0, 0), :rename(1, 1), :remove(1), :undo, :start, :revise,
  ]
  (first, second) = (choices[each(0..8)], choices[each(0..8)])
  for third in choices {
    for fourth in choices {
      play([Move.add(2), :suggest, :start, first, second, third, fourth, :take_back, :undo, :undo])
    }
  }
}
