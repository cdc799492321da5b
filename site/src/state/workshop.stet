// The cloth that's on the bench. It has its own copy of the motif and the steps, so the design can
// go on changing without disturbing it.
import json { Json }
import storage
import widgets/toasts
import ../art/motif { Motif }
import ../rules/draws { Draw }
import ../rules/job { Job }
import ../rules/stock { Ledger }
import ./studio

pub data Work { motif: Motif, job: Job, draws: List<Draw?> = [] }
  where motif.regions.size == job.goal.targets.size

// The ledger outlasts each cloth.
data Bench { work: Work? = none, ledger: Ledger = Ledger {} }
Bench is Json

// A cloth takes days, so this is kept in the area that outlasts a crash or a power cut.
live saved = storage.slot("bench", Bench {}, area: :unsent)

// Names are looked up as the cloth is read, so a rename and its Undo save nothing here.
live known_dyes = studio.current.shelf().known_dyes()

pub live work = if @saved.value.work is some(kept) {
  some(Work { ..kept, job: kept.job.with_names_of(@known_dyes) })
} else {
  none
}

// The dye of each of the cloth's baths, done or not.
pub live dyes = (@work?.job.steps else []).filter_map(step => if step is :dip(bath) {
  some(bath.dye)
} else {
  none
})

pub live ledger = @saved.value.ledger
pub live is_unreadable = @saved.is_unreadable

pub fn put_on_bench(next: Work) { @saved.change(bench => bench.work = copy next) }

pub fn clear_bench() { @saved.change(bench => bench.work = none) }

pub fn finish_step(at: Int) { change_job(current => current.finish_step(at)) }

pub fn go_back() { change_job(current => current.go_back()) }

fn change_job(make_change: pure fn(edit Job)) {
  stock_before = studio.current.stock
  @saved.change(bench => {
    before = bench.work else return
    var changed = copy before.job
    var drawn = copy before.draws
    var stock = stock_before.caught_up(bench.ledger)
    make_change(edit changed)
    draws.settle(edit drawn, edit stock, changed)
    bench = Bench {
      work: Work { motif: before.motif, job: changed, draws: drawn },
      ledger: stock.ledger,
    }
  })

  if not @saved.has_failed { studio.save_jars() }
}

// Takes up a revised job. Undo is only for a slip of the hand, so it's refused once the job has
// moved on.
pub action adopt(revised: Job, news: Text) {
  overlap if running

  before = @work?.job else return
  change_job(current => current = copy revised)
  if not await toasts.show_with_button(news, "Take it back") { return }

  if @work?.job == revised.with_names_of(@known_dyes) {
    change_job(current => current = copy before)
  } else {
    toasts.show("The cloth has moved on since then, so use “I missed a region” to correct it.")
  }
}
