// The saved bench, which has the cloth that's being dyed and the ledger.
//
// The jars are saved with the design and the cloth is saved here, and a browser can't make two
// saves as one. So a bath is counted in the ledger, which keeps the two in step:
//
// 1. It totals all that baths have taken from each jar. `change_job` saves it with the cloth in one
//    write, so a bath is either finished and counted, or neither.
// 2. The design's stock has its own copy of the ledger, as it was when the jars were last saved.
//    `studio.current` subtracts what the ledger here has gained since. So the jars are right at
//    once, in every tab, after a crash between the two saves, and in a design that Undo brings
//    back.
// 3. `studio.save_jars` then saves the jars as they've caught up, in case this save is damaged
//    later. If it is, the design's ledger is the later of the two, and `change_job` goes on from
//    that.
import json { Json }
import storage
import ../art/motif { Motif }
import ../rules/draws { Draw }
import ../rules/job { Job }
import ../rules/stock { Ledger, Stock }

// A cloth has its own copy of the motif and the steps, so the design can go on changing without
// disturbing it.
pub data Work { motif: Motif, job: Job, draws: List<Draw?> = [] }
  where motif.regions.size == job.goal.targets.size

// The ledger outlasts each cloth.
data Bench { work: Work? = none, ledger: Ledger = Ledger {} }
Bench is Json

// A cloth takes days, so this is kept in the area that outlasts a crash or a power cut.
live saved = storage.slot("bench", Bench {}, area: :unsent)

// Its dyes have the names that they had when it was saved. The screens show `workshop.work`.
pub live saved_work = @saved.value.work
pub live ledger = @saved.value.ledger
pub live is_unreadable = @saved.is_unreadable
pub live has_failed = @saved.has_failed

pub fn start(next: Work) { @saved.change(it => it.work = copy next) }

pub fn clear() { @saved.change(it => it.work = none) }

// Changes the job, and enters in the ledger whatever that takes from the stock or returns to it.
pub fn change_job(stock: Stock, make_change: pure fn(edit Job)) {
  @saved.change(it => {
    before = it.work else return
    var changed = copy before.job, drawn = copy before.draws
    var stock_after = stock.caught_up(it.ledger)
    make_change(edit changed)
    draws.settle(edit drawn, edit stock_after, changed)
    it = Bench {
      work: Work { motif: before.motif, job: changed, draws: drawn },
      ledger: stock_after.ledger,
    }
  })
}
