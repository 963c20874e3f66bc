// Repacks each tray for those who open it.
import ./draft { Change, Draft }
import ./hospital { DraftTrayId }
import ./kit { Kit }
import ./repack { Packer, Trimming }
import ./wants { Wants }

// The trays are dealt out among this many packers.
const packer_count = 8

// `packed` has the best contents of each tray that it was dealt.
type Worker { packer: Packer, packed: List<Kit> = [] }

pub type Trimmer {
  workers: List<Worker>,
  // By tray: how many steps had been taken when it was last tried for costly pieces. A locked
  // tray's is later than any change, so it's never due.
  tried_at: List<Int>,
}

pub fn Trimmer.new(draft: Draft) -> Trimmer {
  Trimmer {
    workers: List.filled_by(packer_count, _ => Worker { packer: Packer.new(draft) }),
    tried_at: draft.locks.trays.map(is_locked => if is_locked { Int.max_value() } else { -1 }),
  }
}

// Trims the trays in order. Each is first packed on some core as if it came first, and only has to
// be packed again if an earlier trim has changed what its openers lack.
//
// `wants` is by tray. If no trim is accepted, it's all fresh afterward.
pub fn Trimmer.trim(edit self, edit draft: Draft, edit wants: [Wants], trimming: Trimming) {
  start = draft.steps.size
  var due = List<DraftTrayId>()
  for tray, tried_at in @tried_at {
    if draft.stamps.changed_at[tray] > tried_at { due.push(tray) }
  }

  wants.parallel_each((tray, edit own) => own.refresh(draft, tray))
  @workers.parallel_each((first, edit worker) => {
    worker.packed.clear()
    for at in first..due.size by packer_count {
      worker.packed.push(worker.packer.repack(draft, wants, [due[at]], trimming))
    }
  })

  var next: Size = 0
  for tray, edit tried_at in @tried_at {
    if draft.stamps.changed_at[tray] <= tried_at { continue }
    var contents = Kit.empty()
    if due.get(next) == tray {
      swap(edit contents, edit @workers[next % packer_count].packed[next / packer_count])
      next += 1
    }

    if draft.stamps.changed_at[tray] > start {
      wants[tray].refresh(draft, tray)
      contents = @workers[0].packer.repack(draft, wants, [tray], trimming)
    }

    if not contents.is_empty() and contents != draft.shelf.trays[tray] {
      draft.accept(Change { action: :trim(tray), contents })
    }

    if trimming is :costly { tried_at = draft.steps.size }
  }
}

// Gives each of these overweight trays in turn its cheapest contents within the limit. If that
// saves nothing, retiring the tray still may, since its opening and upkeep go too.
pub fn lighten(edit draft: Draft, trays: [DraftTrayId]) {
  var packer = Packer.new(draft), wants = List.filled(draft.shelf.trays.size, Wants.new())
  for tray in trays {
    wants[tray].refresh(draft, tray)
    contents = packer.repack(draft, wants, [tray], :costly)
    is_trimmed = not contents.is_empty() and draft.accept(Change { action: :trim(tray), contents })
    if not is_trimmed { draft.accept(Change { action: :retire(tray) }) }
  }
}
