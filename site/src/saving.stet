// Notices when the browser has no room for some of the lead's work, and tries the save again.
import json { Json }
import page
import storage

// The keepers whose slots have a change that couldn't be saved.
var failing = Set<Text>()

pub live has_unsaved_work = not @failing.is_empty()

// These count the changes to any slot, and the rounds of saving again.
var changes = 0
var rounds = 0

// A slider that's being dragged needn't write a large pile at each step.
const retry_pause = 50ms

// A change to one slot may have made room for the others.
task start_round {
  run while @has_unsaved_work
  restart on @changes

  await sleep(retry_pause)
  @rounds += 1
}

// Each slot needs one of these. In a round, they save in the order that they were made.
pub helper keeper<T: Json + Copy + Equal + Owned>(slot: storage.slot<T>) {
  var id = "{page.uuid()}"

  task report_failure {
    restart on slot.has_failed

    @changes += 1
    if slot.has_failed { @failing.add(@id) } else { _ = @failing.swap_remove(@id) }
  }

  task report_change {
    run while @has_unsaved_work
    restart on slot.value

    @changes += 1
  }

  // An empty change saves a slot again, unless another tab has saved it meanwhile, where `set`
  // would replace that tab's work.
  task save_again {
    restart on @rounds

    if slot.has_failed {
      slot.change(_ => {})
    }
  }
}
