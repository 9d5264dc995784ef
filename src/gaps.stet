// Finds what a report can't account for: grids with no tray in them, and trays that are in no grid.
import ./batch { Batch, StoredScan }
import ./names { Id }
import ./plan { Plan }

// The batch's grids that have no 96-well tray in them, in order.
pub fn empty_grids(described: Plan, parsed: Batch) -> List<StoredScan> {
  claim result == parsed.scans.filter(stored => described.contains_nothing(stored.tray))

  parsed.scans.filter(stored => described.is_vacant(stored.tray))
}

// The 96-well trays that hold a sample and are in no grid, in the order that they were declared.
pub fn unread_trays(described: Plan, batches: [Batch]) -> List<Id> {
  claim every id: Id {
    result.has(id) == (described.has_a_sample(id) and not batch.is_read(described, batches, id))
  }

  claim every at in 1..result.size { result[at - 1] < result[at] }

  var is_read = List.filled(described.size(), false)
  for done, parsed in batches {
    invariant every id: Id {
      if id < is_read.size { is_read[id] == batch.is_read(described, batches[..done], id) }
    }

    mark_read(described, parsed.scans, edit is_read)
  }

  var unread = List<Id>()
  for id, was_read in is_read {
    if not was_read and described.holds_samples(u32(id)) { unread.push(u32(id)) }
  }

  unread
}

fn mark_read(described: Plan, scans: [StoredScan], edit is_read: [Bool]) {
  claim every id: Id {
    if id < is_read.size {
      is_read[id]
        == ((old is_read)[id] or any stored in scans { described.contains(stored.tray, id) })
    }
  }

  for stored in scans {
    for held in described.sources(stored.tray) {
      if held is some(id) { is_read[id] = true }
    }
  }
}
