// Finds what a report can't account for: grids with no tray in them, and trays that are in no grid.
import ./batch { Batch, Stored }
import ./names { Id }
import ./plan { Plan }

// The batch's grids that have no 96-well tray in them, in order.
pub fn empty_grids(described: Plan, parsed: Batch) -> List<Stored> {
  parsed.scans.filter(stored => described.sources(stored.tray).all(held => held is none))
}

// The 96-well trays that hold a sample and are in no grid, in the order that they were declared.
pub fn unread_trays(described: Plan, batches: [Batch]) -> List<Id> {
  var is_read = List.filled(described.size(), false)
  for parsed in batches {
    for stored in parsed.scans {
      for held in described.sources(stored.tray) {
        if held is some(id) { is_read[id] = true }
      }
    }
  }

  var unread = List<Id>()
  for id, was_read in is_read {
    if not was_read and described.holds_samples(u32(id)) { unread.push(u32(id)) }
  }

  unread
}
