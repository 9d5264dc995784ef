// The terms in which plan.stet's claims are stated, and the lemmas that prove them.
part of plan

spec fn StoredTray.held(self) -> Holding {
  if self is :wells96(fill) { fill.held } else { Holding.empty() }
}

// The samples and controls that were put in a 96-well tray.
pub spec fn Plan.held(self, id: Id) -> Holding { @trays.get(id)?.held() else Holding.empty() }

// Follows a well back through each transfer in turn, to the 96-well tray that it came from.
pub spec fn Plan.source_of(self, id: Id, row: Int, column: Int) -> Id? {
  stored = try @trays.get(id)
  if stored is :wells96(_) { return id }
  part = try stored.part(quadrant_of(row, column))
  if stored is :wells384(_) { return part }
  (try @trays.get(part)).part(quadrant_of(row / 2, column / 2))
}

// A 96-well tray is this tray, or is in it through one transfer or two.
pub spec fn Plan.contains(self, id: Id, source_id: Id) -> Bool {
  any row in 0..4, column in 0..4 { @source_of(id, row, column) == source_id }
}

pub spec fn Plan.contains_nothing(self, id: Id) -> Bool {
  every source_id: Id { not @contains(id, source_id) }
}

pub spec fn Plan.has_a_sample(self, id: Id) -> Bool {
  any lane in @held(id).lanes { lane >= 0 }
}

// What a well of any tray holds, as a lane.
pub spec fn Plan.holds(self, id: Id, row: Int, column: Int) -> Int {
  stored = @trays.get(id) else return empty_lane
  found = @source_of(id, row, column) else return empty_lane
  @held(found).lanes.get(source_index(stored.format().scale, row, column)) else empty_lane
}

// A slot has the samples and controls of the tray that went into it and no others, or is empty.
spec fn Plan.is_in_slot(self, source_id: Id?, held: Source?) -> Bool {
  original = held else return source_id is none
  source_id == original.id and Holding.of(original) == @held(original.id)
}

pub spec fn Plan.is_loaded(self, id: Id, loaded: Tray) -> Bool {
  scale = loaded.format.scale
  loaded.id == id
    and @trays.get(id) is some(stored)
    and loaded.format == stored.format()
    and (every quadrant: Quadrant { loaded.parts[Int(quadrant)] == stored.part(quadrant) })
    and every slot, held in loaded.slots {
      @is_in_slot(@source_of(id, slot / scale, slot % scale), held)
    }
}

pub spec fn Plan.has_format(self, id: Id, format: Format) -> Bool {
  @trays.get(id)?.format() == format
}

// What each of a page's entries puts in a tray.
pub spec fn Plan.entries(self, page_number: Int) -> [Holding] {
  found = @pages.get(page_number) else return []
  found.added
}

pub spec fn Plan.has_in_a_tray(self, added: Holding) -> Bool {
  any id: Id { @held(id).includes(added) }
}

spec fn StoredTray.is_new(self, format: Format) -> Bool {
  @format() == format
    and @held() == Holding.empty()
    and every quadrant: Quadrant { @part(quadrant) is none }
}

// A fill holds what the one before it did, and what its span adds in wells that were empty.
spec fn Fill.is_sound(self, earlier: [Fill], pages: [Page]) -> Bool {
  opaque
  if @span.end == 0 { return @earlier_end == 0 and @held == Holding.empty() }
  if @earlier_end > earlier.size or @span.page >= pages.size { return false }
  if not @span.start <= @span.end <= pages[@span.page].added.size { return false }
  before = if @earlier_end == 0 { Holding.empty() } else { earlier[@earlier_end - 1].held }
  added = pages[@span.page].added[@span.start..@span.end]
  are_apart(added) and before.has_room_for(total(added)) and @held == before.plus(total(added))
}

spec fn are_sound(trays: [StoredTray], earlier: [Fill], pages: [Page]) -> Bool {
  (every stored in trays {
    if stored is :wells96(fill) { fill.is_sound(earlier, pages) }
  }) and every fill in earlier { fill.is_sound(earlier, pages) }
}

// Each tray that went into another is a quarter of its size.
spec fn are_nested(trays: [StoredTray]) -> Bool {
  every stored in trays {
    every quadrant: Quadrant {
      if stored.part(quadrant) is some(part) {
        part < trays.size and trays[part].format().scale * 2 == stored.format().scale
      }
    }
  }
}

spec fn are_closed(trays: [StoredTray], is_transferred: [Bool]) -> Bool {
  every stored in trays {
    every quadrant: Quadrant {
      if stored.part(quadrant) is some(part) { is_transferred.get(part) == true }
    }
  }
}

// No well of any other tray has changed, even one that this tray's wells could have gone into.
spec fn Plan.has_same_wells_in_others(self, before: Plan, changed: Id) -> Bool {
  every id: Id {
    id == changed or every row in 0..32, column in 0..48 {
      @holds(id, row, column) == before.holds(id, row, column)
    }
  }
}

// Every tray but one is just as it was, and is open just if it was.
spec fn Draft.is_same_for_others(self, before: Draft, changed: Int) -> Bool {
  before.plan.trays.size <= @plan.trays.size <= max(before.plan.trays.size, changed + 1)
    and @is_transferred.size == @plan.trays.size
    and before.is_transferred.size == before.plan.trays.size
    and every id, stored in before.plan.trays {
      @is_transferred[id] == before.is_transferred[id]
        and (id == changed or @plan.trays[id] == stored)
    }
}

// What's added is refused just if the tray is closed, is too large or has one of those wells
// filled. Otherwise it goes into its own wells. No other well changes, in this tray or another.
pub spec fn Draft.has_filled(
  self,
  before: Draft,
  id: Id,
  added: Holding,
  is_accepted: Bool,
) -> Bool {
  held = before.plan.held(id)
  id < before.plan.trays.size
    and @is_same_for_others(before, if is_accepted { id } else { -1 })
    and is_accepted
      == (not before.is_transferred[id]
        and before.plan.trays[id] is :wells96(_)
        and held.has_room_for(added))
    and if is_accepted {
      @plan.trays[id] is :wells96(fill) and fill.held == held.plus(added)
    }
}

spec fn Draft.may_have_cutoff(self, id: Id, rule: CutoffRule) -> Bool {
  @plan.has_format(id, :wells96)
    and @is_transferred.get(id) == false
    and @plan.cutoff(id) is none
    and every well in 0..source_wells {
      if rule.above.includes(well) { @plan.held(id).has_control(well) }
    }
}

// Each tray still has all that it had, and one that was transferred hasn't changed at all.
pub spec fn Draft.keeps(self, before: Draft) -> Bool {
  opaque
  before.plan.trays.size <= @plan.trays.size
    and @is_transferred.size == @plan.trays.size
    and before.is_transferred.size == before.plan.trays.size
    and every id, was in before.plan.trays {
      @plan.trays[id].keeps(was)
        and if before.is_transferred[id] { @is_transferred[id] and @plan.trays[id] == was }
    }
}

spec fn StoredTray.keeps(self, was: StoredTray) -> Bool {
  @format() == was.format() and @held().includes(was.held()) and every quadrant: Quadrant {
    was.part(quadrant) is none or @part(quadrant) == was.part(quadrant)
  }
}

pub proof fn stays_in_a_tray(before: Draft, after: Draft, added: Holding) {
  require after.keeps(before), before.plan.has_in_a_tray(added)
  claim after.plan.has_in_a_tray(added)
}

pub proof fn wells_follow_slots(described: Plan, id: Id, loaded: Tray, row: Int, column: Int) {
  require described.is_loaded(id, loaded)
  require 0 <= row < loaded.format.rows(), 0 <= column < loaded.format.columns()
  claim loaded.holds(row, column) == described.holds(id, row, column)

  scale = loaded.format.scale
  slot = slot_of(scale, row, column)

  prove described.is_in_slot(described.source_of(id, row, column), loaded.slots[slot])
}

pub proof fn slots_have_what_is_inside(described: Plan, id: Id, loaded: Tray, source_id: Id) {
  require described.is_loaded(id, loaded)
  claim described.contains(id, source_id) == any held in loaded.slots { held?.id == source_id }

  scale = loaded.format.scale
  prove every row in 0..4, column in 0..4 {
    loaded.slots[slot_of(scale, row, column)]?.id == described.source_of(id, row, column)
  }
}

proof fn fills_may_be_added(trays: [StoredTray], earlier: [Fill], pages: [Page], added: Fill) {
  require are_sound(trays, earlier, pages), added.is_sound(earlier, pages)
  claim are_sound(trays, earlier + [added], pages)
}
