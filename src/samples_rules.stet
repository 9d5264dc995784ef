// The terms in which samples.stet's claims are stated, and what follows from them.
part of samples

pub spec fn Place.is_in(self, described: Plan) -> Bool {
  described.held(@tray).lanes.get(@well) == @sample
}

pub spec fn are_sorted(all: [Place]) -> Bool { all.sorted((a, b) => a.sample < b.sample) }

spec fn Place.has_reading(self, histories: [History]) -> Bool {
  @well < source_wells and histories.get(@tray) is some(own) and own.has_reading(@well)
}

spec fn Place.is_reactive(self, histories: [History]) -> Bool {
  @well < source_wells and histories.get(@tray) is some(own) and own.is_reactive(@well)
}

spec fn Place.may_be_reactive(self, histories: [History]) -> Bool {
  @well < source_wells and histories.get(@tray) is some(own) and own.may_be_reactive(@well)
}

spec fn Place.is_undecided(self, histories: [History]) -> Bool {
  @may_be_reactive(histories) and not @is_reactive(histories)
}

spec fn Place.is_nonreactive(self, histories: [History]) -> Bool {
  @has_reading(histories) and not @may_be_reactive(histories)
}

// The result of a sample that's in these wells, as README.md gives it.
pub spec fn result_by_rule(histories: [History], own: [Place]) -> SampleResult {
  reactive = own.count(place => place.is_reactive(histories))
  if reactive >= 2 { return :reactive }
  if own.any(place => not place.has_reading(histories)) { return :incomplete }
  undecided = own.count(place => place.is_undecided(histories))
  nonreactive = own.count(place => place.is_nonreactive(histories))
  if reactive + undecided == 0 or (reactive + undecided == 1 and nonreactive >= 2) {
    return :nonreactive
  }

  if undecided > 0 { :incomplete } else { :retest }
}

proof fn read_wells_are_counted(histories: [History], own: [Place]) {
  spec counted = own.count(place => place.is_reactive(histories))
    + own.count(place => place.is_undecided(histories))
    + own.count(place => place.is_nonreactive(histories))
  claim counted <= own.size
    and (counted < own.size) == own.any(place => not place.has_reading(histories))
  claim own.count(place => place.may_be_reactive(histories))
    == own.count(place => place.is_reactive(histories))
      + own.count(place => place.is_undecided(histories))

  if own.size > 0 { read_wells_are_counted(histories, own[..own.size - 1]) }
}

// A sample isn't cleared while a well lacks a released reading, or two are or may be reactive.
pub proof fn no_doubtful_sample_is_cleared(histories: [History], own: [Place]) {
  require judge(histories, own).decided is :nonreactive
  claim every place in own { place.has_reading(histories) }
  claim own.count(place => place.may_be_reactive(histories)) <= 1

  read_wells_are_counted(histories, own)
}

// It doesn't matter in what order a tray's releases come, or how often.
pub proof fn order_and_repeats_are_ignored(one: [History], other: [History], own: [Place]) {
  require one.size == other.size
  require every id in 0..one.size {
    every release: Release {
      one[id].releases.has(release) == other[id].releases.has(release)
    }
  }

  claim result_by_rule(one, own) == result_by_rule(other, own)

  prove every place in own {
    place.has_reading(one) == place.has_reading(other)
      and place.is_reactive(one) == place.is_reactive(other)
      and place.may_be_reactive(one) == place.may_be_reactive(other)
  }
}
