// Finds the wells that each sample is in, and gives it one result.
import parallel
import ./history { Finding }
import ./names { Id }
import ./plan { Plan }
import ./source { SampleNumber }

// A well of a 96-well tray, and the sample that's in it.
pub data Place { sample: SampleNumber, tray: Id, well: u8 }

// The first tray that has a sample but no cutoff.
pub fn tray_without_cutoff(described: Plan) -> Id? {
  for index in 0..described.size() {
    id = u32(index)
    if described.cutoff(id) is none and described.holds_samples(id) { return id }
  }

  none
}

// Every well that has a sample, in the order of the samples, then of the trays, then of the wells.
pub fn places(described: Plan) -> List<Place> {
  var found = List<Place>()
  for id in 0..described.size() { add_places(described, u32(id), edit found) }
  parallel.sort_by_int(edit found, place => place.sample)
  found
}

fn add_places(described: Plan, tray: Id, edit found: List<Place>) {
  original = described.source(tray) else return
  for well, lane in original.contents {
    if source.content_of(lane) is :sample(sample) {
      found.push(Place { sample, tray, well: u8(well) })
    }
  }
}

// If the place at `first` is its sample's first, returns all of that sample's.
pub fn starting_at(sorted: [Place], first: Size) -> [Place]? {
  sample = sorted[first].sample
  if first > 0 and sorted[first - 1].sample == sample { return none }
  var end = first + 1
  while end < sorted.size and sorted[end].sample == sample { end += 1 }
  sorted[first..end]
}

pub table SampleResult | is_final: Bool {
  reactive             | true
  incomplete           | false
  retest               | false
  nonreactive          | true
}

// Takes a finding for each of the sample's wells.
pub fn result_of(findings: [Finding]) -> SampleResult {
  reactive = findings.count(finding => finding is :reactive(_, _))
  nonreactive = findings.count(finding => finding is :nonreactive(_, _))
  if reactive >= 2 { return :reactive }
  if reactive + nonreactive < findings.size { return :incomplete }
  if reactive == 1 and nonreactive < 2 { :retest } else { :nonreactive }
}
