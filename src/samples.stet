// Finds the wells that each sample is in, and gives it one result.
part samples_rules

import parallel
import ./geometry { source_wells }
import ./history { Finding, History, Release }
import ./names { Id }
import ./plan { Plan }
import ./source { SampleNumber }

// A well of a 96-well tray, and the sample that's in it.
pub data Place { sample: SampleNumber, tray: Id, well: u8 }

// Every well that has a sample, in the order of the samples, then of the trays, then of the wells.
pub fn places(described: Plan) -> List<Place> {
  claim every place: Place { result.count_of(place) == Int(place.is_in(described)) }
  claim are_sorted(result)

  var found = List<Place>()
  for id in 0..described.size() {
    invariant every place: Place {
      found.count_of(place) == Int(place.tray < id and place.is_in(described))
    }

    add_places(described, u32(id), edit found)
  }

  parallel.sort_by_int(edit found, place => place.sample)
  found
}

fn add_places(described: Plan, tray: Id, edit found: List<Place>) {
  claim every place: Place {
    found.count_of(place)
      == (old found).count_of(place) + Int(place.tray == tray and place.is_in(described))
  }

  original = described.source(tray) else return
  for well, lane in original.contents {
    invariant every place: Place {
      found.count_of(place)
        == (old found).count_of(place)
          + Int(place.tray == tray and place.well < well and place.is_in(described))
    }

    if source.content_of(lane) is :sample(sample) {
      found.push(Place { sample, tray, well: u8(well) })
    }
  }
}

// If the place at `first` is its sample's first, returns all of that sample's.
pub fn starting_at(sorted: [Place], first: Size) -> [Place]? {
  require first < sorted.size
  proved require are_sorted(sorted)
  claim (result is none) == any place in sorted[..first] { place.sample == sorted[first].sample }
  claim if result is some(own) {
    own == sorted.filter(place => place.sample == sorted[first].sample)
  }

  sample = sorted[first].sample
  if first > 0 and sorted[first - 1].sample == sample { return none }
  var end = first + 1
  while end < sorted.size and sorted[end].sample == sample { end += 1 }
  sorted[first..end]
}

pub table SampleResult | is_final: Bool {
  reactive             | true
  incomplete           | false
  retest               | false
  nonreactive          | true
}

pub data Judgment { decided: SampleResult, findings: List<Finding> }

// Takes all of one sample's places, and has a finding for each.
pub fn judge(histories: [History], own: [Place]) -> Judgment {
  claim result.decided == result_by_rule(histories, own)

  var findings = List<Finding>()
  for done, place in own {
    invariant findings.size == done
    invariant findings.count(finding => finding is :reactive(_, _))
      == own[..done].count(other => other.is_reactive(histories))
    invariant findings.count(finding => finding is :nonreactive(_, _))
      == own[..done].count(other => other.is_nonreactive(histories))
    invariant findings.count(finding => finding is :undecided(_, _))
      == own[..done].count(other => other.is_undecided(histories))

    findings.push(histories[place.tray].finding(place.well))
  }

  proof read_wells_are_counted(histories, own)
  Judgment { decided: result_of(findings), findings }
}

fn result_of(findings: [Finding]) -> SampleResult {
  reactive = findings.count(finding => finding is :reactive(_, _))
  nonreactive = findings.count(finding => finding is :nonreactive(_, _))
  undecided = findings.count(finding => finding is :undecided(_, _))
  at_best = result_of_counts(reactive, nonreactive + undecided, findings.size)
  at_worst = result_of_counts(reactive + undecided, nonreactive, findings.size)
  if at_best == at_worst { at_best } else { :incomplete }
}

fn result_of_counts(reactive: Int, nonreactive: Int, wells: Size) -> SampleResult {
  if reactive >= 2 { return :reactive }
  if reactive + nonreactive < wells { return :incomplete }
  if reactive == 1 and nonreactive < 2 { :retest } else { :nonreactive }
}
