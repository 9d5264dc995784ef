// Weaves 96-well trays into a larger one, and separates them again, with vector shuffles.
//
// A well's sample number or reading is one 64-bit lane, so four neighboring wells are a vector.
// However a tray was filled, its slots lie in the same patterns, so the shuffles for each scale
// are fixed when the program is built.
import ./geometry {
  Format, Scale, slot_of, source_columns, source_index, source_rows, source_wells,
}

// One value for each well of a 96-well tray, row by row.
pub type Grid = [Int; source_wells]

const lanes = 4
const vectors_per_row = source_columns / lanes

// Each well of the large tray has the same value as its own well in its slot's grid.
pub spec fn is_woven(scale: Scale, grids: [Grid], woven: [Int]) -> Bool {
  grids.size == scale * scale
    and woven.size == source_wells * scale * scale
    and every i in 0..woven.size { agrees(scale, grids, woven, i) }
}

pub spec fn agrees(scale: Scale, grids: [Grid], woven: [Int], i: Int) -> Bool {
  (row, column) = (i / (source_columns * scale), i % (source_columns * scale))
  woven[i] == grids[slot_of(scale, row, column)][source_index(scale, row, column)]
}

// Takes a grid for each slot, and returns a value for each well of the tray.
pub fn weave(format: Format, grids: [Grid]) -> List<Int> {
  require grids.size == format.slots()
  claim is_woven(format.scale, grids, result)

  var woven = List.filled(format.wells(), 0)
  match format {
    :wells96 => woven.copy_from(grids[0])
    :wells384 => weave_at_scale<2>(grids, edit woven)
    :wells1536 => weave_at_scale<4>(grids, edit woven)
  }

  woven
}

// Takes a value for each well of the tray, and fills a grid for each slot.
pub fn separate(format: Format, woven: [Int], edit grids: [Grid]) {
  require woven.size == format.wells(), grids.size == format.slots()
  claim is_woven(format.scale, grids, woven)

  match format {
    :wells96 => grids[0].copy_from(woven)
    :wells384 => separate_at_scale<2>(woven, edit grids)
    :wells1536 => separate_at_scale<4>(woven, edit grids)
  }
}

// Each pass loads one vector from each of the `scale` slots that share a row of the large tray,
// and interleaves their lanes.
simd fn weave_at_scale<scale>(grids: [Grid], edit woven: [Int]) {
  require grids.size == scale * scale, woven.size == source_wells * scale * scale
  require scale == 2 or scale == 4
  claim is_woven(scale, grids, woven)

  for row in 0..source_rows * scale {
    invariant every i in 0..row * source_columns * scale { agrees(scale, grids, woven, i) }

    for block in 0..vectors_per_row {
      in_grid = row / scale * source_columns + block * lanes
      in_tray = (row * source_columns + block * lanes) * scale

      var apart = [[0; lanes]; scale]
      for v in 0..scale {
        for k in 0..lanes { apart[v][k] = grids[row % scale * scale + v][in_grid + k] }
      }

      for v in 0..scale {
        var mixed = [0; lanes]
        for k in 0..lanes {
          mixed[k] = apart[(v * lanes + k) % scale][(v * lanes + k) / scale]
        }

        for k in 0..lanes { woven[in_tray + v * lanes + k] = mixed[k] }
      }
    }
  }
}

// Each pass loads `scale` vectors from a row of the large tray, and deals their lanes out to the
// slots that share that row.
simd fn separate_at_scale<scale>(woven: [Int], edit grids: [Grid]) {
  require grids.size == scale * scale, woven.size == source_wells * scale * scale
  require scale == 2 or scale == 4
  claim is_woven(scale, grids, woven)

  for row in 0..source_rows * scale {
    invariant every i in 0..row * source_columns * scale { agrees(scale, grids, woven, i) }

    for block in 0..vectors_per_row {
      in_grid = row / scale * source_columns + block * lanes
      in_tray = (row * source_columns + block * lanes) * scale

      var mixed = [[0; lanes]; scale]
      for v in 0..scale {
        for k in 0..lanes { mixed[v][k] = woven[in_tray + v * lanes + k] }
      }

      for v in 0..scale {
        var apart = [0; lanes]
        for k in 0..lanes {
          apart[k] = mixed[(k * scale + v) / lanes][(k * scale + v) % lanes]
        }

        for k in 0..lanes { grids[row % scale * scale + v][in_grid + k] = apart[k] }
      }
    }
  }
}
