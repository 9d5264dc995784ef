# Notes

## Rules that must always hold
1. Every reading is attributed to exactly the sample that the transfers put in that well.
2. Two samples are never assigned to one well. A sample or a control goes into just its own well, and is refused if that well is filled. After a transfer, each well of the quadrant holds what the smaller tray had there.
3. A tray whose controls fail, or suggest the wrong orientation, has its readings withheld, with a reason that names the right tray and controls. That's always so if one tray was loaded backward and its controls are sound.
4. A tray whose controls pass, and only the planned way round, is released with the digits that the instrument gave. That holds even if the trays beside it fail, unless they would pass with a tray that they share turned. Here a reading that's off the scale counts as passing the other way round, unless it can't be within the limits.
5. A reading that's off the scale is never shown without its mark, and no other reading gains one.
6. A plan or a batch that's malformed, or stops in the middle of a line, is refused whole, with the line at fault. No reading or result is shown.
7. When a report is complete, each 96-well tray that holds a sample is either in it or named as not read, and never both.
8. `report` exits with 0 only if it shows a released reading for every sample's well in the plan.
9. In `results`, each sample in the plan has exactly one row, resting only on its own wells' released readings. Each of those is judged against the cutoff of its own copy and grid, and only if a control there read at or above that cutoff.
10. A sample is never `nonreactive` while one of its wells lacks a released reading, or two are or may be reactive.
11. Reordering the files or grids, or giving one twice, never changes which of the four results a sample gets.

## Other rules
- A sample number is a whole number below 2^63, with no leading zeros. It may be in several wells, as a replicate.
- A tray may be transferred more than once, and read more than once. Each copy and each grid is judged and reported by itself.
- A 96-well tray with nothing in it still counts as inside the tray that it was transferred into. It's withheld for having no controls, and the grid isn't named as one with nothing in it.
- A quadrant takes one transfer, even if the tray that went into it had empty wells.
- A tray's name starts with a letter or a digit, and goes on with those, `-`, `_` or `.`. Names and wells are case-sensitive, and B07 is B7.
- A line ends with LF or CR LF. A comment with another kind of line break in it, such as a lone CR, refuses the plan, since it could hide a statement.
- A plan's missing last line ending is reported ahead of any other mistake in it, even a byte that isn't UTF-8. A plan that's empty, or only a byte-order mark, has no lines and is accepted.
- A control with no reading fails. A sample with none is shown as `none`, or as `no reading` in CSV, and withholds nothing.
- Zeros in front of a reading are dropped, so 007.50 is shown as 7.50.
- Zeros in front don't count toward a number's 17 digits, or the 12 after a mark, but it can't have more places than that.
- A mark leaves out its own number, so `<1.000` is nonreactive against a cutoff of 1.000, and `>2.500` can't be within limits of 1.500 to 2.500.
- A withheld tray gets one reason, the first of these that applies: a backward tray (the outermost), no controls, failed controls, or controls that fit either way (the innermost such tray).
- A tray is named as backward only if more of the trays in it might pass that way than might as planned.
- If most of the trays inside a larger one were backward, the larger one may be named, since the controls read the same.
- A tray with no sample needs no cutoff, but may have one. Samples and controls may be added to a tray after its cutoff.
- A control that a cutoff names may also be its positive control, if its lowest limit is high enough.
- `results` names a mistake in any of the plan's lines ahead of a missing cutoff or positive control.
