# Notes

## Rules that must always hold
1. Every reading is attributed to exactly the sample that the transfers put in that well.
2. Two samples are never assigned to one well. A sample or a control goes into just its own well, and is refused if that well is filled. After a transfer, each well of the quadrant holds what the smaller tray had there.
3. A tray whose controls fail, or suggest the wrong orientation, has its readings withheld, with a reason that names the right tray and controls. That's always so if one tray was loaded backward and its controls are sound.
4. A tray whose controls pass, and only the planned way round, is released with the digits that the instrument gave. That holds even if the trays beside it fail, unless they would pass with a tray that they share turned. Here a reading that's off the scale counts as passing the other way round, unless it can't be within the limits.
5. A reading that's off the scale is never shown without its mark, and no other reading gains one.
6. A plan or a batch that's malformed, or stops in the middle of a line, is refused whole, with the line at fault. No reading or result is shown.
7. When a report is complete, each 96-well tray that holds a sample is either in it or named as not read, and never both.
8. `report` exits with 0 only if it shows a released reading for every sample's well in the plan.
9. In `results`, each sample in the plan has exactly one row, resting only on its own wells' released readings. Each of those is judged against the cutoff of its own copy and grid, and only if a control there read at or above that cutoff.
10. A sample is never `nonreactive` while one of its wells lacks a released reading, or two are or may be reactive.
11. Reordering the files or grids, or giving one twice, never changes which of the four results a sample gets.

## Other rules

### The plan and the readings
- A sample number is a whole number below 2^63, with no leading zeros.
- A tray's name starts with a letter or a digit, and goes on with those, `-`, `_` or `.`. Names and wells are case-sensitive, and B07 is B7.
- A quadrant takes one transfer, even if the tray that went into it had empty wells.
- Each well that a cutoff names is already a control of that tray, and is named once. Samples and controls may be added after the cutoff, and a tray with no sample may have one. `layout` and `report` check the line, and otherwise ignore it.
- A line ends with LF or CR LF. A comment with another kind of line break in it, such as a lone CR, refuses the plan, since it could hide a statement.
- A plan's missing last line ending is reported ahead of any other mistake in it, even a byte that isn't UTF-8. A plan that's empty, or only a byte-order mark, has no lines and is accepted.
- Zeros in front of a number are dropped, so 007.50 is shown as 7.50. They don't count toward its 17 digits, or the 12 after a mark, but it can't have more places than that.
- A mark comes directly before its number, and leaves that number out. So `<1.000` is nonreactive against a cutoff of 1.000, and `>2.500` can't be within limits of 1.500 to 2.500.

### Withholding
- A control with no reading fails. In a report, a sample with none is shown as `none`, or as `no reading` in CSV, and withholds nothing.
- A withheld tray gets one reason, the first of these that applies: a backward tray (the outermost), no controls, failed controls, or controls that fit either way (the innermost such tray). If a control read off the scale, the reason says that it should be on the scale.
- A tray is named as backward only if more of the trays in it might pass that way than might as planned. If most of the trays inside a larger one were backward, the larger one may be named, since the controls read the same.

### What's unaccounted for
- After a complete report, standard error names each grid with no 96-well tray inside, in the order of the grids, and then each unread tray, in the order of the plan's `tray` lines. It then counts any sample wells with no reading, and last any withheld trays.
- A tray was read if any grid has it, by itself or through transfers, even if it's withheld or another copy of it wasn't read.
- A 96-well tray with nothing in it still counts as inside the tray that it was transferred into, so that grid isn't named.
- A well with no reading is counted in every released copy and grid, even if another has a reading for it.

### Final results
- `results` checks for cutoffs and positive controls after the plan's lines, and before it reads a batch. It refuses the plan for the first tray that lacks one, except that a tray with a cutoff and no controls at all is just withheld.
- A control that a cutoff names may also be its positive control, if its lowest limit is high enough.
- The rows are in rising order of sample. A row's wells are in the order of the plan's `tray` lines, and then along the tray's rows.
- A well shows its first reactive reading in the report's order, or else its first undecided one, or else its first. That reading's cutoff follows, rounded toward the greater number, to three places or to the reading's if it has more.
- A well with no released reading shows `no reading` if a copy of its tray was released, else `withheld` if one was read, and else `not read`.
- Standard error has every WITHHELD line of the report, then its lines on empty grids and unread trays, and then a count of any samples with no final result. So a withheld tray that was repeated and released is still named, but doesn't change the exit code.
