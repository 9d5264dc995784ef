# plates

Follows samples as 96-well trays are interleaved into 384-well ones, and those into 1536-well ones.
It then returns the instrument's readings to their original trays, and withholds any tray whose
controls fail or suggest that something was loaded backward.

    stet build -o tmp/plates
    tmp/plates layout example/plan.txt --tray Q1                    # what each well holds
    tmp/plates report example/plan.txt example/readings.csv         # results, as 96-well grids
    tmp/plates report example/plan.txt example/readings.csv --csv   # a row for each filled well

In the example, P1 and P4 are shown with each reading below its sample number. For the others:

    P2 at A2 of Q1 (example/readings.csv:1): WITHHELD: P2 seems to have been loaded backward: the controls fit better that way
    P3 at B1 of Q1 (example/readings.csv:1): WITHHELD: control H12 read 0.412 but should be 0.000 to 0.200

The exit code is 0 if nothing was withheld, 1 if something was, 2 if the input was refused, and 3 if
the output was lost.

## The plan

    tray P1 96                     # 96, 384 or 1536 wells
    control P1 A1 1.500 2.500      # the lowest and highest reading that passes
    control P1 H12 0.000 0.200
    samples P1 A2:H11 1001:1080    # a rectangle of wells, numbered along its rows
    sample P1 B1 77
    tray Q1 384
    transfer P1 into Q1 at A2      # A1, A2, B1 or B2: the well that receives P1's A1

Samples and controls start in 96-well trays. A transfer fills every second row and column of a tray
that's four times as large. Lines take effect in order, so fill a tray before you transfer it.

## The readings

`report` takes one or more files, each with any number of comma-separated grids, like the one in
example/readings.csv. A grid's first line has the tray's name and the column numbers, and each later
line has a row's name (A to Z, then AA to AF) and its readings. A reading is a plain decimal number
of at most 17 digits. Leave a cell empty if the well has none. The last line needs its line ending.

## What's withheld

A 96-well tray is released only if it has controls and they all pass. Then it, and each larger tray
that it went into, is tried half a turn round. If as many of the 96-well trays inside would pass
their controls that way as do now, everything inside is withheld.

Put unlike controls in opposite wells, such as A1 and H12, so that a sample can't be mistaken for
one. Controls can't show that two trays with the same controls changed places, as they also do if a
larger tray and everything in it were all loaded backward.

## What's proved

- The vector shuffles that weave and separate trays move every well to its place.
- A transfer is accepted just when the larger tray is four times the size, hasn't been transferred
  itself, and has that quadrant free. It changes no other quadrant or tray.
- The patterns that the transfers compose into give each well the same 96-well tray as following it
  back one transfer at a time.
- A group of samples and controls is refused if an earlier group took any of its wells. Working out
  a group's wells, and that its own lines don't clash, is only tested.
- Every 96-well tray in a tray that was read gets one verdict, and each reading that's released is
  from the very well that holds its sample.
- A tray is released only if it has controls and they all pass. It's never released if it, or a tray
  that it went into, has controls that all read as they would had that tray been backward.
- A tray is released if every control in the grid passes, and its own wouldn't have with any one of
  those trays turned.

The last three start from a tray and its readings as they were loaded from memory. Only tested:
reading the plan and the grids, storing and loading their names, sample numbers, controls and
readings, comparing a number with a control's limits, choosing the reason that's shown, and printing.
The tests compare the whole program with src/plain.tests, a plain version that pipettes one well at
a time, and the scripts in test/ check the built program. Indexes and arithmetic that the compiler
can't prove safe are checked at run time.

## Speed

`bench/archive.py FOLDER` writes an archive of 224,000 96-well trays, in 330 MB of text. These are
the times of a report on it, on four cores with AVX-512.

| | Output | Discarded | Through a pipe | Memory |
|-|-|-|-|-|
| Grids | 470 MB | 0.05 s | 0.2 s | 105 MB |
| CSV | 1,420 MB | 0.07 s | 0.5 s | 113 MB |

A report uses every core, unless `STET_CORES` gives a number. Batches are held in memory, packed, so
that a bad one prints no partial report. A file that's a pipe, or has a mistake, is read whole.
