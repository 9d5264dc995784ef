# plates

`plates` is a command for the staff of a blood bank's quality laboratory. They combine four 96-well
trays of samples into one 384-well tray, and sometimes four of those into one 1536-well tray, before
an instrument reads it. The command traces each reading back to its sample, and gives each sample one
final result. It withholds any tray whose controls fail or suggest that it was loaded backward. Read
[Limits](#limits) before you rely on it.

## From a plan and readings to results

Build the command with `stet build -o tmp/plates`. It needs a plan, in which you say what went into
each well, and one or more files of the instrument's readings. In this example, two trays were
combined and then read together.

```console
$ cat example/small/plan.txt
tray P1 96
control P1 A1 1.500 2.500
control P1 H12 0.000 0.200
cutoff P1 1.000
samples P1 A2:A4 101:103
sample P1 A5 103

tray P2 96
control P2 B1 1.500 2.500
control P2 G12 0.000 0.200
cutoff P2 0.900 above G12
sample P2 A2 104

tray Q1 384
transfer P1 into Q1 at A1
transfer P2 into Q1 at A2
$ head -n 4 example/small/readings.csv
Q1,1,2,3,4,5,6,7,8,9,10,11,12,13,14,15,16,17,18,19,20,21,22,23,24
A,1.909,,0.403,0.377,1.218,,>4.000,,3.870,,,,,,,,,,,,,,,
B,,,,,,,,,,,,,,,,,,,,,,,,
C,,2.017,,,,,,,,,,,,,,,,,,,,,,
$ tmp/plates results example/small/plan.txt example/small/readings.csv
sample,result,wells
101,nonreactive,P1:A2 0.403<1.000
102,retest,P1:A3 1.218>=1.000
103,reactive,P1:A4 >4.000>=1.000; P1:A5 3.870>=1.000
104,incomplete,P2:A2 withheld
plates: P2 at A2 of Q1 (example/small/readings.csv:1): WITHHELD: control G12 read 0.412 but should be 0.000 to 0.200
plates: 2 of 4 samples have no final result
$ echo $?
1
```

Each row shows a sample's result, and how each of its wells compares with the cutoff. The lines that
start with `plates:` go to standard error. Sample 102 has to be tested again, and 104's tray had a
control that failed, so the exit code is 1.

There are two other commands. `plates layout PLAN` shows what each well holds, and `--tray NAME` picks
one tray. `plates report PLAN READINGS...` shows the readings in their original 96-well trays, or with
`--csv` gives a row for each filled well. Try them on example/plan.txt and example/readings.csv, which
have four full trays.

| Exit code | Meaning |
|-|-|
| 0 | Nothing below applies. |
| 1 | `results` left a sample with no final result, or `report` withheld a tray. |
| 2 | The input was refused, and nothing was reported. |
| 3 | The output couldn't all be written. |
| 4 | Something is unaccounted for, and 1 doesn't apply. A tray with samples wasn't read, or the plan puts no tray in a larger one that was read, or `report` released a sample's well with no reading. |

## The plan

Lines take effect in order, so finish a tray before you transfer it. A `#` starts a comment. Samples,
controls and cutoffs go only in 96-well trays.

| Line | Meaning |
|-|-|
| `tray P1 96` | There is a tray P1, of 96, 384 or 1536 wells. |
| `sample P1 A5 103` | Well A5 holds sample 103. A sample may be in several wells, as replicates. |
| `samples P1 A2:H11 1001:1080` | This rectangle holds these samples, numbered along its rows. |
| `control P1 A1 1.500 2.500` | Well A1 holds a control, which passes if it reads from 1.500 to 2.500. |
| `cutoff P1 1.000` | A reading in this tray is reactive at 1.000 or above. A tray takes one cutoff. |
| `cutoff P1 0.900 above G12 H12` | The cutoff is 0.900 plus the mean reading of these controls. |
| `transfer P1 into Q1 at A2` | P1 fills every second row and column of Q1, which is four times as large. Its A1 goes into the well that's named, which is A1, A2, B1 or B2. |

For `results`, each tray with a sample needs a cutoff and a positive control. That's a control whose
lowest limit reaches the cutoff, even if the controls that the cutoff names all read their highest.

## The readings

A file has any number of comma-separated grids. A grid's first line has the tray's name and the column
numbers, and each later line has a row's name (A to Z, then AA to AF) and its readings. Leave a cell
empty if the well has no reading. One that's off the scale has a mark, as in `>4.000` or `<0.010`, and
its value may be anywhere on that side of the number.

The last line of a plan or of readings needs its line ending, or the file is refused as cut short.

## What's withheld

A 96-well tray is released only if it has controls and they all pass. Then it, and each larger tray
that it went into, is tried half a turn round. If as many of the 96-well trays inside might pass
their controls that way as do now, everything inside is withheld. A tray may be transferred or read
more than once, and each copy is released or withheld by itself.

## Final results

Only released readings count. One well of a 96-well tray is one test, however often it's read. It's
reactive if any of its readings is, and nonreactive if it has readings and all are below their
cutoffs. A sample's result is the first of these that applies:

1. It's `reactive` if two or more of its wells are reactive.
2. It's `incomplete` if a well has no released reading.
3. It's `retest` if one well is reactive, and fewer than two are nonreactive.
4. Otherwise it's `nonreactive`.

Only `reactive` and `nonreactive` are final. A reading that may be on either side of its cutoff, shown
as in `>4.000?5.000`, leaves its well undecided unless another reading of it is reactive. The sample is
then `incomplete`, unless its result is the same whichever way such wells go.

## Limits

**A failed control can look like a backward tray, so check which way round a tray really was before
you turn it.** That happens if the opposite well reads within the control's limits, and is likeliest
with a lone control. If the tray is then turned and read again, both `report` and `results` may release
it, with each sample given another well's reading. `results` accepts a tray whose only control is a
positive one, so it can call a positive sample `nonreactive` in this way. Put unlike controls in
opposite wells, such as A1 and H12, so that a sample can't be mistaken for one.

These can also leave a result wrong or missing, with no sign of it:
- If two trays with the same controls change places, each is released with the other's readings. That
  can also happen if a larger tray and most of the trays in it were all loaded backward. Give each tray
  its controls in different wells. Even that misses a swap if the wells that take the controls' places
  happen to read within their limits.
- One tray's sign that the larger tray was backward can be outvoted by the others.
- One grid that's given under two trays' names is used for both.
- A sample number that's reused by mistake counts as a replicate, so two other samples' wells can
  outvote a reactive one.
- A withheld copy's readings never count, however strong, so another copy can clear that sample.
- Readings from wells that the plan leaves empty aren't reported, so a forgotten `sample` line isn't
  noticed.
- A plan that's cut just after a line ending looks whole. The trays that it lost aren't named, and a
  tray that lost samples or controls is judged without them.
- A file of readings that's cut between two grids looks whole too, though it may have lost a repeat.

These can hold up sound work:
- A tray is withheld if it has no controls, or if they pass both ways round.
- A control that reads off the scale fails, whatever its limits.
- A failed control withholds only its own 96-well tray, but doubt about a larger tray withholds all in
  it, even a sound one. That happens if it holds just two trays with the same controls, in opposite
  quadrants, and one is backward.
- A number must be a plain decimal of at most 17 digits, or 12 after a mark. Any other cell, such as
  `OVRFLW`, `>=4.000` or `1E+05`, refuses the whole file. A control's limit or a cutoff takes no mark.

All the readings are held in memory, and a file that's a pipe or has a mistake is read whole. For the
224,000 trays that `bench/archive.py FOLDER --cutoffs` writes, `report` needs about 120 MB and under a
second on four cores, and `results` needs 760 MB and 2 seconds. They use every core, unless
`STET_CORES` gives a number.

## What's proved and what's only tested

These steps are proved for every input, provided that the program doesn't crash and no file changes
while it's read:
- No well gets two samples, and a transfer puts each well in its place and disturbs no other.
- A released reading comes from the very well that the transfers put its sample in. `report` shows it
  with that sample, with its digits and any mark.
- A tray is released just when "What's withheld" says so. Otherwise it's shown with its reason, and
  without its samples' readings.
- The trays that are found to be unread are just those with a sample that are in no grid.
- A reading is compared exactly with its own cutoff, and only if a control in the same copy of its
  tray reached that cutoff.
- A sample's result follows "Final results", from the readings that were gathered for its own wells.
  It's never `nonreactive` while a well has none, or two wells may be reactive.

The work between those steps is only tested. That includes understanding the plan's words, accepting
every valid file, using every file and grid, and printing each tray and sample once, in order. So are
the totals and exit codes, the refusals and warnings, the `wells` column of `results`, the reasons and
file names in `--csv`, and what `layout` prints.

`stet prove` checks the proofs, and `stet test --scripts` runs the tests. Those in src/commands/ run
each command, and compare it with a plain version of the program that pipettes one well at a time.
