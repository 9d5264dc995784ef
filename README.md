# plates

Follows samples as 96-well trays are interleaved into 384-well ones, and those into 1536-well ones.
It then returns the instrument's readings to their original trays, and withholds any tray whose
controls fail or suggest that something was loaded backward. From the rest, it gives each sample one
final result.

    stet build -o tmp/plates
    tmp/plates layout example/plan.txt --tray Q1                    # what each well holds
    tmp/plates report example/plan.txt example/readings.csv         # readings, as 96-well grids
    tmp/plates report example/plan.txt example/readings.csv --csv   # a row for each filled well
    tmp/plates results example/plan.txt example/readings.csv        # a result for each sample

In the example's report, P1 and P4 are shown with each reading below its sample number. For the others:

    P2 at A2 of Q1 (example/readings.csv:1): WITHHELD: P2 seems to have been loaded backward: the controls fit better that way
    P3 at B1 of Q1 (example/readings.csv:1): WITHHELD: control H12 read 0.412 but should be 0.000 to 0.200

The exit code is 2 if the input was refused, and 3 if the output was lost. Otherwise it's 1 if
`report` withheld something or `results` left a sample with no final result, else 4 if something is
unaccounted for, and else 0.

## The plan

    tray P1 96                     # 96, 384 or 1536 wells
    control P1 A1 1.500 2.500      # the lowest and highest reading that passes
    control P1 H12 0.000 0.200
    samples P1 A2:H11 1001:1080    # a rectangle of wells, numbered along its rows
    sample P1 B1 77
    cutoff P1 0.100 above H12      # or a fixed one, as in: cutoff P1 1.000
    tray Q1 384
    transfer P1 into Q1 at A2      # A1, A2, B1 or B2: the well that receives P1's A1

Samples and controls start in 96-well trays. A transfer fills every second row and column of a tray
that's four times as large. Lines take effect in order, so fill a tray before you transfer it.

A 96-well tray takes one cutoff, before it's transferred. Its number is written like a control's
limit. With `above`, it's added to the mean reading of one or more wells, each of which is already a
control of that tray and is named once. `layout` and `report` check the line, and otherwise ignore it.

The last line needs its line ending, whatever it holds, or the plan is refused as one that may have
been cut short. A plan has no closing line, so one that's cut just after a line ending can't be told
from a whole one. The trays that it lost aren't named, and a tray that lost some of its samples or
controls is judged without them. That can change a sample's result unnoticed.

## The readings

`report` and `results` take one or more files, each with any number of comma-separated grids, as in
example/readings.csv. A grid's first line has the tray's name and the column numbers, and each later
line has a row's name (A to Z, then AA to AF) and its readings. A reading is a plain decimal number
of at most 17 digits. Leave a cell empty if the well has none. The last line needs its line ending.

A reading that's off the scale is `>` or `<` followed directly by a number of at most 12 digits, as
in `>4.000` or `<0.010`. It's always shown with its mark, and its value may be anywhere on that side
of the number. A limit or a cutoff in the plan takes no mark.

A cell such as `OVRFLW`, `>=4.000` or `1E+05` refuses the batch. Readings from wells that the plan
leaves empty aren't reported, so a `sample` line that was forgotten isn't noticed. Nor is one grid
that's given under two trays' names. A batch that's cut between two grids looks whole, so if it lost
a repeat of a tray, a sample's result can change unnoticed.

## What's withheld

A 96-well tray is released only if it has controls and they all pass. Then it, and each larger tray
that it went into, is tried half a turn round. If as many of the 96-well trays inside would pass
their controls that way as do now, everything inside is withheld.

A control that reads off the scale fails, whatever its limits:

    control H12 read <0.010 but should be on the scale and within 0.000 to 0.200

But when a tray is tried half a turn round, such a reading counts as passing if it might be within the
limits.

So a tray whose controls pass both ways round is withheld. A failed control withholds only its own
96-well tray, but doubt about a larger tray withholds all in it, even a sound one. That happens if it
holds just two trays with the same controls, in opposite quadrants, and one is backward. And one
tray's sign that the larger tray was backward can be outvoted by the others.

Put unlike controls in opposite wells, such as A1 and H12, so that a sample can't be mistaken for
one. Controls can't show that two trays with the same controls changed places, so each is released with
the other's readings. That can also happen if a larger tray and most of the trays in it were all
loaded backward. To guard against both, give each tray its controls in different wells. Even that can
miss a swap, if the wells that take the controls' places happen to read within their limits.

**A failed control can look like a backward tray,** if the opposite well reads within its limits. That's
likeliest with a lone control. If the tray is then turned round and read again, `report` may release
it, with each sample given another well's reading. So may `results`, which accepts a tray whose only
control is a positive one. Check which way round a tray really was before you turn it.

## What's unaccounted for

After a complete report, with or without `--csv`, standard error has these, in this order:

    plates: readings.csv:1: the plan puts nothing in Q1
    plates: P2 was not read
    plates: sample wells with no reading: 2
    plates: results were withheld for 1 of 3 trays

The first is for each grid of a 384- or 1536-well tray with no 96-well tray inside, in the order of
the grids. The second is for each 96-well tray that holds a sample and is in no grid, in the order of
the plan's `tray` lines. A tray was read if any grid of any file has it, by itself or through
transfers, even if it's withheld or another copy of it wasn't read. The third counts any wells that
are shown as `none` or `no reading`, in every released copy and grid, even if another has a reading
for the same well. Each of those three makes the exit code 4, unless something was withheld.

## Final results

`results` reads, refuses and withholds as `report` does. Before it reads a batch, it also refuses a
plan in which a tray with a sample has no cutoff, or has controls but no positive one. A positive
control's lowest limit is at or above the highest that the cutoff can be: its number, plus the mean of
any named controls' highest limits, compared exactly. Only the plan's first such tray is named:

    plates: P has no control that's sure to reach its cutoff

A tray with no controls is just withheld. There's a row for each sample, in rising order:

    sample,result,wells
    77,retest,P1:B1 1.204>=1.000
    1001,incomplete,P2:A2 0.120<0.151; P3:A2 withheld

Only released readings count. A reading is reactive if it's at or above its cutoff, compared exactly.
A mean of controls is taken afresh for each copy of the tray in each grid. One well of a 96-well tray
is one test, however often it's transferred or read. It's reactive if any of its readings is, and
nonreactive if it has readings and all are. A sample's result is the first of these that applies:

1. `reactive`: two or more of its wells are reactive.
2. `incomplete`: a well has no released reading.
3. `retest`: one well is reactive, and fewer than two are nonreactive.
4. `nonreactive`.

A withheld copy's readings never count, however strong, so another copy can clear that sample. A
sample number that's reused by mistake counts as a replicate, so two other samples' wells can outvote
a reactive one.

`>4.000` is reactive if the cutoff is at most 4.000, and `<0.010` is nonreactive if it's at least
0.010. Otherwise such a reading is undecided, and so is its well unless another reading is reactive.
The sample is then `incomplete`, unless its result is the same whichever way those wells go:

    77,retest,P1:B1 >4.000>=1.000
    78,incomplete,P2:B1 >4.000?5.000

The wells are in the order of the plan's `tray` lines, and then along the rows. Each shows its first
reactive reading in the report's order, or else its first undecided one, or else its first. That
reading's cutoff follows, rounded toward the greater number, to three places or to the reading's if
it has more. A well with no released reading shows `no reading` if a copy of its tray was released,
else `withheld` if one was read, and else `not read`.

Standard error then has every WITHHELD line of the report, the lines on empty grids and unread trays,
and a count of any samples that are `incomplete` or `retest`:

    plates: 2 of 80 samples have no final result

So a withheld tray that was repeated and released is still named, but doesn't change the exit code.

## What's proved

These are about the code that the command runs, for every input on which it doesn't panic. They
suppose that no file changes while it's read. Most are about one step of the work, and "Where the
proofs stop" lists the steps between them. A scan is one grid of readings in a batch.

**Filling and transfers** (stretch.stet, page.stet, plan.stet)
- A sample, a rectangle of samples or a control goes into just its own wells, and every other well
  stays as it was. A tray refuses it just when one of those wells is already filled, or when the
  tray has been transferred or isn't a 96-well one.
- A transfer is accepted just when the larger tray is four times the size, hasn't been transferred
  itself, and has that quadrant free. Each well of the quadrant was empty, and now holds what the
  smaller tray had there. No other well of any tray changes.
- Nothing that's in a tray is ever lost or replaced, and one that was transferred stays closed.
- A scan is matched with just the samples and controls that the plan put in its tray. Weaving trays
  together and separating them move every well to its place.
- A plan has two readers: a fast one, and a slow one that takes over to explain a mistake. The fast
  one takes each well's name, sample number and limit at its written value. It accepts a plan only if
  each transfer that it found was made, in order, into a free quadrant.
- A plan is accepted only if it has no lines or its last line has its ending (files.stet).

**Readings** (files.stet, batch.stet, cells.stet, packing.stet, reading.stet)
- If a batch is accepted, each of its scans is a grid in the file, for the tray that its heading
  names, and no line with cells is left out.
- Each cell becomes the reading of its own well, and doesn't change while it's held in memory.
- A cell is a reading just when it's a plain decimal number of at most 17 digits, or a mark and one
  of at most 12.
- `report` prints a released reading with the digits, the sign and the places that it was read with,
  less any zeros in front. It keeps its mark, and gains none.

**Withholding** (source.stet, review.stet)
- A control passes just when it has a reading with no mark, whose exact value is within its limits.
- Every 96-well tray in a scan gets one verdict, by the rule under "What's withheld".
- A tray is released only if it has controls and they all pass. It's never released if it, or a tray
  that it went into, has controls that all read as they would had that tray been backward.
  That holds even if a sound control reads off the scale.
- A tray is released if its controls pass, and couldn't with any one of those trays turned. The
  trays beside it may fail, as long as such a turn couldn't make one of them pass.
- The reason is the first that applies, in the order that NOTES.md gives. It names the tray that's
  in doubt, or just the controls that failed, each with its own reading and limits.

**The report** (review.stet, display.stet, drawing.stet, export.stet, report.stet)
- A released reading is the cell that the batch has for the very well that the plan's transfers put
  its sample in.
- A grid has each reading below its own sample, and a CSV row has a well's own names, sample and
  reading.
- A withheld tray is shown as withheld, with no results. Without `--csv`, it has its own reason, in
  which a failed control's reading keeps its digits and any mark.
- When the work is divided among the cores, no scan is left out or given out twice.

**What's unaccounted for** (gaps.stet, review.stet, main.stet)
- The trays that are found as not read are just those that hold a sample and are in no grid, each
  once and in the plan's order. A scan has verdicts for just the trays that count as read in it, so
  no tray is in both.
- The grids that are found to have nothing in them are just those with no 96-well tray inside.
- A scan's count of wells with no reading is that of the sample wells, in its released trays, whose
  cells were empty.
- `report` exits with 0 only if each tray that holds a sample is in a grid, and the totals of withheld
  trays and of wells with no reading are 0. Adding up those totals is only tested.

**Final results** (plan.stet, cutoff.stet, evidence.stet, history.stet, samples.stet, results.stet)
- A tray takes a cutoff just when it has 96 wells, hasn't been transferred, has none yet and has a
  control in each well that's named. That changes no well, and no other tray's cutoff.
- No batch is read for `results` unless each tray with a sample has a cutoff, and either a positive
  control or no controls. The tray that's found at fault is the first that lacks one of those.
- Wherever a sample's reading is gathered with a cutoff, one of its tray's controls read at or above
  that cutoff, in the same copy and grid.
- Each scan of a batch is used once. The readings that are gathered from it for a tray with a cutoff
  are just those that were released for that tray, each copy's with its own cutoff.
- A reading is compared with its cutoff exactly. Rounding the cutoff up, to at least that reading's
  places, wouldn't change whether the reading is reactive.
- A reading that's off the scale is reactive or nonreactive only if every value that it may stand
  for is.
- A well is judged by the first reactive reading that was gathered for it, or else the first
  undecided one, or else the first, with that reading's cutoff.
- Each well that has a sample is counted once. A row starts with a sample's number, and the result
  that the rules under "Final results" give from all of that sample's wells and no others.
- A sample is never `nonreactive` while one of its wells has no gathered reading, or two are reactive
  or undecided.
- No result depends on the order of a tray's released copies, or on how often one comes. That
  reordered or repeated files give the same copies is only tested.

### Where the proofs stop

These are only tested:
- The rest of reading a plan: cutting it into lines and words, which word goes where in a statement,
  which quadrant or size a word means, reusing the limits of an earlier control, and storing and
  finding a tray's name. Also the slow reader, though it fills trays by the proved code.
- That a valid plan or batch is accepted, the wording and line of a refusal, that a refusal prints
  no results, the column numbers in a grid's heading, and the CSV's heading.
- That every file that's given is read and keeps its own name, and that each grid is stored once and
  in order. Also writing the scans' text in order, the totals, and the rest of the exit code.
- Printing the lines that name what's unaccounted for.
- That a cutoff names each well once, and that later lines leave it as it was.
- In `results`: that every batch is gathered, in the report's order, and that each sample has just one
  row, in rising order. Also standard error and the exit code.
- The whole `wells` column of `results`: its order, each reading's digits and mark, the cutoff that's
  shown, and the choice between `withheld` and `not read`.
- The `reason` column and the file's name in `report --csv`, and the text that `layout` prints.

The tests compare the whole program with src/plain.tests, a plain version that pipettes one well at
a time, and the scripts in test/ check the built program. The build checks the constant tables that
the proofs rely on. Indexes and arithmetic that the compiler can't prove safe are checked at run
time. So is that a scan is loaded into a tray of its own format, and that each well in a cutoff's mean
has a number.

## Speed

`bench/archive.py FOLDER` writes an archive of 224,000 96-well trays, in 330 MB of text. These are
the times of a report on it, on four cores with AVX-512.

| | Output | Discarded | Through a pipe | Memory |
|-|-|-|-|-|
| Grids | 470 MB | 0.05 s | 0.2 s | 105 MB |
| CSV | 1,420 MB | 0.07 s | 0.5 s | 113 MB |

With `--cutoffs` the plan has a cutoff for each tray, and checking those adds about 5 ms. `results`
then takes 2 s and 760 MB, and prints 21 million rows in 930 MB.

A report uses every core, unless `STET_CORES` gives a number. Batches are held in memory, packed, so
that a bad one prints no partial report. A file that's a pipe, or has a mistake, is read whole.
