# Reviews

Each review describes the program as it was then. The owner has since decided all of the cases below,
and README.md and NOTES.md say what holds now.

## 2027-01-08, at 8dea455

**No bug was found.** These were tried on the built program:

- 2,000 generated runs against a separate model with exact fractions, comparing the grids, the CSV,
  `results`, standard error and the exit code. They had backward trays at every level, copies,
  replicates, marks, ties, 17-digit readings, sample numbers up to 2^63 - 1, odd names and odd
  spacing. Twelve more were 200 times as large.
- 15,000 damaged plans, on which the two readers agreed, and 8,000 damaged batches. None panicked.
- A batch cut at every byte, replaced while it was read, given twice, piped and reached by a link.
  Also the program's own output as input, odd file names, 5,000 files and a full disk.
- The 224,000-tray archive. It gives the same output in the same time as before marks were accepted.
  With marks, or with a mistake in its last line, it still takes under 2 s.

### For the owner to decide

Each of these follows README.md and NOTES.md, but could hurt. The worst is first. They use this
plan, and A1 reads 2.000 and the other cells 0.100, except as stated.

    tray P 96
    control P A1 1.500 2.500
    control P H12 0.000 0.200
    sample P B1 77
    cutoff P 1.000

1. **Should a negative control that reads `<0.010` fail?** With that in H12, P is withheld: `control
   H12 read <0.010 but should be 0.000 to 0.200`. No limit lets it pass, even -99999. A clean
   negative control is likely to read so, and staff may go back to editing the file by hand.
2. **Should a sample be cleared if a withheld copy read it as strongly positive?** Give one grid with
   B1 `>4.000` and H12 `<0.010`, and one plain grid. `results` prints
   `77,nonreactive,P:B1 0.100<1.000` and exits with 0. Standard error names the withheld tray, but
   not the sample. With H12 0.005 in the first grid, the sample is `retest`.
3. **Should a batch that's cut between two grids be noticed?** Put a plain grid and then one with B1
   `>4.000` in a file, and 77 is `retest`. Cut the file after the first grid, and 77 is
   `nonreactive`, with no warning and exit code 0, since P still counts as read.
4. **Does a plan still need no closing line?** That was decided, but such a cut can also change a
   result. Add `sample P B2 77` and `sample P B3 77`, both reading `>4.000`, and 77 is `reactive`.
   If those two lines are lost, it's `nonreactive`, with no warning and exit code 0.
5. **Should one tray's marked control withhold a sound neighbor?** Transfer P into Q at A1, and at A2
   a tray N that has only `control N A1 0.000 0.200`. Let Q's A1 read 2.000, O23 0.100 and the rest
   `<0.010`. P is withheld, as `Q may have been loaded backward: the controls fit as well that way`,
   though its own controls fit only as planned. With 0.005 for `<0.010`, P is released.
6. **Should `>4.000` against a cutoff of 5.000 be `incomplete`?** It stays so after a repeat that
   reads 0.100, and staff who look only for `retest` and `reactive` won't see it. Such a row can also
   look wrong, since the cutoff is rounded: against 0.0095 it's `77,incomplete,P:B1 <0.010?0.010`,
   and against 0.010 it's `77,nonreactive,P:B1 <0.010<0.010`.

## 2027-01-08, at 201ae1f

**No bug was found.** This review looked where the one above didn't:

- 4,000 runs against a model that pipettes each well, comparing `layout` and whose reading was
  released. A reading went to the wrong sample only with three or more trays backward and the same
  controls in each, which README.md warns of. On 1,000 of the runs, a build without AVX-512 and a
  development build gave the same answers.
- Plans and batches moved a byte at a time across the 256 KB boundary between pieces, in 7,315 runs.
- The order and speed of `results` on 1.4 million wells, numbered in ten ways, such as all alike or
  falling. Also 300,000 trays, named in 15 ways. No run took a second.
- Names of up to 300,000 characters, trays named like rows, 95 failed controls on standard error,
  extreme cutoffs, and what spreadsheets write: quotes, semicolons, spare commas and UTF-16.
- Pipes that stall for five minutes, a terminal, a socket, closed or merged outputs, signals during a
  run, few file descriptors, and 1 to 256 cores. A report that was cut short never exited as if whole.

### For the owner to decide

These follow README.md and NOTES.md too. They use the plan and cells above, and the worst is first.

1. **Should one control be enough to release a tray?** Drop the line for A1. With A1 0.100, B1
   `>4.000` and H12 0.412, a tray that's the right way round, but whose control failed, is withheld as
   `P seems to have been loaded backward`. If staff believe that and turn it, it reads A1 0.412 and
   G12 `>4.000`. It's then released backward, as `77,nonreactive,P:B1 0.100<1.000`, with exit code 0.
2. **Should a replicate have to be declared?** Copy P's lines for trays N and M, and forget to change
   the sample's number. With P's B1 `>4.000`, the two other samples outvote it, with exit code 0:
   `77,nonreactive,P:B1 >4.000>=1.000; N:B1 0.100<1.000; M:B1 0.100<1.000`.
3. **Should a cutoff above every control's limits be accepted?** With the point lost, as in
   `cutoff P 1000`, and B1 3.900, the row is `77,nonreactive,P:B1 3.900<1000.000`, with exit code 0.
   No sample in the tray can be reactive on the scale, and nor could the positive control.
4. **Should README.md say that controls in different wells may still miss a swap?** Add
   `sample P A2 79`, and a tray N like P, with its controls in A2 and H11 and sample 78 in B1. P's A2
   reads 2.000, and N has A1 0.100, A2 2.000 and B1 `>4.000`. Swap the grids' names. P is withheld,
   but sample 79 passes for N's control, so the positive sample is `78,nonreactive,N:B1 0.100<1.000`.
5. **Should two trays with the very same readings be noticed?** Add a tray N like P, with sample 78,
   and give P's grid a second time under N's name. Both samples are cleared, with exit code 0.
6. **Should `report` exit with 0 when a sample has no reading?** With B1 empty, only that well's
   `none` or `no reading` shows it, and standard error is empty. `results` does call it `incomplete`.
