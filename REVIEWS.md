# Reviews

## 2027-01-08, at 8dea455

**No bug was found.** These were tried on the built program:

- 2,000 generated runs against a separate model with exact fractions, comparing the grids, the CSV,
  `results`, standard error and the exit code. They had backward trays at every level, copies,
  replicates, marks, ties, 17-digit readings, sample numbers up to 2^63 - 1, odd names and odd
  spacing. Twelve more were 200 times as large.
- 15,000 damaged plans, on which the two readers agreed, and 8,000 damaged batches. None panicked.
- A batch cut at every byte, replaced while it was read, given twice, piped and reached by a link.
  Also the program's own output as input, odd file names, 5,000 files and a full disk.
- The 224,000-tray archive. It gives the same output in the same time as before marks were accepted.
  With marks, or with a mistake in its last line, it still takes under 2 s.

### For the owner to decide

Each of these follows README.md and NOTES.md, but could hurt. The worst is first. They use this
plan, and A1 reads 2.000 and the other cells 0.100, except as stated.

    tray P 96
    control P A1 1.500 2.500
    control P H12 0.000 0.200
    sample P B1 77
    cutoff P 1.000

1. **Should a negative control that reads `<0.010` fail?** With that in H12, P is withheld: `control
   H12 read <0.010 but should be 0.000 to 0.200`. No limit lets it pass, even -99999. A clean
   negative control is likely to read so, and staff may go back to editing the file by hand.
2. **Should a sample be cleared if a withheld copy read it as strongly positive?** Give one grid with
   B1 `>4.000` and H12 `<0.010`, and one plain grid. `results` prints
   `77,nonreactive,P:B1 0.100<1.000` and exits with 0. Standard error names the withheld tray, but
   not the sample. With H12 0.005 in the first grid, the sample is `retest`.
3. **Should a batch that's cut between two grids be noticed?** Put a plain grid and then one with B1
   `>4.000` in a file, and 77 is `retest`. Cut the file after the first grid, and 77 is
   `nonreactive`, with no warning and exit code 0, since P still counts as read.
4. **Does a plan still need no closing line?** That was decided, but such a cut can also change a
   result. Add `sample P B2 77` and `sample P B3 77`, both reading `>4.000`, and 77 is `reactive`.
   If those two lines are lost, it's `nonreactive`, with no warning and exit code 0.
5. **Should one tray's marked control withhold a sound neighbor?** Transfer P into Q at A1, and at A2
   a tray N that has only `control N A1 0.000 0.200`. Let Q's A1 read 2.000, O23 0.100 and the rest
   `<0.010`. P is withheld, as `Q may have been loaded backward: the controls fit as well that way`,
   though its own controls fit only as planned. With 0.005 for `<0.010`, P is released.
6. **Should `>4.000` against a cutoff of 5.000 be `incomplete`?** It stays so after a repeat that
   reads 0.100, and staff who look only for `retest` and `reactive` won't see it. Such a row can also
   look wrong, since the cutoff is rounded: against 0.0095 it's `77,incomplete,P:B1 <0.010?0.010`,
   and against 0.010 it's `77,nonreactive,P:B1 <0.010<0.010`.
