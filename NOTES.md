# Notes

## Open questions about the spec
- **Which tray is withheld when a control fails?** A 384-well tray holds the controls of four 96-well trays. A failed control withholds the 96-well tray that it belongs to, and not its neighbors. Doubt about a combined tray's orientation withholds everything in it.
- **What if the controls pass both ways round?** They then say nothing about orientation, so the results are withheld. So are those of a tray with no controls.
- **Should trays that were swapped be detected?** The spec only asks about trays loaded backward. Two trays with the same controls that change places can't be told apart. Giving each tray its controls in different wells makes a swap fail them.

## Rules that must always hold
1. Every reading is attributed to exactly the sample that the transfers put in that well.
2. Two samples are never assigned to one well.
3. A tray whose controls fail, or suggest the wrong orientation, has its results withheld and the reason shown.
4. Loading a tray backward never releases a reading under another sample's number.
5. A tray that was loaded properly, and whose controls pass only that way round, gets all of its results, with the digits that the instrument gave.
6. A plan or a batch that's malformed is refused whole, with the line at fault, and no results are shown.
