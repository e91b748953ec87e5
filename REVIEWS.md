# Reviews

## 2027-01-08, of commit 7e2fbc0

Four bugs were seen, all in the built page in Chromium. No count, group or merge came out wrong.

### Bugs, worst first

**1. Adding a sheet erases what another tab saves meanwhile, with no warning.**

- Input: a register with two loose pieces, K and A, is open in two tabs that were opened separately. In the first, add this sheet, which takes about 8 seconds:

      print("Number,Dig,Layer,Box,Rack,Shelf,Clay,Part")
      for i in range(20000): print(f"N{i},Kastri,{i // 40},B-{i // 20},A,1,Red,Body")

  While it works, in the second tab, give K the note "Painted", save, and join K to A. The page says "Saved fragment K.", and shows both changes.
- Right: the register has the new fragments, the note and the join, or else one tab says that its change wasn't saved. Both changes were reported as saved, and the sheet names neither K nor A.
- Seen, in three runs of three: when the sheet is in, the note and the join are gone from both tabs, and still gone after a reload. Neither tab warns. Undo is disabled in the second tab, and in a fourth run, Undo in the first didn't bring the note back. With bug 2, minutes of work can go this way.

**2. A sheet with many layers and boxes freezes the page for minutes.**

- Input: add this to an empty register. It has 24,000 fragments in 3,000 layers and 3,000 boxes, which is within README.md's limit, and saves.

      print("Number,Dig,Layer,Box,Rack,Shelf,Clay,Part")
      for i in range(24000): print(f"N{i},Καστρί,{i // 8},Κ-{i // 8},A,1,Red,Body")

- Right: a few seconds. The same register opens from a backup in 0.6 s, and as many rows in 10 layers and 10 boxes take 1.8 s.
- Seen: 193 s. With the Latin names `Kastri` and `B-`, it took 42 s. With Greek names, 20,000 fragments in 500 layers and 1,000 boxes took 22 s.

**3. A merge can be saved while both records and the warning are hidden.**

- Input: K is a Bowl. D1 joins A, which is a Jar. D10 to D19 are in the register too. In a window of 1280 by 900, open K, choose Merge a duplicate, type `D1`, and click Save merge.
- Right: the ticket says that before saving, the page shows both records, says which stays and which goes, and warns if the group would be flagged. README.md says so too.
- Seen: the list of suggestions covers both records and the whole warning, while Save merge is enabled and in view below it. One click removes D1 and makes an Impossible group, with none of that having been shown. With just four suggestions, "K stays" and "D1 goes" are already covered. Picking D1 from the list first does uncover them.

**4. The working has a line for one form where a line for all forms needs as many pots.** This is minor, since the count is right.

- Input: three loose Red rims of 10% in one layer: a Bowl of 10 cm, a Bowl of 30 cm and a Jar of 30 cm. Open the layer.
- Right: the 10 cm line says "All forms". README.md has it as settled that there are lines for single forms "only where they need more pots than a line for all forms would".
- Seen: the lines are Bowl 10 cm, Bowl 30 cm and Jar 30 cm.

### For the owner to decide

Each of these was tried, may be deliberate, and could hurt someone.

- **Enter turns a number that isn't in the register into one that is.** With Z7 in the register and no 7, typing `7` as the duplicate gives "No fragment has the number 7." Enter then picks Z7, and a second Enter merges it away. Z7's record shows in between, and Undo works. A join's field picks in the same way, but a join removes no record.
- **A merge that would overfill a rim is refused.** K has 60%, D has 55%, and D joins A, which has 45%. The piece stays counted twice until a share or a join is changed. README.md already has this as open.
- **A download doesn't guard names that look like dates.** `MAR12`, `OCT4` and `May 1987` get no apostrophe, though README.md says that a name that a spreadsheet would change gets one. Stet's guide to CSV says that a spreadsheet reads MAR12 as a date. No spreadsheet was run here.
- **A number that really begins with an apostrophe can lose it.** In a hand-made sheet, the fragment `'87.12` is added as `87.12`, with no notice, while the dig `'87` keeps its apostrophe.
- **Changes that couldn't be saved live only in their tab.** A reload loses them, as the warning says. If another tab has saved since, undoing all of them also clears the warning and leaves nothing to Redo.
- **Already settled, and as README.md says:** a complete rim and a loose chip count as 1, five rims of 40% count as 2, rack IX comes before V, shelves 02 and 2 are two places, and a vessel of 1,000 pieces takes over 4 s to draw.

### What else was tried, and held

- 90 random merges on 30 registers, through the dialog, against a separate model: the joins, the records, the warning, the 14 refusals for too much rim, Undo and Redo. The downloaded counts were then checked against a search of every way to make pots, and none was too high.
- 42 odd names, with quotes, separators, formulas and accents, as numbers, layers, boxes, clays and forms, through a backup, a CSV and back, and through each box's link to its fragments. Long numbers on a fetch list, and odd ways to write a share.
- Sheets that were cut short, added twice, held inside a note, in UTF-16, or had repeated or blank headings.
- Double clicks, Ctrl+Z inside a form, Back with a dialog open, coming back to a tab after another had saved, and correcting a box that another tab had removed.
- Full storage, a browser killed just after a merge, and a damaged register that was downloaded, mended and opened.
- The main screens, the counts' download and a merge with 22,000 fragments in 2,000 layers and 2,000 boxes. The slowest was Layers, at 4.5 s.
