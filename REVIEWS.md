# Reviews

Bugs 1, 2, 3 and 5 have since been fixed, and so have names that differ only in their spaces. The owner has left the other findings as they are, and README.md has them among its limits.

## 2027-01-08, of commit 7e2fbc0

Four bugs were seen, all in the built page in Chromium. No count, group or merge came out wrong.

### Bugs, worst first

**1. Adding a sheet erases what another tab saves meanwhile, with no warning.**

- Input: a register with two loose pieces, K and A, is open in two tabs that were opened separately. In the first, add this sheet, which takes about 8 seconds:

      print("Number,Dig,Layer,Box,Rack,Shelf,Clay,Part")
      for i in range(20000): print(f"N{i},Kastri,{i // 40},B-{i // 20},A,1,Red,Body")

  While it works, in the second tab, give K the note "Painted", save, and join K to A. The page says "Saved fragment K.", and shows both changes.
- Right: the register has the new fragments, the note and the join, or else one tab says that its change wasn't saved. Both changes were reported as saved, and the sheet names neither K nor A.
- Seen, in three runs of three: when the sheet is in, the note and the join are gone from both tabs, and still gone after a reload. Neither tab warns. Undo is disabled in the second tab, and in a fourth run, Undo in the first didn't bring the note back. With bug 2, minutes of work can go this way.

**2. A sheet with many layers and boxes freezes the page for minutes.**

- Input: add this to an empty register. It has 24,000 fragments in 3,000 layers and 3,000 boxes, which is within README.md's limit, and saves.

      print("Number,Dig,Layer,Box,Rack,Shelf,Clay,Part")
      for i in range(24000): print(f"N{i},Καστρί,{i // 8},Κ-{i // 8},A,1,Red,Body")

- Right: a few seconds. The same register opens from a backup in 0.6 s, and as many rows in 10 layers and 10 boxes take 1.8 s.
- Seen: 193 s. With the Latin names `Kastri` and `B-`, it took 42 s. With Greek names, 20,000 fragments in 500 layers and 1,000 boxes took 22 s.

**3. A merge can be saved while both records and the warning are hidden.**

- Input: K is a Bowl. D1 joins A, which is a Jar. D10 to D19 are in the register too. In a window of 1280 by 900, open K, choose Merge a duplicate, type `D1`, and click Save merge.
- Right: the ticket says that before saving, the page shows both records, says which stays and which goes, and warns if the group would be flagged. README.md says so too.
- Seen: the list of suggestions covers both records and the whole warning, while Save merge is enabled and in view below it. One click removes D1 and makes an Impossible group, with none of that having been shown. With just four suggestions, "K stays" and "D1 goes" are already covered. Picking D1 from the list first does uncover them.

**4. The working has a line for one form where a line for all forms needs as many pots.** This is minor, since the count is right.

- Input: three loose Red rims of 10% in one layer: a Bowl of 10 cm, a Bowl of 30 cm and a Jar of 30 cm. Open the layer.
- Right: the 10 cm line says "All forms". README.md has it as settled that there are lines for single forms "only where they need more pots than a line for all forms would".
- Seen: the lines are Bowl 10 cm, Bowl 30 cm and Jar 30 cm.

### For the owner to decide

Each of these was tried, may be deliberate, and could hurt someone.

- **Enter turns a number that isn't in the register into one that is.** With Z7 in the register and no 7, typing `7` as the duplicate gives "No fragment has the number 7." Enter then picks Z7, and a second Enter merges it away. Z7's record shows in between, and Undo works. A join's field picks in the same way, but a join removes no record.
- **A merge that would overfill a rim is refused.** K has 60%, D has 55%, and D joins A, which has 45%. The piece stays counted twice until a share or a join is changed. README.md already has this as open.
- **A download doesn't guard names that look like dates.** `MAR12`, `OCT4` and `May 1987` get no apostrophe, though README.md says that a name that a spreadsheet would change gets one. Stet's guide to CSV says that a spreadsheet reads MAR12 as a date. No spreadsheet was run here.
- **A number that really begins with an apostrophe can lose it.** In a hand-made sheet, the fragment `'87.12` is added as `87.12`, with no notice, while the dig `'87` keeps its apostrophe.
- **Changes that couldn't be saved live only in their tab.** A reload loses them, as the warning says. If another tab has saved since, undoing all of them also clears the warning and leaves nothing to Redo.
- **Already settled, and as README.md says:** a complete rim and a loose chip count as 1, five rims of 40% count as 2, rack IX comes before V, shelves 02 and 2 are two places, and a vessel of 1,000 pieces takes over 4 s to draw.

### What else was tried, and held

- 90 random merges on 30 registers, through the dialog, against a separate model: the joins, the records, the warning, the 14 refusals for too much rim, Undo and Redo. The downloaded counts were then checked against a search of every way to make pots, and none was too high.
- 42 odd names, with quotes, separators, formulas and accents, as numbers, layers, boxes, clays and forms, through a backup, a CSV and back, and through each box's link to its fragments. Long numbers on a fetch list, and odd ways to write a share.
- Sheets that were cut short, added twice, held inside a note, in UTF-16, or had repeated or blank headings.
- Double clicks, Ctrl+Z inside a form, Back with a dialog open, coming back to a tab after another had saved, and correcting a box that another tab had removed.
- Full storage, a browser killed just after a merge, and a damaged register that was downloaded, mended and opened.
- The main screens, the counts' download and a merge with 22,000 fragments in 2,000 layers and 2,000 boxes. The slowest was Layers, at 4.5 s.

## 2027-01-08, a second review, of commit 3e8ca5d

The code is the same as in the review above, so this one looked elsewhere, and didn't try bugs 1 to 4 again. Two more were seen, both in the built page in Chromium.

### Bugs, worst first

**5. A fragment can be saved with a findspot, home box and clay that nobody chose for it.**

- Input: two tabs are open on an empty register. In the first, add this sheet:

      Number,Dig,Layer,Box,Rack,Shelf,Clay,Part
      A,Hill,1,1,A,1,Red,Body
      B,Ditch,4,2,B,3,Gray,Body

  In the second, choose Add a fragment, and fill in N1, Body, Red, "Hill, layer 1" and Box 1. In the first, Undo, and add the sheet again with its two rows swapped. In the second, click Save fragment.
- Right: N1 is Red, from Hill, layer 1, in Box 1, all of which are in the register. Or else the save is refused, or the page asks for those choices again. A wrong findspot changes two layers' counts, and a wrong box sends someone to the wrong shelf.
- Seen, in two runs of two: the page says "Saved fragment N1.", and N1 is Gray, from Ditch, layer 4, in Box 2. The three fields had changed to those by themselves while the other tab was in use, with no warning.
- A correction goes the same way. Add an empty Box 9, choose Edit on a fragment, and pick Box 9. In another tab, remove Box 9, and add Box 77. Save fragment then puts the piece in Box 77.

**6. A group whose pieces all name one another freezes the page for over a minute at each step.**

- Input: add this to an empty register. Each of 200 pieces is "Probably with" all those before it, and one has the wrong clay. Open the group, choose Joins, and remove a join.

      print("Number,Dig,Layer,Box,Rack,Shelf,Clay,Part,Probably with")
      for i in range(200): print(f"N{i},Hill,1,1,A,1,{'Gray' if i == 0 else 'Red'},Body," + ";".join(f"N{k}" for k in range(i)))

- Right: a few seconds at most. README.md's settled limit is that the time grows with the square of the pieces, and that a vessel of 300 opens in about a second. The same pieces in one chain take under a second at each step.
- Seen: 39 s to open the group, 81 s for Joins, and 81 s to remove one join. N0's own page, where its clay would be corrected, took 41 s. With 100 pieces, those were 5, 11, 11 and 4 s. With 200 that are all Red, the vessel opened in 4 s, but Joins took 48 s, and a removal 41 s.

### For the owner to decide

Each of these was tried, may be deliberate, and could hurt someone.

- **Names that look the same can be two names, which raises the count.** In a sheet, `Red slip` with one space and with two are two clays, and the list of clays shows "Red slip" twice. Two loose body pieces of them count as 2 pots. Joined, they're flagged with "A is Red slip, but B is Red slip." A no-break space or a line break between the words does the same, and `K 1` can be in the register twice in this way.
- **Greek and Turkish capitals can make a new name,** though README.md says "whatever their capitals". `Καστρί` and `ΚΑΣΤΡΙ` are two digs. `Ερυθρός` and `ΕΡΥΘΡΟΣ` are two clays, and so are `Kırmızı` and `KIRMIZI`.
- **A sheet's way of saying "can't tell" becomes a form.** Six loose Red body pieces whose Form cells are `Bowl`, `?`, `-`, `unknown`, `No form` and empty count as 5 pots, though they could be one bowl. The table by form then has two rows called "No form".
- **A piece that leaves a vessel keeps its tick, out of reach of Clear ticks.** A joins B and C. Tick all three, remove C's join, and choose Clear ticks, as if putting everything back. C's page has no tick, and no link to a fetch list. Later, join C to D: the list starts at "1 of 2 fetched", so C would be left on its shelf.
- **Undo after Clear ticks takes back something else.** The ticks stay cleared, and the last change to the register goes, which here was a join.
- **A sheet that's added on a first visit is mixed with the example,** without a question. Two real pieces make 88 fragments and 21 pots. The banner still says "This storehouse is made up, so try anything", and Start my own register offers to replace all 88.
- **Ditto marks in a hand-typed sheet can lose a row.** If the last column is Note, and B's and then C's are each a lone `"`, C isn't added, and there's no warning. That's how CSV reads quotes.
- **In a small window, a dialog's warning is out of view when Enter is pressed.** At 1366 by 650, a correction that's refused for its number seems to do nothing, since the reason is below the edge. At 390 by 700, so is a merge's Impossible warning.
- **Rack AA comes between A and B,** and not after Z. Racks `R 10`, `R-3` and `R2` come in that order.

### What else was tried, and held

- Over 5,000 random steps in two tabs, with sheets, dialogs, Undo, Redo and Back. After each of 547 saves, both tabs were compared with a newly opened one, leaving out dialogs, suggestions and a layer's tables. None differed, and nothing panicked.
- Undo in a tab that was frozen, or had left the site, while another saved. The limit of 50 undos.
- Printing to PDF: a fetch list, with ticks and from dark mode, the fragments table, and Layers.
- The fragments table's sorting and search, with decimals, notes and Greek, and an empty box's link. Addresses with impossible pages, sizes and ids.
- Sheets with tabs, with semicolons and decimal commas, with old Mac line ends, in Latin-1, and with their headings twice. Line breaks and control characters in numbers and notes, through a CSV and back. Backups that were cut short, doubled, or had a repeated id.
- 9,000 vessels of two pieces, and 20,000 rims with 2, 12 and 300 forms. No screen took over 1.5 s. Thirty vessels of 300 pieces took 4.4 s on the first screen.
