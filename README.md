# Pottery Fragment Register

Pieces of one ancient pot may lie in ten boxes from three digs. This page is an excavation storehouse's register of them. A finds specialist records the fragments, and notes which of them join or probably belong together. The page groups them into vessels, flags the groups that can't be one pot, and counts how many pots each layer held, at least. For any vessel, it gives a list for fetching the pieces in shelf order.

It runs in the browser, with no server, and saves there. It's written in Stet, whose pages are experimental.

## Try it

1. Run `stet run --watch`, which needs Node 22.15 or later, and open http://127.0.0.1:8080.
2. The page opens on a made-up storehouse. Choose **Start my own register**.
3. Save this sheet as finds.csv. Go to **Files**, choose **Add fragments from CSV**, and pick it.

   ```csv
   Number,Dig,Layer,Box,Rack,Shelf,Clay,Part,Diameter,Share,Joins
   K1,Hill,1,7,B,1,Red,Rim,20,30,K2
   K2,Hill,1,3,A,10,Red,Rim,20,25,K3
   K3,Hill,2,5,A,2,Red,Body,,,
   K4,Hill,1,7,B,1,Gray,Base,,,
   ```

4. Go to **Vessels**. The joins have made K1, K2 and K3 into Vessel K1, which is Certain and has 55% of its rim. K4 is still loose.
5. Go to **Layers**. Layer 1 held at least 2 pots, since K4 is gray and the vessel is red. Open the layer to see that working.
6. Go back to **Vessels**, and open Vessel K1. Its fetch list, which you can tick off or print, goes like this:

   | Box | Place | Piece |
   |-|-|-|
   | Box 5 | Rack A, shelf 2 | K3 |
   | Box 3 | Rack A, shelf 10 | K2 |
   | Box 7 | Rack B, shelf 1 | K1 |

You can also work by hand. On **Fragments**, you record each piece, and keep the lists of clays and forms. A *form* is a kind of pot, such as a bowl. Open a fragment to correct it, to merge a duplicate into it, or to see which pieces are worth trying against it. **Record a join** links two pieces. **Boxes** shows the racks, and when you move a box, the fetch lists follow. **Files** has backups. Keep one, since the register is only in this browser.

## What's proved, and what's only tested

The rules about the register, its vessels and its counts are proved for every input. Among them are these:

- A vessel's rim pieces never total more than a full circle.
- Removing a join splits a vessel only when no other joins connect it.
- Adding or removing a join never changes a fragment's findspot or home box.
- A count is never too high, if the records and the vessels are right.
- A fetch list has each piece once, and never goes back to a rack, a shelf or a box that it has left.

What the screens show is only tested. So are saving in the browser, working in two tabs, undo, reading and writing files, and which names are the same or come first. [The proofs in full](#the-proofs-in-full) has both lists.

## The rules

### Names

- A name may be written with any capitals, and any run of spaces, no-break spaces, tabs or line breaks inside it counts as one space. That goes for fragment numbers, digs, layers, boxes, racks, shelves, clays and forms, whether they're typed or in a sheet. A name is saved as it was first written, and so is a note.
- Greek and Turkish capitals are the exception. They can make a second name, which can raise the count. `Καστρί` and `ΚΑΣΤΡΙ` are two, since one has no accent, and so are `Kırmızı` and `KIRMIZI`.
- No two fragments, layers, boxes, clays or forms may have the same name. A layer's name is its whole title, as in "Hill, layer 1", so two layers can't have one title even if their digs differ.
- An older register may have *twins*, which are two records whose names differ only in their inner spaces. They stay as two records, and each can be corrected under the name that it has, but no new ones can be made. Racks, shelves and digs aren't records, so they have no twins.
- A name that's typed or in a sheet means the twin that's spaced just as it is, or else the older one. So one twin fragment can be merged into the other.

### Fragments

- A fragment has a number, a part, a clay, a findspot and a home box, and a rim has a diameter and a share. A fragment has one form, or none, which means that it could be any. A new one starts with no form, also after "Save and add another". The fragments table can be filtered by form, or for the pieces with none.
- A layer, box, clay or form can't be removed while fragments are recorded under it. A clay has a color, and a form doesn't.
- A fragment is saved only with the layer, box, clay and form that were chosen for it. If one is removed or renamed while the dialog is open, nothing is saved until that choice is made again, and the rest stays as it was typed. Moving a box, or changing a clay's color or a layer's description, doesn't affect a choice.

### Joins and vessels

- A join is physical or probable, and never changes a fragment's record. Probable joins are taken as right, both in grouping and in counting. A vessel that needs one is marked Probable, and any other is Certain. Each of a vessel's joins says whether removing it would split the vessel.
- A join, a correction, a merge or a file that would give a vessel more than a full circle of rim is refused, with the total.
- Any other impossible group is allowed, and is flagged as Impossible. That's one that mixes clays or forms, has rims that differ by more than 2 cm in diameter, or has an unmeasured rim chip beside a complete rim. The 2 cm can't be changed on the page.
- A vessel has the form that's recorded on any of its pieces. An impossible group lends no piece its form. Its card and its page show all its pieces' forms, the search finds it by any of them, and its flag names them all.
- A piece is worth trying against another only if their two groups could be one pot.
- Before a join or a merge is saved, its dialog shows the group that it would make, and warns if that would be flagged. The suggested numbers take up room above that, and never cover it.

### Merging a duplicate

**Merge a duplicate**, on a fragment's page, is for a piece that was recorded twice. It shows both records first.

- The record whose page it is stays exactly as it is, ticked or not. The duplicate goes, with its share of the rim, and its number is free again. Its layer, box, clay and form stay in their lists.
- The duplicate's joins pass to the record that stays, each as physical or probable as it was. If both were joined to one piece, one join is left, which is physical if either was. A join between the two goes. So whatever was connected to either is connected to the one that stays.
- No other record changes, and no join between two other pieces. One Undo takes back the whole merge, and one that's refused or cancelled changes nothing.
- The fragment's own number is refused, and so is one that isn't in the register. But in a merge or a join, Enter first replaces what's typed with the highlighted suggestion. So `7` becomes Z7 if there's no 7, and a second Enter saves.

### The count

- A vessel counts in every layer that has a piece of it, with its whole rim, and once for the whole storehouse. An impossible group's pieces count singly, each with its own form.
- The count sorts rims by clay, and into *bands* of diameter that no pot could span. A band needs a pot for each circle of rim that it begins, or for each vessel or piece with over half a rim, whichever is more. A clay with no measured rim needs one pot. The count takes the bands that need the most pots.
- A band is for all forms, or for one, and then holds only that form's vessels and single pieces. Two bands of one clay may share sizes only if they're for two different forms. A form with no measured rim in a clay can have a band of every size, which needs one pot.
- The count is never too high, but it can be too low. It doesn't try every way of fitting rims together, and it gives a rim chip no share. A complete rim and a loose chip of the same clay count as 1, though they must be two, and five rims of 40% count as 2, though they need 3. In return it has a short working.
- A clay's working has lines for single forms only if they need more pots than lines for all forms would. So a layer with one bowl has the line "All forms". But once it needs them at one size, it may name a form at another too, where "All forms" would give the same count.
- Each layer, and the whole storehouse, has a table by form, with a last row for no form. A vessel's pieces go under the vessel's form, and any other piece goes under its own. A row has the fragments found there, the rim of just those, and the count of that form's vessels and single pieces alone, with each vessel's whole rim. **Download the counts**, on Layers, gives all the rows as one CSV.

### Fetch lists and ticks

- A fetch list goes by rack, then shelf, then box, then number. Shelves 2 and 02 are two places, as are racks A and Å, and the list finishes one before it starts the other.
- A tick belongs to the piece that was ticked. It follows a corrected number, lasts through a reload, and isn't in a backup. A piece that's recorded or imported starts unticked, whatever its number.
- Starting an empty register, loading the example or opening a backup leaves no piece ticked, unless that changes nothing. Opening a backup of the example over the example does change something, since it becomes your own register.

### Sheets and backups

- A backup has the whole register. Registers, backups and sheets from older versions of the page open whole. Those from before there were forms have none, and a measure that's written `'12.5`, as in older downloads, is read as 12.5.
- A sheet has a row for each fragment, and the Files screen lists its columns. A downloaded one has each piece's recorded form after its clay. In an added one that column is optional, and an empty cell is no form. A new layer, box, clay or form joins its list. A column that the page doesn't know is left out, and the page names it.
- A row goes into an existing layer only if its dig and its layer name both match. If only the whole titles match, as with layer "2" of "Hill, layer 1" and layer "1, layer 2" of "Hill", the sheet is refused at that line. A box's rack and shelf each have to match too.
- In Joins and “Probably with”, a semicolon or a line break separates two numbers.
- In a downloaded CSV, an apostrophe guards a name that a spreadsheet would read as a number, such as `007` or `3.10`, and text that it would run as a formula, such as `=1+1`. Other programs may show it, and the page takes it off when the file is added. Diameter and Share get none. Each is a plain number, with a point for any decimal, or is empty if the piece has no measured rim.

### Saving, undo and other tabs

- Undo takes back the last 50 changes to the register, until the page is reloaded or another tab saves. Undo and redo bring pieces back with their ticks. But ticking isn't a change to the register, so Undo after Clear ticks takes back something else.
- A correction, a removal or a merge is refused if one of its records has changed or gone since it was shown, as it may in another tab. Its dialog has to be opened again.
- Adding a sheet keeps what another tab saves meanwhile, however long the sheet takes. It starts again on the newer register. If that happens three times running, nothing is added, and the page says so.
- The page warns if a save fails. The unsaved changes live only in that tab, and can be downloaded as a backup until it's reloaded. If another tab then saves, the first saves nothing more. It keeps its warning until it's reloaded or its changes are all undone, and then they're gone, with nothing to redo.
- A saved register that can't be read is offered for download on every screen, exactly as it was saved, until you discard it and confirm that. If there are several, each is offered and discarded separately, and two that are the same text count as one. The warning calls the register the example only while it's the example, unchanged, and the warning isn't printed.
- An unreadable register doesn't block changes, but its text takes up room. If the browser has no room for both it and a change, the text is kept, and the save fails.

## Limits

### Size and speed

- A browser's storage should hold some 25,000 fragments that have no notes, or about a tenth fewer if each was recorded by hand.
- With 5,000 fragments, the page opened in about half a second, and each step that we timed took about a quarter of a second or less. A dozen forms made little difference, and a download of the counts took up to half a second.
- The count is slower where bands for all forms and for single forms stay level over many sizes. The slowest that we could make with rims of 8 to 50 cm had 5,000 large rims of one clay, measured to the millimeter, and took about a second.
- Among 5,000 fragments, a merge took about a tenth of a second to save. Among 25,000, or for a duplicate with 300 joins, it took about two thirds of a second.
- A sheet of 24,000 rows took about a second to add, in ten layers and boxes or in 3,000 of each. With thousands of layers, the Layers screen has taken from two to over four seconds to open.
- The time to draw a vessel grows with the square of its pieces. A page with one of 300 opens in about a second, and with one of 1,000 in about five. Thirty vessels of 300 pieces took over four seconds on the first screen.
- A group whose pieces all name one another is far slower. With 200 such pieces, each step took 40 to 80 seconds, where a chain of them takes under one.

### The order of names

- Racks and layers aren't read as Roman numerals, since a rack C or V may be a letter. So IX comes before V.
- Rack AA comes between A and B. Spaces and hyphens affect the order too, so racks `R 10`, `R-3` and `R2` come in that order.

### Adding a sheet

- A sheet that's added to the example is mixed with it, and is still called made up. Choose **Start my own register** first.
- Any text in the Form column is a form, even `?`, `-`, `unknown` or `No form`, and can raise the count. The last of those gives the table by form two rows called "No form". For "can't tell", leave the cell empty.
- In a hand-made sheet, a lone `"` for ditto opens a quotation, which can swallow the next row with no warning. A name that begins with an apostrophe, such as `'87.12`, can lose it.

### Downloading a sheet

- A CSV leaves out the layers' descriptions, the clays' colors, and any layer, box, clay or form that has no fragment.
- It can't bring twins back as two. Twin numbers, or twin boxes in two places, are refused at their line, and other twins become one. A backup keeps them.
- Names such as `MAR12` or `May 1987` get no apostrophe, so a spreadsheet may turn them into dates.

### On the page

- A browser has no lock on its storage. So if two tabs save in the same instant, which is a few hundredths of a second among 20,000 fragments, one save replaces the other. The tab that lost its change then warns that it wasn't saved, unless it was closed or reloaded in that instant too.
- A merge that would overfill a rim leaves the piece counted twice, until a share or a join is corrected.
- A piece that leaves a vessel keeps its tick, out of reach of Clear ticks, and shows it on its next fetch list.
- In a small window, a dialog's warning may be below the edge, where it has to be scrolled to. Enter still saves, and if that's refused, it seems to do nothing.
- Only the rim shares in a drawing are to scale.

## The proofs in full

The statements in these tables are proved for every input, in the files of site/src/rules that they name, though it isn't proved that the work finishes, or how soon. They're about the register that one tab is working on, and not about saving it. In all of them, a *possible pot* has one clay, no two forms, at most a full circle of rim, diameters within 2 cm of each other, and no rim chip beside a complete rim.

| The register | Where |
|-|-|
| A vessel's rim pieces never total more than a full circle, after any change, or in anything that's read from storage or a file. | register, saving, rims, groups |
| No fragment or join names something that isn't in the register. No two fragments share a number, apart from twins, and no two are joined twice. | register |
| A join is refused only if a fragment is missing, the two are already joined, or it would overfill a rim. | register |
| Removing a join removes no other, and splits nothing if other joins still connect its two fragments. | register, joins |
| Marking a join as physical or probable marks that join so, and no other. | register |
| Adding, removing or confirming a join changes no fragment, layer, box, clay or form, and so no findspot, home box or recorded form. | register |
| Saving or removing a fragment, layer, box, clay or form changes that record alone, except that a fragment's joins go with it. If it's refused, nothing changes. | register, listed |
| A fragment, layer, box, clay or form is accepted if its name is free or already its own, and all that it names is there, unless the register is full. A correction also needs the record to be as the person saw it, and mustn't overfill a rim. | register, listed |
| Saving a fragment, layer, box, clay or form never gives it another's name, or makes it a twin. | register, listed |
| A correction or a removal never overwrites or removes a record that has changed since the person saw it. A removal is refused just if the record has changed or gone, or if fragments are recorded under it. | register, listed |
| A merge removes the duplicate, and changes no other fragment, the one that stays included, and no layer, box, clay or form. If it's refused, nothing changes. | register |
| After a merge, the record that stays is joined to just the pieces that either record was joined to. Each of those joins is physical if either record's was, and otherwise probable. No join between two other pieces comes, goes or changes. | register, merging |
| After a merge, the pieces that are connected to the record that stays are just those that were connected to either record. Every other group has the pieces that it had. | register, merging |
| A merge of two different records is refused only if one isn't as the person saw it, or if their two groups have over a circle of rim without the duplicate's share. | register, merging |
| Once a sheet or a backup has been read, its fragments and joins all go in unchanged, or none do. They're refused at that step only if they would break one of the first two rules, or if two fragments have the same internal id. | saving |
| Any register passes the checks that it meets when it's read from storage, and loses nothing in them. | saving |
| The fragment that's read from a sheet's row has the dig and the layer that the row gives, a box on the rack and shelf that it gives, and the form that it names. It has no form only if the row names none. Reading a row changes no layer, box or form that was there. | spreadsheet |
| A layer, box, clay or form that a sheet names is added only if its list doesn't have that name. | intake |
| A fragment that's saved from its dialog has the dig, layer, box, clay and form that were chosen there, by the names that they had then. It has no form only if none was chosen. | entry |
| After "Save and add another", the next fragment starts with no form. | entry |
| Each piece has a hidden label, for its tick. A piece that's added, or comes in with another register, gets its label from that change, whatever its number. Correcting a piece doesn't change its label. | origins |

| Vessels | Where |
|-|-|
| Each fragment is in just one group, and two share a group exactly when a chain of joins connects them. A group has its fragments and all their joins, as they were recorded, and no others. | groups, joins |
| A group has a conflict, and is Impossible, exactly when it isn't a possible pot. | groups |
| A vessel's form is the one that's recorded on any of its pieces, and is none only if they all have none. | groups |
| A vessel is Certain if physical joins alone connect all its pieces, and otherwise Probable. | groups |
| Without one of its joins, a group is one part if other joins connect that join's two fragments, and otherwise just two. The parts are those that the register's remaining joins would make. | groups |
| The pieces worth trying are just those of the other groups that could be one pot with this one. | matching |
| A fetch list has each piece once, at its home box. It goes by rack, then shelf, then box, then number, and never returns to a rack, a shelf or a box that it has left. | fetching |

| The count, for a layer or the whole storehouse | Where |
|-|-|
| It counts each vessel that has a piece there, with its whole rim and its form, and each other piece that was found there, singly, with its own form. | lots |
| It's never too high, if the records and the vessels are right, Probable ones included. The fragments found there can't have come from fewer possible pots, with each vessel kept whole. | minimum |
| It's as high as the method under [The count](#the-count) makes it. Each line of the working has just the pots that its band needs, and no other choice of bands needs more. | minimum, bands |
| Fragments found there that all differ from one another, in clay, in form or by over 2 cm, count a pot each. So a layer with any fragment has at least one. | minimum |
| If no fragment has a form, every pot comes from a band for all forms. | minimum |
| The table by form has one row for each form that a fragment found there goes under, and one for no form if any has none. A row has just those fragments, and their rim. | report |
| A row's pots are the count of that form's vessels and single pieces alone, and the row for no form has none. | report, minimum |
| A form's count is never too high, on the same terms. At least that many of the pots had a piece of that form. | minimum |

It's also proved, in app.stet, that the function that discards an unreadable register is called only after a yes to a question.

### Where the proofs stop

These feed the proved code or use its answers, and are only tested:

- **Saving, and two tabs:** that a change reaches the browser's storage, and that one tab keeps another's changes. That includes the warning when two saves collide. Scripts try those in two real tabs.
- **That a correction is refused if its record has changed or gone,** as it may in another tab. The claims alone would let it bring back a removed record.
- **The screens:** that they show and draw what the rules give them, and that a control makes the change that it names and saves it, and that a dialog passes on the record that it opened with, and the choices that were made in it. That includes the wording of a conflict, of the working, and of what removing a join would do, and which working is shown when several give the same count.
- **Which of two names comes first,** as with shelf 2 before shelf 10, or rack a before rack B, and which names count as the same. The claims share those two functions with the code. That includes the order of the table's rows. The tests walk racks and shelves numbered 0 to 1099, and racks A to Z.
- **Text:** writing and reading JSON and CSV, and reading what's typed in a dialog. The tests of CSV write every possible diameter and share, and read generated registers back. The download of the counts, and its order of layers, are only tested.
- **The rest of a sheet:** that a row's number, box label, clay, part, rim measures, square, note and joins are read as written, that each row's fragment goes into the register, and that a good row is accepted.
- **Older data and forms:** that what older versions saved opens whole, and that a form's count is what the same pieces would count with no form.
- **Choices and twins:** that a choice is accepted while it keeps its name, which twin a name finds, and that a sheet makes no twin numbers.
- **A merge on the page:** that the record whose page it is stays and the one with the typed number goes, what the preview shows and that nothing covers it, and that one Undo takes it all back.
- **The ticks:** that a list shows just the pieces that were ticked, that a new piece's label was never another's, and that adding pieces leaves the others' labels alone. New labels have a random number in them, which is one of a trillion.
- **The measures themselves.** The code and most claims share the full circle, the 2 cm tolerance, and the function that reads a piece's share.

All the rest is only tested too: which pieces a conflict names, the joins that it suspects, the order of the suggestions, keeping and offering unreadable registers, and undo. The printed page and the dark colors have only been looked at. It has only been run in Chromium.

At run time, each change or file that could overfill a rim is checked, and refused if it would. That check is proved right. A backup is also checked for a repeated layer, box, clay or form name as it's opened, and that check is only tested.

## The code

    stet prove          # proves the claims
    stet test           # runs the tests, which need Chromium too
    stet test --scripts # also tries two real tabs, and times large sheets
    stet release        # writes site/dist, for a host that answers every address with index.html

The program is in site/src, and each file's tests are beside it. The page's tests share their sheets and their clicks in helpers.tests. The scripts in test/ drive the built page in Chromium.

| Where | What's there |
|-|-|
| app.stet | The frame round every screen |
| screens/, dialogs/, views/ | The screens, their dialogs, and the parts that they share. Layers, boxes, clays and forms are all edited through dialogs/listed_dialog.stet |
| drawing/ | The layout and the drawing of a pot |
| changes.stet, transfers.stet | What a person can do to the register, by hand and with files |
| storehouse.stet | The saved register, which every change goes through |
| storehouse/ | What's stored (contents), its place in the browser (slot), undo (history), the notice of colliding saves (collisions), the saved texts that can't be read (unreadable), and starting a sheet again (retrying) |
| lists.stet, ticks.stet, example.stet | The screens' sorted lists, the ticks on fetch lists, and the made-up storehouse |
| rules/ | The rules, which have no state or views. The lemmas behind their claims are in rules/proofs/ |

| In rules/ | What's there |
|-|-|
| finds, measures, parts, entry | The records and their measures, and a fragment as it's being typed |
| naming | Which names are the same, which twin a name means, and which name comes first |
| register | The register, and the changes to its fragments and joins. Its parts are listed, for layers, boxes, clays and forms, intake, for the names in a sheet, and saving, for its saved shape |
| joins, rims, merging, groups, matching, fetching | Connections, rim totals, merges, vessels, the pieces worth trying, and fetch lists |
| lots, minimum, bands, report | The count, and the table by form. The search is in bands, with stretches and sweeps for the bands of single forms |
| spreadsheet | The fragments as CSV |
| stamps, origins, save_trail | The random stamps, which tell one piece from another for its tick, and one save from another |

It uses Stet's look, icons, data table, pagination, zoomable, undo, dialogs, toasts, tabs, menus, tooltips, shortcuts, combobox and file button. Three parts that might have fitted were left out. The racks and the digs aren't a tree_view, since they read better drawn as shelves and strata. The join dialog has two comboboxes and not a MultiSelect, since a join has exactly two ends. A merge's two records aren't a diff_view, since that compares texts, and they read better as the fragment's page shows them.
