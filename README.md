# Pottery Fragment Register

An excavation storehouse's register of pottery fragments, joins and boxes. It works out the vessels from the joins, and counts how many pots each layer held, at least. It runs in the browser, and saves there. It's written in Stet, whose pages are experimental.

    stet run --watch    # serves it at http://127.0.0.1:8080
    stet prove          # proves the claims
    stet test           # runs the tests, which need Node 22.15 or later, and Chromium
    stet test --scripts # also tries two real tabs, and times large sheets
    stet release        # writes site/dist, for a host that answers every address with index.html

## Using it

It opens on a made-up storehouse. Try things there, and then choose **Start my own register**.

- **Fragments.** Record each piece's number, clay, findspot and home box, its form if you can tell, and for a rim, its diameter and share. Open one to correct it, to merge a duplicate into it, or to see which pieces are worth trying against it. The lists of clays and forms are kept here too.
- **Record a join** between two pieces, as physical or probable. You see what it would make before you save it.
- **Vessels.** Each is drawn from above. Open one for its fetch list, to tick off or print, and for its joins, each of which says whether removing it would split the vessel.
- **Layers** has each layer's minimum vessel count, its figures by form, and the working behind it. **Download the counts** is here.
- **Boxes** shows the racks. Move a box, and the fetch lists follow.
- **Files** has backups and CSV. Keep a backup, since the register is only in this browser.

Undo takes back the last 50 changes to the register, which doesn't include ticks, until the page is reloaded or another tab saves.

**Adding a sheet keeps what another tab saves meanwhile,** however long the sheet takes. It starts again on the newer register. If that happens three times running, nothing is added, and the page says so.

**A fragment is saved only with the layer, box, clay and form that were chosen for it.** If one is removed or renamed while the fragment's form is open, nothing is saved until that choice is made again, and the rest of the form stays as it was typed. Moving a box, or changing a clay's color or a layer's description, doesn't affect a choice.

**A saved register that can't be read** is offered for download on every screen, exactly as it was saved, until you discard it and confirm that. If there are several, each is offered and discarded separately, and two that are the same text count as one. The warning calls the register the example only while it's the example, unchanged, and the warning isn't printed.

**A tick belongs to the piece that was ticked.** It follows a corrected number, lasts through a reload, and isn't in a backup. A piece that's recorded or imported starts unticked, whatever its number. Starting an empty register, loading the example or opening a backup leaves no piece ticked, unless that changes nothing. Opening a backup of the example over the example does change something, since it becomes your own register. Undo and redo bring pieces back with their ticks.

**A sheet's row goes into an existing layer** only if its dig and its layer name both match, whatever their spaces and, with the exceptions under Limits, their capitals. If only the whole titles match, as with layer "2" of "Hill, layer 1" and layer "1, layer 2" of "Hill", the sheet is refused at that line. A box's rack and shelf each have to match too.

## Spaces in names

- **Inside a name, any run of spaces, no-break spaces, tabs or line breaks counts as one space.** That goes for fragment numbers, digs, layers, boxes, racks, shelves, clays and forms, whether typed or in a sheet. A name is still saved as it was first written, and so is a note.
- **Twins from before that rule stay as two records.** Twins are names that differ only in such spaces. A register or a backup that has them opens whole. Each twin can be corrected under the name that it has, but no new ones can be made. Racks, shelves and digs aren't records, so their twins are now one.
- **A name that's typed or in a sheet means the twin that's spaced just as it is,** or else the older one. So one twin fragment can be merged into the other.

## Forms

- **A fragment has one form, or none,** which means that it could be any. The list of forms follows the rules of the clays, without colors. A new fragment starts with none, also after "Save and add another". No join ever changes a recorded form.
- **A vessel has the form that's recorded on any of its pieces.** A group with two forms is Impossible, and its pieces count singly, each with its own form. Such a join or correction is allowed. A piece isn't worth trying if the two groups would have two forms between them.
- **A band of the count is for all forms, or for one.** A band for one form holds only the vessels and single pieces of that form. Two bands of one clay may share sizes only if they're for two different forms. A form with no measured rim in a clay can have a band of every size, which needs one pot. No count is ever higher than the fewest pots that there could have been, where a pot has one form.
- **Each layer, and the whole storehouse, has a table by form,** with a last row for no form. A vessel's pieces go under the vessel's form. A row has the fragments found there, the rim of just those, and the count of that form's vessels and single pieces alone, with each vessel's whole rim. **Download the counts** gives all the rows as one CSV.
- **The fragments CSV has each piece's recorded form,** after its clay. In an added sheet that column is optional, an empty cell is no form, and a new name joins the list.
- **A register with no forms** has the vessels, flags, suggestions and counts that it had before there were forms. Registers, backups and sheets from then open with no forms, and lose nothing.

The ticket for forms left these open, and the owner has settled all four:

- The working has lines for single forms only where they need more pots than a line for all forms would. So a layer with one bowl has the line "All forms". The page doesn't always keep to this (see Limits).
- An impossible group's card and page show every form that's recorded on its pieces, and the search finds it by any of them. If it has three or more, the flag names them all.
- A group that's impossible for any reason lends no piece its form. A piece of it that has none goes in the row for no form.
- The fragments table can also be filtered for the pieces with no form.

## Merging a duplicate

**Merge a duplicate**, on a fragment's page, is for a piece that was recorded twice. It shows both records and the group that they would make, and warns if that would be flagged. The suggested numbers take up room above those, and never cover them. The same goes for a join's.

- **The record whose page it is stays exactly as it is,** ticked or not. It takes nothing from the duplicate but its joins.
- **The duplicate goes,** and its number is free again. Its layer, box, clay and form stay in their lists.
- **Its joins pass to the record that stays,** each as physical or probable as it was. If both were joined to one piece, one join is left, which is physical if either was. A join between the two goes. So whatever was connected to either is connected to the one that stays.
- **No other record changes, and no join between two other pieces.** One Undo takes back the whole merge.
- **A number that isn't in the register is refused, and so is the fragment's own.** But Enter first replaces what's typed with the highlighted suggestion (see Limits). A merge that's refused or cancelled changes nothing.

The ticket for merging left these open, and the owner has settled both:

- A merge that would give the vessel more than a full circle of rim is refused, with the total, as a join is. The duplicate's own share isn't in that total.
- A merge is refused if either record has changed or gone since the dialog showed it, as it may in another tab.

## Where the brief was open

The owner has settled all of these.

- **Too much rim is refused, and other impossibilities are flagged.** The brief asks both that rims never pass a full circle and that impossible groups are flagged. So a join, a correction, a merge or a file that would overfill a rim is refused, with the total. A group is flagged if it mixes clays or forms, if its rims differ by more than 2 cm in diameter, or if it has an unmeasured rim chip beside a complete rim.
- **Two pieces of one rim may measure up to 2 cm apart.** That can't be changed on the page.
- **Probable joins are taken as right,** both in grouping and in counting. A vessel that needs one is marked Probable.
- **A vessel counts in every layer that has a piece of it,** with its whole rim, and once for the whole storehouse. An impossible group's pieces count singly.
- **The count is a floor, and not always the highest one.** It sorts rims by clay and into bands of diameter that no pot could span, each for all forms or for one. A band needs a pot for each circle of rim that it begins, or for each vessel or piece with over half a rim, whichever is more. A clay with no measured rim needs one pot. It takes the bands that need the most pots. It doesn't try every way of fitting rims together, and it gives a rim chip no share. So it's never too high, but it can be too low. A complete rim and a loose chip of the same clay count as 1, though they must be two, and five rims of 40% count as 2, though they need 3. In return it has a short working.
- **Shelves 2 and 02 are two places,** as are racks A and Å. A fetch list finishes one before it starts the other.
- **Racks and layers aren't read as Roman numerals,** since a rack C or V may be a letter. So IX comes before V.
- **An unreadable register doesn't block changes.** Its text takes up room until it's discarded. If the browser has no room for both it and a change, the text is kept, and the page warns of a failed save.
- **Very large vessels are slow to draw.** The time grows with the square of the pieces, and faster if they have many joins each (see Limits). A page with a vessel of 300 opens in about a second, and with one of 1,000 in about five.
- **If a tab's save fails and another tab then saves, the first tab saves nothing more.** It keeps its warning, and its changes can be downloaded as a backup, until it's reloaded or they're all undone. Then they're gone, with nothing to redo.

## The rules, and what's proved

The rules are in site/src/rules. Those in the tables are proved for every input, though it isn't proved that the work finishes, or how soon. They're about the register that one tab is working on, and not about saving it. In all of them, a *possible pot* has one clay, no two forms, at most a full circle of rim, diameters within 2 cm of each other, and no rim chip beside a complete rim.

| The register | Where |
|-|-|
| A vessel's rim pieces never total more than a full circle, after any change, or in anything that's read from storage or a file. | register, saving, rims, groups |
| No fragment or join names something that isn't in the register. No two fragments share a number, apart from twins, and no two are joined twice. | register |
| A join is refused only if a fragment is missing, the two are already joined, or it would overfill a rim. | register |
| Removing a join removes no other, and splits nothing if other joins still connect its two fragments. | register, joins |
| Marking a join as physical or probable marks that join so, and no other. | register |
| Adding, removing or confirming a join changes no fragment, layer, box, clay or form, and so no findspot, home box or recorded form. | register |
| Saving or removing a fragment, layer, box, clay or form changes that record alone, except that a fragment's joins go with it. If it's refused, nothing changes. | register |
| A fragment, layer, box, clay or form is accepted if its name is free or already its own, and all that it names is there, unless the register is full. A correction also needs the record to be as the person saw it, and mustn't overfill a rim. | register |
| Saving a fragment, layer, box, clay or form never gives it another's name, or makes it a twin. | register |
| A correction or a removal never overwrites or removes a record that has changed since the person saw it. A removal is refused just if the record has changed or gone. | register |
| A merge removes the duplicate, and changes no other fragment, the one that stays included, and no layer, box, clay or form. If it's refused, nothing changes. | register |
| After a merge, the record that stays is joined to just the pieces that either record was joined to. Each of those joins is physical if either record's was, and otherwise probable. No join between two other pieces comes, goes or changes. | register, merging |
| After a merge, the pieces that are connected to the record that stays are just those that were connected to either record. Every other group has the pieces that it had. | register, merging |
| A merge of two different records is refused only if one isn't as the person saw it, or if their two groups have over a circle of rim without the duplicate's share. | register, merging |
| Once a sheet or a backup has been read, its fragments and joins all go in unchanged, or none do. They're refused at that step only if they would break one of the first two rules, or if two fragments have the same internal id. | saving |
| Any register passes the checks that it meets when it's read from storage, and loses nothing in them. | saving |
| The fragment that's read from a sheet's row has the dig and the layer that the row gives, a box on the rack and shelf that it gives, and the form that it names. It has no form only if the row names none. Reading a row changes no layer, box or form that was there. | spreadsheet |
| A layer, box, clay or form that a sheet names is added only if its list doesn't have that name. | intake |
| A fragment that's saved from its form has the dig, layer, box, clay and form that were chosen there, by the names that they had then. It has no form only if none was chosen. | entry |
| After "Save and add another", the next fragment starts with no form. | entry |
| Each piece has a hidden label, for its tick. A piece that's added, or comes in with another register, gets its label from that change, whatever its number. Correcting a piece doesn't change its label. | origins |

| Vessels | Where |
|-|-|
| Each fragment is in just one group, and two share a group exactly when a chain of joins connects them. A group has its fragments and all their joins, as they were recorded, and no others. | groups, joins |
| A group has a conflict, and is Impossible, exactly when it isn't a possible pot. | groups |
| A vessel's form is the one that's recorded on any of its pieces, and is none only if they all have none. | groups |
| A vessel is Certain if physical joins alone connect all its pieces, and otherwise Probable. | groups |
| Without one of its joins, a group is one part if other joins connect that join's two fragments, and otherwise just two. The parts are those that the register's remaining joins would make. | groups |
| The pieces worth trying are just those of the other groups that could be one pot with this one. | matching |
| A fetch list has each piece once, at its home box. It goes by rack, then shelf, then box, then number, and never returns to a rack, a shelf or a box that it has left. | fetching |

| The count, for a layer or the whole storehouse | Where |
|-|-|
| It counts each vessel that has a piece there, with its whole rim and its form, and each other piece that was found there, singly, with its own form. | lots |
| It's never too high, if the records and the vessels are right, Probable ones included. The fragments found there can't have come from fewer possible pots, with each vessel kept whole. | minimum |
| It's as high as the method above makes it. Each line of the working has just the pots that its band needs, and no other choice of bands needs more. | minimum, bands |
| Fragments found there that all differ from one another, in clay, in form or by over 2 cm, count a pot each. So a layer with any fragment has at least one. | minimum |
| If no fragment has a form, every pot comes from a band for all forms. | minimum |
| The table by form has one row for each form that a fragment found there goes under, and one for no form if any has none. A row has just those fragments, and their rim. | report |
| A row's pots are the count of that form's vessels and single pieces alone, and the row for no form has none. | report, minimum |
| A form's count is never too high, on the same terms. At least that many of the pots had a piece of that form. | minimum |

It's also proved, in app.stet, that the function that discards an unreadable register is called only after a yes to a question.

### Where the proofs stop

These feed the proved code or use its answers, and are only tested:

- **Saving, and two tabs:** that a change reaches the browser's storage, and that one tab keeps another's changes. That includes the warning when two saves collide. Scripts try those in two real tabs.
- **That a correction is refused if its record has changed or gone,** as it may in another tab. The claims alone would let it bring back a removed record.
- **The screens:** that they show and draw what the rules give them, and that a control makes the change that it names and saves it, and that a form passes on the record that it opened with, and the choices that were made in it. That includes the wording of a conflict, of the working, and of what removing a join would do, and which working is shown when several give the same count.
- **Which of two names comes first,** as with shelf 2 before shelf 10, or rack a before rack B, and which names count as the same. The claims share those two functions with the code. That includes the order of the table's rows. The tests walk racks and shelves numbered 0 to 1099, and racks A to Z.
- **Text:** writing and reading JSON and CSV, and reading a form. The tests of CSV write every possible diameter and share, and read generated registers back. The download of the counts, and its order of layers, are only tested.
- **The rest of a sheet:** that a row's number, box label, clay, part, rim measures, square, note and joins are read as written, that each row's fragment goes into the register, and that a good row is accepted.
- **That nothing has changed for older data:** that what was saved before there were forms opens whole, and that a form's count is what the same pieces would count with no form.
- **Choices and twins:** that a choice is accepted while it keeps its name, which twin a name finds, and that a sheet makes no twin numbers.
- **A merge on the page:** that the record whose page it is stays and the one with the typed number goes, what the preview shows and that nothing covers it, and that one Undo takes it all back.
- **The ticks:** that a list shows just the pieces that were ticked, that a new piece's label was never another's, and that adding pieces leaves the others' labels alone. New labels have a random number in them, which is one of a trillion.
- **The measures themselves.** The code and most claims share the full circle, the 2 cm tolerance, and the function that reads a piece's share.

All the rest is only tested too: which pieces a conflict names, the joins that it suspects, the order of the suggestions, keeping and offering unreadable registers, and undo. The printed page and the dark colors have only been looked at. It has only been run in Chromium.

At run time, each change or file that could overfill a rim is checked, and refused if it would. That check is proved right. A backup is also checked for a repeated layer, box, clay or form name as it's opened, and that check is only tested.

## Limits

- A browser's storage should hold some 25,000 fragments that have no notes, or about a tenth fewer if each was recorded by hand, and the page warns if a save fails. With 5,000, it opened in about half a second, and each step that we timed took about a quarter of a second or less.
- A dozen forms made little difference to those times, and a download of the counts took up to half a second. The count is slower where bands for all forms and for single forms stay level over many sizes. The slowest that we could make with rims of 8 to 50 cm had 5,000 large rims of one clay, measured to the millimeter, and took about a second.
- Among 5,000 fragments, a merge took about a tenth of a second to save. Among 25,000, or for a duplicate with 300 joins, it took about two thirds of a second.
- A sheet of 24,000 rows took about a second to add, in ten layers and boxes or in 3,000 of each. With 3,000, the Layers screen then took about two seconds to open.
- A group whose pieces all name one another is very slow. With 200 such pieces, each step took 40 to 80 seconds, where a chain of them takes under one. Thirty vessels of 300 pieces took over four seconds on the first screen.
- Greek and Turkish capitals can make a second name, which can raise the count. `Καστρί` and `ΚΑΣΤΡΙ` are two, since one has no accent, and so are `Kırmızı` and `KIRMIZI`.
- Any text in a sheet's Form column is a form, even `?`, `-`, `unknown` or `No form`, and can raise the count. For "can't tell", leave the cell empty.
- If a clay's working needs lines for single forms at one size, it may name a form at another too, where "All forms" would need as many pots. The count is the same.
- In a join or a merge, Enter picks the highlighted suggestion. So `7` becomes Z7 if there's no 7, and a second Enter saves.
- In a small window, a dialog's warning may be below the edge, where it has to be scrolled to. Enter still saves.
- A piece that leaves a vessel keeps its tick, out of reach of Clear ticks, and shows it on its next fetch list. Undo doesn't bring back cleared ticks, but takes back the last change to the register.
- Rack AA comes between A and B.
- A sheet that's added to the example is mixed with it, and is still called made up. Choose **Start my own register** first.
- In a hand-made sheet, a lone `"` for ditto opens a quotation, which can swallow the next row with no warning. A name that begins with an apostrophe, such as `'87.12`, can lose it.
- No two layers can have the same title, even if their digs differ.
- A browser has no lock on its storage. So if two tabs save in the same instant, which is a few hundredths of a second among 20,000 fragments, one save replaces the other. The tab that lost its change then warns that it wasn't saved, unless it was closed or reloaded in that instant too.
- If two tabs correct the same record, the later save is refused, and its form has to be opened again.
- Only the rim shares in a drawing are to scale.
- A CSV of a register that has twins can't bring them back as two. Twin numbers, or twin boxes in two places, are refused at their line, and other twins become one. A backup keeps them.
- In a sheet's Joins and “Probably with”, a line break still separates two numbers, as a semicolon does.
- CSV leaves out the layers' descriptions, the clays' colors, and any layer, box, clay or form that has no fragment. A backup has the whole register.
- When a CSV is added, a column that the page doesn't know is left out, and the page names it.
- In a downloaded CSV, an apostrophe guards a name that a spreadsheet would read as a number, such as `007` or `3.10`, and text that it would run as a formula, such as `=1+1`. Other programs may show it, and the page takes it off when the file is added. Names such as `MAR12` or `May 1987` get none, so a spreadsheet may turn them into dates.
- Diameter and Share have no apostrophe. Each is a plain number, with a point for any decimal, or is empty if the piece has no measured rim. A file that has `'12.5` there, as older downloads do, is read as 12.5.

## The code

In site/src, rules/ has no state or views, and rules/proofs/ has the lemmas behind its claims. naming.stet says which names are the same. The count's search is in bands.stet, with stretches.stet and sweeps.stet for the bands of single forms. storehouse.stet holds the saved register and its history, unreadable.stet the saved texts that can't be read, ticks.stet the ticks on fetch lists, and changes.stet and transfers.stet are what a person can do to it. drawing/ lays out the pots, and screens/, forms/ and views/ are the page. There, forms/ has the dialogs, one of which edits a pot's form. The scripts in test/ drive the built page in Chromium.

It uses Stet's look, icons, data table, pagination, zoomable, undo, dialogs, toasts, tabs, menus, tooltips, shortcuts, combobox and file button. Three parts that might have fitted were left out. The racks and the digs aren't a tree_view, since they read better drawn as shelves and strata. The join form has two comboboxes and not a MultiSelect, since a join has exactly two ends. A merge's two records aren't a diff_view, since that compares texts, and they read better as the fragment's page shows them.
