# Pottery Fragment Register

An excavation storehouse's register of pottery fragments, joins and boxes. It works out the vessels from the joins, and counts how many pots each layer held, at least. It runs in the browser, and saves there. It's written in Stet, whose pages are experimental.

    stet run --watch    # serves it at http://127.0.0.1:8080
    stet prove          # proves the claims
    stet test           # runs the tests, which need Node 22.15 or later, and Chromium
    stet release        # writes site/dist, for a host that answers every address with index.html

## Using it

It opens on a made-up storehouse. Try things there, and then choose **Start my own register**.

- **Fragments.** Record each piece's number, clay, findspot and home box, and for a rim, its diameter and share. Open one to correct it, or to see which pieces are worth trying against it.
- **Record a join** between two pieces, as physical or probable. You see what it would make before you save it.
- **Vessels.** Each is drawn from above. Open one for its fetch list, to tick off or print, and for its joins, each of which says whether removing it would split the vessel.
- **Layers** has each layer's minimum vessel count, and the working behind it.
- **Boxes** shows the racks. Move a box, and the fetch lists follow.
- **Files** has backups and CSV. Keep a backup, since the register is only in this browser.

Undo takes back the last 50 changes, until the page is reloaded or another tab saves.

## Where the brief was open

The owner has confirmed the first four of these choices.

- **Too much rim is refused, and other impossibilities are flagged.** The brief asks both that rims never pass a full circle and that impossible groups are flagged. So a join, a correction or a file that would overfill a rim is refused, with the total. A group is flagged if it mixes clays, if its rims differ by more than 2 cm in diameter, or if it has an unmeasured rim chip beside a complete rim.
- **Two pieces of one rim may measure up to 2 cm apart.** That can't be changed on the page.
- **Probable joins are taken as right,** both in grouping and in counting. A vessel that needs one is marked Probable.
- **A vessel counts in every layer that has a piece of it,** with its whole rim, and once for the whole storehouse. An impossible group's pieces count singly.
- **The count is a floor, and not always the highest one.** It sorts rims by clay and into bands of diameter that no pot could span. A band needs a pot for each circle of rim that it begins, or for each vessel or piece with over half a rim, whichever is more. A clay with no measured rim needs one pot. It doesn't try every way of fitting rims together.

## The rules, and what's proved

The rules are in site/src/rules. These are proved for every input, for calls that return:

| Rule | Where |
|-|-|
| A vessel's rim pieces never total more than a full circle, after any change, or in anything that's read from storage or a file. | register, saving, rims, groups |
| A join is refused only if a fragment is missing, the two are already joined, or it would overfill a rim. | register |
| Each fragment is in just one group, and two share a group exactly when a chain of joins connects them. | groups, joins |
| Removing a join removes no other, and splits nothing if other joins still connect its two fragments. | register, joins |
| Adding, removing or confirming a join changes no fragment, layer, box or clay, and so no findspot or home box. A group holds its fragments as they were recorded. | register, groups |
| No fragment or join names something that isn't in the register. | register |
| A group has a conflict exactly when it's impossible in one of the three ways above. | groups |
| Given the vessels and loose pieces to count, no possible set of pots is smaller than the count. Finding those for a layer is only tested, and so is the count's being as high as the method above makes it. | minimum |
| A fetch list has each piece once, at its home box, and is sorted. That the order is by rack and then shelf, with 2 before 10, is only tested. | fetching |

All the rest is only tested: what the screens show and draw, the forms, unique numbers and names, Certain and Probable, the suggestions, undo, two tabs, backups and CSV. The tests of CSV write every possible diameter and share, and read generated registers back. The printed page and the dark colors have only been looked at. It has only been run in Chromium.

## Limits

- A browser's storage should hold some 25,000 fragments that have no notes, and the page warns if a save fails. With 5,000, it opened in about half a second, and each step that we timed took about a quarter of a second or less.
- If two tabs correct the same record, the later save wins.
- Only the rim shares in a drawing are to scale.
- CSV leaves out the layers' descriptions and the clays' colors, and a column that the page doesn't know is ignored. A backup has the whole register.
- In a downloaded CSV, an apostrophe guards a name that a spreadsheet would change, such as `007` or `3.10`, and text that it would run as a formula, such as `=1+1`. Other programs may show it, and the page takes it off when the file is added.
- Diameter and Share have no apostrophe. Each is a plain number, with a point for any decimal, or is empty if the piece has no measured rim. A file that has `'12.5` there, as older downloads do, is read as 12.5.

## The code

In site/src, rules/ has no state or views. storehouse.stet holds the saved register and its history, and changes.stet and transfers.stet are what a person can do to it. drawing/ lays out the pots, and screens/, forms/ and views/ are the page.

It uses Stet's look, icons, data table, pagination, zoomable, undo, dialogs, toasts, tabs, menus, tooltips, shortcuts, combobox and file button. Two parts that might have fitted were left out. The racks and the digs aren't a tree_view, since they read better drawn as shelves and strata. The join form has two comboboxes and not a MultiSelect, since a join has exactly two ends.
