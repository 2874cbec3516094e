# Reviews

## 2027-01-07, at 901be13
Keys are typed into the built program in an empty folder. Spaces between keys aren't typed.

### What I tried
- `n` through a whole round of 300 random catalogs and gaps, against a search of every combination, with a restart between presses. All agreed.
- 400 runs of 150 random commands, on terminals from 5 by 3 to 200 by 50. None crashed, and each file opened again.
- Files that were cut short, empty, doubled, misspelled, reached through a link, in a missing folder, or replaced or deleted in use. Also two copies at once, a hangup, pasted text and pipes.
- Four 1200" walls of 3" cabinets, 101 walls, and 5,000 changes that were then undone. None was slow.
- Corners, doorways, panels and countertops in rooms made by hand, and each gap that README.md and NOTES.md name.

### Bugs
**1. A plan whose file is replaced while it's open is lost without a word, unless it's changed again.**
- Input: type README.md's first kitchen as far as `F`, and wait a second. In another shell, move another plan over kitchen.json. Wait two seconds, and press `q`.
- Right: NOTES.md says that if another program has changed the file, the screen says so, the plan is printed at exit, and the exit code is 1. Rule 8 says that a saved plan isn't lost by mistake.
- Seen: no notice, nothing printed, and exit code 0. The screen had the only copy of the kitchen. The same happens if the file is deleted. With one more change after the file is replaced, it does as NOTES.md says.

**2. A countertop is ordered that runs into a refrigerator on the next wall.**
- Input: `120` Enter, `a` `r` Tab `84` Enter. Then `w` `120`, with nothing in both rows of the corner, and Enter. Then `a` `g` `26` Tab `0` Enter, `a` `G` `33` Tab `0` Enter, `a` `b` `24` Tab `33` Enter, `F` `o`.
- Right: the refrigerator covers the first 33" of wall 2, so that wall's top is at most 87", or else the order is refused. A top can't be fitted through an appliance.
- Seen: the order has a 94" top "from 26" to 120"", and a 7" strip at 26". That strip and 7" of the top are inside the refrigerator. The only warning is that its door can't open. NOTES.md lets leftover filler be behind the next wall's cabinets, but says nothing of appliances or tops.

**3. Adding an item is refused with "No room" where pushing would make room.**
- Input: `160` Enter, `a` `w` Tab `0` Enter, `a` `u` `24` Tab `36` Enter, `a` `b` `24` Tab `40` Enter, `a` `h` Tab `74` Enter `p`, `a` `o` Tab `40` Enter.
- Right: the stove goes at 40", the base cabinet is pushed to 16" and the upper one to 70". Nothing pinned moves, and nothing crosses the window. SPEC.md has neighbors pushed along, and README.md said that a change which fits is accepted.
- Seen: "No room: the window is in the way." If the base cabinet is first moved to 16" by hand, the same stove is accepted.
- Likewise, on a 120" wall with just a 36" base cabinet at 0", a dishwasher at 18" pushes that to 42". One at 19" gets "No room: the end of the wall is in the way", with 84" open.

### For the owner to decide
These follow README.md or NOTES.md, but could hurt.
- **A countertop can stand in a doorway's space with no warning.** On a 120" wall, put a 24" base cabinet at 66", a 22" base gap at 98" and a 30" upper gap at 90". Add a 36" wall with nothing in the corner and a doorway at 2", and fill. The top runs over 8" of filler, all of it within the doorway's 30". Fillers block nothing, and tops aren't checked.
- **A corner cabinet between two refrigerators** is ordered with no warning, as README.md's limits say. Checks says "everything opens".
- **A wrong depth in the file hides warnings.** A refrigerator beside a dead corner blocks a drawer. With its depth edited to 33, which is in sixteenths, the warning is gone. The order does show it as 2 1/16" deep.
- **`n` can offer nothing with an ordinary catalog.** With widths of 12, 24, 30 and 36, a 42" stretch of 30 + 12 has "no other way", where the ticket's words would give 12 + 12 + 12. This is NOTES.md's open question.
- **`n` can remove a cabinet.** On a 20" wall, add an 18" one, make 24 the only base width, and press `k` `n`. The wall is then bare, with no notice. `u` undoes it.
- **Two dishwashers side by side get two end panels** at the one place between them, though there's no space for either.
- **A filler of yours is ordered with nothing to fix it to.** On a 40" wall with a 32" doorway at 0", add a base filler at 35". The order has one 8" strip, and no cabinet.
- **A decimal comma in the catalog gives two widths.** `12,5, 15` is taken as 5, 12 and 15.

## 2027-01-07, second review, at 0facaa2
The program is the one that was reviewed above, so those bugs are still open. Keys are given as above. *Unfitted* stands for Tab Tab Right Right Tab Right Right Enter, which puts nothing in both rows of a new wall's corner. *Gaps* stands for `g` Up `g`.

### What I tried
- Walls that face an item across the room, at each edge of its reach. Rooms with a boxed-in corner, tops at dead and unfitted corners, typed depths, and pipes behind tall items.
- 300 runs of 80 random commands. Undoing all gave the first file, and redoing all gave the last. The order that `p` printed had the same lines as `--order`, though once two warnings changed places.
- Saving with a key held down, at SIGQUIT and SIGTSTP, through a dangling link, in a renamed folder, past a limit on file size, and under long or odd names. Files with a BOM, CRLF, or unknown or doubled fields. No plan was lost.
- Scrolling, reopening and resizing the order, a catalog longer than its field, and keys typed after `q`. Nothing was wrong.

### Bugs
**1. A drawer or door that faces a wall gets a smaller warning the closer the wall is, and none if it touches.**
- Input: `24` Enter, `a` `d` Enter, `a` `G` Enter. Then `w` `26` *unfitted*, *gaps*, `w` `24` *unfitted*, *gaps*, `o`.
- Right: wall 3 is against the drawer's handle, so none of its 21" can come out, and the order should warn of that. NOTES.md has drawers pull out 21", and rule 5 says that I'm told. With wall 2 at 30", it's 17" short.
- Seen: Checks says "Every wall adds up, and everything opens", and the order has no warning. With wall 2 at 27" it "hits wall 3 by 1"", just as it rightly does at 46". At 30" it says 4", and giving it those 4" makes that 8".
- Likewise with `36` Enter, `a` `r` Enter, and then walls of 33" and 36" added as before: the refrigerator gets no warning. With wall 2 at 40" it "hits wall 3 by 7"", where its door is 29" short.

**2. Two countertops overlap around a boxed-in corner, with no warning.**
- Input: `101` Enter, `w` `24` *unfitted*, *gaps*, `w` `24` Tab Right Enter, *gaps*, `w` `101` *unfitted*, `F` `o`. That's an L with a 24" square chimney in its corner.
- Right: each top is 25 1/2" deep, so both stand 1 1/2" past the chimney and reach into the same corner. One should be cut back, as NOTES.md has it at an inside corner, or else I should be told. Two tops can't both be fitted there.
- Seen: "everything opens", and two whole tops, each "from 0" to 101"", which share a square of 1 1/2".
- With an 18" chimney, wall 1 at 102", and wall 4's first base cabinet put at 8", they share a square of 7 1/2". The only warning then is about a drawer. Unlike bug 2 of the first review, this needs no appliance, and no gap that's too short.

**3. A dishwasher in a corner is left with no countertop.** This is minor, since its door is rightly said to be blocked.
- Input: `120` Enter, `a` `g` Tab `96` Enter, `a` `G` Tab `96` Enter. Then `w` `120` *unfitted*, `a` `h` Tab `0` Tab `24` Enter, `a` `b` Tab `26` Enter, `F` `o`. The dishwasher is 24" deep.
- Right: a top covers it, at 0" to 24" on wall 2. The front view draws one there, and by NOTES.md a top is only cut short to butt against one that runs through.
- Seen: wall 1's top ends at 96" of 120", and wall 2's begins at 25 1/2". The corner has no top, and no warning says so.

### For the owner to decide
- **An unfitted corner leaves a 1/2" slit between two tops.** On a 120" wall, put a 30" base filler and a 30" upper gap at 90". Add an unfitted wall with a 26" base gap at 0" and a base cabinet at 26", and fill. Its top begins at 26", and wall 1's is 25 1/2" deep. There's no warning.
- **A stove right after a dead corner gets a top that's 1 1/2" long,** "from 25 1/2" to 27"", as a piece of its own.
- **A pipe behind a stove or a refrigerator is never mentioned,** even one that's 6" wide. NOTES.md warns of "an appliance that has no room", and only a dishwasher is taken for one.
- **Filler beside a pantry is ordered as a base strip and an upper strip,** with nothing for the height between them, and no panel for the side that shows there. See a 24" pantry that ends 6" from an unfitted corner.
