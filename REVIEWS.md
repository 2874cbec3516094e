# Reviews

## 2027-01-07, at 901be13
Keys are typed into the built program in an empty folder. Spaces between keys aren't typed.

### What I tried
- `n` through a whole round of 300 random catalogs and gaps, against a search of every combination, with a restart between presses. All agreed.
- 400 runs of 150 random commands, on terminals from 5 by 3 to 200 by 50. None crashed, and each file opened again.
- Files that were cut short, empty, doubled, misspelled, reached through a link, in a missing folder, or replaced or deleted in use. Also two copies at once, a hangup, pasted text and pipes.
- Four 1200" walls of 3" cabinets, 101 walls, and 5,000 changes that were then undone. None was slow.
- Corners, doorways, panels and countertops in rooms made by hand, and each gap that README.md and NOTES.md name.

### Bugs
**1. A plan whose file is replaced while it's open is lost without a word, unless it's changed again.**
- Input: type README.md's first kitchen as far as `F`, and wait a second. In another shell, move another plan over kitchen.json. Wait two seconds, and press `q`.
- Right: NOTES.md says that if another program has changed the file, the screen says so, the plan is printed at exit, and the exit code is 1. Rule 8 says that a saved plan isn't lost by mistake.
- Seen: no notice, nothing printed, and exit code 0. The screen had the only copy of the kitchen. The same happens if the file is deleted. With one more change after the file is replaced, it does as NOTES.md says.

**2. A countertop is ordered that runs into a refrigerator on the next wall.**
- Input: `120` Enter, `a` `r` Tab `84` Enter. Then `w` `120`, with nothing in both rows of the corner, and Enter. Then `a` `g` `26` Tab `0` Enter, `a` `G` `33` Tab `0` Enter, `a` `b` `24` Tab `33` Enter, `F` `o`.
- Right: the refrigerator covers the first 33" of wall 2, so that wall's top is at most 87", or else the order is refused. A top can't be fitted through an appliance.
- Seen: the order has a 94" top "from 26" to 120"", and a 7" strip at 26". That strip and 7" of the top are inside the refrigerator. The only warning is that its door can't open. NOTES.md lets leftover filler be behind the next wall's cabinets, but says nothing of appliances or tops.

**3. Adding an item is refused with "No room" where pushing would make room.**
- Input: `160` Enter, `a` `w` Tab `0` Enter, `a` `u` `24` Tab `36` Enter, `a` `b` `24` Tab `40` Enter, `a` `h` Tab `74` Enter `p`, `a` `o` Tab `40` Enter.
- Right: the stove goes at 40", the base cabinet is pushed to 16" and the upper one to 70". Nothing pinned moves, and nothing crosses the window. SPEC.md has neighbors pushed along, and README.md said that a change which fits is accepted.
- Seen: "No room: the window is in the way." If the base cabinet is first moved to 16" by hand, the same stove is accepted.
- Likewise, on a 120" wall with just a 36" base cabinet at 0", a dishwasher at 18" pushes that to 42". One at 19" gets "No room: the end of the wall is in the way", with 84" open.

### For the owner to decide
These follow README.md or NOTES.md, but could hurt.
- **A countertop can stand in a doorway's space with no warning.** On a 120" wall, put a 24" base cabinet at 66", a 22" base gap at 98" and a 30" upper gap at 90". Add a 36" wall with nothing in the corner and a doorway at 2", and fill. The top runs over 8" of filler, all of it within the doorway's 30". Fillers block nothing, and tops aren't checked.
- **A corner cabinet between two refrigerators** is ordered with no warning, as README.md's limits say. Checks says "everything opens".
- **A wrong depth in the file hides warnings.** A refrigerator beside a dead corner blocks a drawer. With its depth edited to 33, which is in sixteenths, the warning is gone. The order does show it as 2 1/16" deep.
- **`n` can offer nothing with an ordinary catalog.** With widths of 12, 24, 30 and 36, a 42" stretch of 30 + 12 has "no other way", where the ticket's words would give 12 + 12 + 12. This is NOTES.md's open question.
- **`n` can remove a cabinet.** On a 20" wall, add an 18" one, make 24 the only base width, and press `k` `n`. The wall is then bare, with no notice. `u` undoes it.
- **Two dishwashers side by side get two end panels** at the one place between them, though there's no space for either.
- **A filler of yours is ordered with nothing to fix it to.** On a 40" wall with a 32" doorway at 0", add a base filler at 35". The order has one 8" strip, and no cabinet.
- **A decimal comma in the catalog gives two widths.** `12,5, 15` is taken as 5, 12 and 15.
