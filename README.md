# Kitchen Cabinet Run Planner

A full-screen terminal program. You draw a kitchen's walls, windows and pipes, pin its appliances, and slide cabinets along the walls. It fills each gap from your catalog with the least filler, checks that drawers and doors clear the corners, and prints an order with end panels, filler strips and countertop lengths.

```text
╭ Wall 1 of 2 from the front, 145" ────────────────────────────────────────────╮
│▒┌~────────┐┌~───────┐╔═════════════════╗┌~──────────┐┌~────────┐┌───────────┐│
│▒│   21    ││   18   │║     window      ║│    24     ││   21    ││    24     ││
│▒└─────────┘└────────┘║       36        ║└───────────┘└─────────┘└───────────┘│
│                      ╚═════════════════╝                                     │
│▄▄▄▄▄▄▄▄▄▄▄▄▄▄▄▄▄▄▄▄▄▄▄▄▄▄▄▄▙▁▁▁▁▟▄▄▄▄▄▄▄▄▄▄▄▄▄▄▄▄▄▄▄▄▄▄▄▄▄▄▄▄▄▄▄▄▄▄▄▄▄▄▄▄▄▄▄▄│
│┌~────────┐┌~───────┐▒┌*────────────────┐┌───────────┐┏~━━━━━!┓▒▒┌╌╌╌╌╌╌╌╌╌╌╌┐│
││   ──    ││   ──   │▒│      sink       ││dishwasher │┃  ──   ┃▒▒╎   dead    ╎│
││   21    ││   18   │▒│       36        ││    24     │┃  18   ┃▒▒╎    24     ╎│
│└─────────┘└────────┘▒└─────────────────┘└───────────┘┗━━━━━━━┛▒▒└╌╌╌╌╌╌╌╌╌╌╌┘│
│                              ╨╨                                              │
╰──────────────────────────────────────────────────────────────────────────────╯
```
`*` is pinned, `~` is suggested, `!` has a problem, and `▒` is filler. The room is also drawn from above.

## Running it
Build it with `stet build`. It's meant for a terminal of at least 80 by 24.

    tmp/main                    # plans kitchen.json, and saves it as you go
    tmp/main cottage.json       # plans another file
    tmp/main --order            # prints the order of kitchen.json, or exits with 1 and says why not

Lengths are inches, such as `30`, `29 7/8` or `29.5`. For a first kitchen, type these:

| Keys | What they do |
|-|-|
| `144` Enter | The first wall is 144" long. |
| `a` `w` Tab `42` Enter | Adds a window, 42" from the left. |
| `a` `s` Tab `42` Enter `p` | Adds a sink under it, and pins it. |
| `w` `126` Enter | Adds the next wall to the right, with corner cabinets. |
| `a` `o` Tab `48` Enter `p` | Adds a stove, and pins it. |
| `a` `r` Enter `]` `p` | Adds a refrigerator, slides it to the end, and pins it. |
| `F` `o` `p` | Fills every gap, shows the order, and prints it. |

The arrows select, `,` and `.` slide, `k` keeps a suggested cabinet, `n` shows the next way to fill its stretch, `c` edits the catalog, `u` undoes, and `?` lists all the keys. Where you want no cabinets, as at the end of a galley, declare a gap with `g`. A space that's too narrow for a cabinet becomes filler, or bare wall if there's nothing beside it to fix a strip to.

## Changing your mind
A cabinet that filling puts in is *suggested*, and everything else is yours. Suggested cabinets give way: you move, add and resize things, and change walls, as though they weren't there. One becomes yours when you slide, pin, edit, resize or carry it, or give it drawers. `k` switches an unpinned base cabinet or upper cabinet between suggested and yours. In a plan that an earlier version saved, all are yours.

A *stretch* is all of a row from one thing of yours, or the wall's end, to the next. After a change, a stretch with the same two ends stays as it was, so removing a suggested cabinet just leaves its place empty. Any other is filled afresh, if that row of that wall had a suggested cabinet. **A row that loses its last suggested cabinet has to be filled again,** with `f` or `F`. When you change a row's catalog widths, each of its stretches that has a suggested cabinet is filled afresh. One `u` undoes a change and its refills.

For narrower cabinets, press `n` on a suggested one. Its whole stretch is filled again with one more cabinet, in the most even widths, so 21 + 21 becomes 15 + 15 + 12, and then 12 + 12 + 9 + 9. A number of cabinets that would leave more filler than `f` does is skipped. After the largest number, or if the stretch has open space, `n` gives the first suggestion, which is what `f` gives for the empty stretch. Each press is one step of undo. The new cabinets are still suggested, and a refill doesn't remember how many you chose.

An end of a space is *exposed* if it's at a window, a doorway, a declared gap, a stove's hood, or a wall's end with no inside corner. If just one end is exposed, the filler goes at the other. Otherwise it goes toward the nearer end of the wall.

## Doorways and windows
A doorway keeps the space in front of it clear for 30" out from its wall, in both rows. A window does so for 12", in the upper row only. A cabinet or appliance on any other wall blocks it if, closed and with its handles, it stands in that space. Touching the space's edge is fine. In the upper row a stove counts only as its hood. Fillers and gaps block nothing.

Each item gets one warning for each doorway or window that it blocks, which says how much of the opening's width it covers:

    Wall 1: the 30" base cabinet at 90" blocks the doorway on wall 2 by 24".

The item is marked, and the warning is in Checks and at the top of the order, which is still given. Sliding and filling don't keep the space clear for you, so declare a gap there before you fill.

## Drawers, doors and countertops
A drawer or door that can't open fully gets a warning, even if something only touches its closed front. The amount is how much of its travel it lacks, or how far it would have to slide along its wall to get past, if that's less.

A countertop that runs into another wall's stove, refrigerator or pantry is cut back, if it only has to lose what's over leftover filler at its end. Otherwise it gets a warning, and so does the later of two tops that overlap away from an inside corner:

    Wall 2: the countertop at 0" runs into the refrigerator on wall 1, for 33" of its length and 1 1/2" of its depth.

These warnings are in Checks and at the top of the order, which is still given.

## Limits
- A corner cabinet's doors aren't checked. One with a refrigerator on each side can't open, and is ordered with no warning.
- A depth that's been edited in the file is believed, so a wrong one gives wrong warnings. The order doesn't show a cabinet's depth, and the countertop stays 25 1/2" deep.
- `n` slows down with a huge catalog. On a 1200" stretch it takes under 10 ms with the standard one, but up to 2 s with a width at every 1/16" from 3" to 36".

## What's proved
Each of these holds whenever the program doesn't crash. That it never does isn't proved.

**The walls add up.**
- Nothing on a wall overlaps another thing in its row, or passes the wall's end.
- An order is given only if the cabinets, appliances, fillers, declared gaps and bare wall of both rows add up exactly to each wall's length. An empty space counts as filler or bare wall only if it's narrower than every cabinet of its row in the catalog.
- Such a space is filler if a cabinet, an appliance or a filler is beside it, and is bare wall otherwise.

**Filling.**
- A suggestion fits its gap and uses only the widths that it's given, and no other combination of them leaves less filler.
- Filling a space puts in just the suggested cabinets, from its own row's widths, side by side within it. Nothing else on the wall moves.
- Filling them all adds only catalog cabinets, moves nothing, and leaves no place where another would fit. That it takes the suggestion for each space is only tested.
- Refilling never moves, resizes, removes or adds anything of yours.
- A stretch that's refilled has just the suggestion for its whole width, from its own row's widths. Which stretches are refilled, and that the others stay as they were, is only tested.

**The next way to fill a stretch.**
- `n` changes nothing of yours, and nothing outside the selected cabinet's stretch. If it's refused, the plan is as it was.
- It fills the stretch with cabinets of its row's widths, side by side, and no other combination leaves less filler.
- It gives either the first suggestion, or the next larger number of cabinets that leaves as little filler, in the most even widths.
- Which of those two it gives, when it's refused, and that pressing it again and again comes round to the first suggestion, are only tested.

**Pushing.** These hold when you slide, add, edit, resize or carry an item, and when you add, change or remove a wall, even if that closes the room. They don't cover where the item that you add, edit, resize or carry ends up, or what's on a wall that you remove. Nor do they cover suggested cabinets or a corner's fittings. It isn't proved that a change which fits is accepted.
- No pinned item, window, doorway or pipe moves.
- Nothing is lost, doubled or resized.
- An item that you widen where it stands has the same neighbors on each side of it as before.
- Each window has the same upper cabinets on each side of it as before. That goes for a window that you widen or shift too, unless you move it clear of its old place.
- The proofs of those last two wouldn't notice if two identical items swapped places.

**Warnings.**
- A base cabinet or drawer base whose drawer can't come out 21" past something on the other wall of an inside corner is always found. That goes by the depths in the plan, and leaves out filler that's only left over. Whether the last wall meets the first is only tested. So is finding doors that can't open, drawers that are blocked by leftover filler or from across the room, and blocked doorways and windows.
- A countertop that, as it's ordered, runs into another top, a stove, a refrigerator or a pantry is always found, whichever walls they're on. Where the walls stand, other than at an inside corner, is only tested. So are the amounts in all warnings.
- Each such top, and each blocked drawer, door, doorway or window that's found, has its warning among the plan's problems, and in the text of any order that's given. The warnings' wording, and their place at the top, are only tested.
- An order is refused if items are found to overlap each other or a wall, and is never refused for a warning.
- The problems that Checks is given are always those of the current plan. Drawing them is only tested.

**The order.**
- Each kind and width of cabinet that's drawn has one line, which asks for as many as are drawn, and there's no line for one that isn't. Counting corner cabinets, and printing the lines, is only tested.
- Each strip of leftover filler touches a cabinet, an appliance, or a filler that you or a dead corner put there. Those fillers are ordered even with nothing to fix them to. The strips' lengths, that none is left out, and printing them are only tested.
- No two countertops overlap at an inside corner. Which walls meet at one, that the tops cover the cabinets, and how far one is cut back are only tested. Nothing checks that a top over leftover filler keeps clear of the next wall's doorways.

## What's only tested
- That a slide goes as far as it can, against a model that moves 1/16" at a time.
- That an item on top of others is refused only if no choice of sides for them fits, and that it pushes nothing further than it must, against a model that tries every choice.
- That a tie between suggestions goes to the fewest cabinets, and which end the filler goes to.
- That a suggested cabinet never stops a change or alters where anything of yours ends up, by making random changes with and without them. Their refills are compared with a model.
- Overlaps between walls, drawers and doors that can't open and how far they're short, and blocked doorways and windows, in random rooms, against models that tile the floor in square inches.
- That each top in the order has one warning for each thing that it runs into, with the right amounts, against such a model.
- The cut-outs and warnings for pipes, behind an item or on the wall beside it, in random rooms, against such a model.
- The check on walls that cross. A closed room gets the same cabinets whichever wall is drawn first.
- Which of the first wall's fittings come back when a room closes, in random rooms and by each way of closing one.
- The printed order of random rooms, read back and compared with a model: cabinets, end panels, filler strips, countertops, cut-outs, appliances and sums.
- Saving, with kills, Ctrl-Z, disk faults, two copies at once, and a file that's replaced or deleted at random, and that a random room reads back exactly.
- Which edit each key makes, the dialogs and both drawings.

## What's checked as it runs
A file's contents are checked each time it's read, and one is refused if its items don't fit as they're given, if a cabinet, an appliance or a filler has no depth, or if anything but an unpinned base cabinet or upper cabinet is suggested. The file is checked for another program's changes twice a second, before each save and at exit. If there's been one, the screen says so, and at exit the file is left alone, your plan is printed and the exit code is 1. A file that's gone is written again.
