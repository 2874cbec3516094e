# Notes

## Rules that must always hold
1. My cabinets, appliances, fillers, declared gaps and bare wall add up exactly to each wall's length, and nothing overlaps. No space that a cabinet would fit passes as filler or bare wall.
2. A suggestion uses only my catalog's widths, and no other combination leaves less filler. That goes for a stretch that's refilled too.
3. Pushing, even to close a room, never moves something that I pinned, or a doorway, a window or a pipe.
4. Pushing never slides an upper cabinet across a window on its own wall.
5. I'm told before I order if a drawer or door that's checked can't open fully, and by how much. I'm also told if a cabinet or appliance blocks a doorway or a window, or if a top in my order runs into another top, a stove, a refrigerator or a pantry.
6. The order lists what I drew, with nothing missing and nothing twice.
7. Every strip of leftover filler in my order has a cabinet, an appliance or a filler beside it.
8. My saved plan isn't lost or overwritten by mistake. When I quit, my plan is either in its file or printed.
9. A suggested cabinet never stops a change, or alters where anything of mine ends up. Refilling never moves, resizes or removes anything of mine.
10. `n` changes nothing of mine, and nothing outside the selected cabinet's stretch. Pressing it again and again always comes round to the first suggestion.

## Other rules

### Lengths, walls and corners
- Lengths are exact to 1/16", and one between sixteenths is refused, and never rounded. A length is at most 1200", and a catalog width at least 3".
- Walls follow each other clockwise, and meet at right angles, inside or outside. If the last wall ends where the first begins, they meet too, and `W` on the first wall fits that corner if it's an inside one. They can't meet in a straight line, so a closed room has to be drawn from a corner.
- The first wall remembers that corner's fittings while the room is open, and they come back when a wall that's added, changed or removed closes it. The base row is tried first, after every other corner. If one has no room, even by pushing, the room closes with nothing in that row of that corner, and the screen says so until the next key. A fitting that's chosen in a dialog is refused if it has no room.
- A corner cabinet takes 36" of both walls, or 24" in the upper row. A dead corner takes 24" or 12", and a 3" filler on each wall. With nothing in a corner, both runs reach into it, and an overlap is an error.

### Items and pushing
- Cabinets come only in catalog widths. Sink bases and pantries use the base widths. One whose width leaves the catalog stays, with a warning.
- A pantry, a refrigerator, a doorway and a stove (for its hood) take both rows, so none goes at a window.
- A pinned item can't be slid or carried, but `e` can give it a new place, and `+` and `-` a new width. A declared gap starts out pinned. Windows, doorways and pipes never slide.
- A new item may push each thing that it lands on to either side, so long as each row keeps its order, and is refused only if no such way fits. Going by their middles, they part at its middle if that fits, or else at its left end, or else at its right. Otherwise each goes to its nearer side, unless only the other has room. Nothing is pushed further than it must be.
- An item that's widened pushes its neighbors ahead of it, and is refused if they have no room on their own side. So does a window that's moved only partly off its old place. A window that `e` moves clear of its old place, or any other item that it moves off any of its old place, parts what it lands on, as a new one does.

### Filler and filling
- Leftover filler goes by what's beside it in its own row, on its own wall, and changes as its neighbors slide. It may be behind the next wall's cabinets, and that isn't an overlap.
- Bare wall isn't ordered, blocks nothing and doesn't stop the order. It's drawn blank, and a filler can still be added there. Like windows, doorways and dead corners, it counts among the gaps in a wall's sums.
- Among suggestions with equal filler, the fewest cabinets win, and then the most even widths. For `f` and `n` alike, those are the widths with the smallest sum of squares.
- An end of a space is exposed if, in its row, it's at a window, a doorway, a declared gap, a stove's hood, or a wall's end with no inside corner. If just one end is exposed, the filler goes at the other. Otherwise it goes toward the nearer end of the wall.
- A suggested cabinet that I change is mine before the change begins. So the stretches on each side of it are compared separately, and if it was its row's last suggested cabinet, that change refills nothing. Accepting its `e` dialog as it is makes it mine too.
- With a suggested cabinet selected, a new item is offered the free place nearest the left end of that stretch, as it would be if the stretch were empty.
- If `k` has made a cabinet suggested in a stretch that no catalog width fits, the first suggestion has no cabinets, so `n` removes it.
- `g` declares just the selected space a gap, and not its whole stretch.
- Listing a row's same catalog widths in another order refills nothing.

### Drawers, doors and pipes
- With their handles, base cabinets stand 26" out, upper ones 14" and a hood 20", or as far as its stove if that's less. An appliance's depth can be typed, and each item's depth is saved with it.
- Drawers pull out 21", an oven door 22", and a dishwasher's 27". A door needs its own width, and a cabinet over 24" has two. A refrigerator has one door.
- Drawers clear each other if each can open fully past the other wall's *closed* fronts, handles and appliances. Leftover filler is a front too, unless it's wholly behind the one that opens. Touching only the side or the far end of the space that a drawer or door opens into doesn't block it.
- A blocked drawer's or door's warning names the thing with the largest amount. A slide that would get it past counts as an amount whether or not there's room to make it.
- Open space, overlapping items and crossing walls stop the order. Filling goes by the least filler alone, so it can leave a drawer blocked.
- A corner cabinet is selected and marked on each of its two walls, so it can get two warnings for one doorway or window.
- Pipes don't stop a cabinet from sliding. They give a cut-out in the order, and a warning if they're behind a drawer base or a dishwasher. If the plan has any pipe, a sink with none behind or beside it gets a warning.
- At an inside corner with nothing in the base row, a pipe is beside the base-row item on the other wall if that item is at the very end of its wall, and some of the pipe is less than 24" from the corner. A cabinet gets a cut-out in its side for the part that's within those 24". A drawer base or a dishwasher gets one warning for all such pipes, besides any for a pipe behind it.

### End panels and countertops
- End panels are thin skins that go on a cabinet's side, and use none of the wall's length.
- A cabinet's side gets an end panel unless a wall, a dead corner or a cabinet covers it, looking past any filler. An appliance covers a base cabinet's side too. Only a wall, a pantry or a refrigerator covers a pantry's. A dishwasher gets a panel where no cabinet, wall or dead corner is beside it.
- A side wall only covers a side if it's at least 24" long, or 12" in the upper row. Beside a shorter one there's a panel, whatever stands on the wall beyond.
- Countertops are flush at their ends, and a stretch of filler alone gets none. Where two reach into an inside corner, fitted or not, the earlier wall's top runs through and the next butts against it. It's the other way around if just the next has more than filler to cover there.
- A top is cut back from a closed stove, refrigerator or pantry only once the corners are settled, and by as little as will clear it, which can be all of it. A filler strip is ordered even if its top is cut away.
- A top gets one warning for each thing that it runs into as it's ordered, and no item is marked for it. Two tops that overlap away from an inside corner keep their lengths. Touching is fine.

### Saving
- The plan is saved within a second of each change, at Ctrl-Z and at exit. Undo lasts until exit. With no file yet, accepting the first wall saves it, even at the 120" that's offered. If that dialog is canceled, there's no file until a wall is accepted or something is changed.
- A damaged file is left alone. If a save fails, or another program has changed the file, the screen says so within two seconds, and at exit the plan is printed and the exit code is 1. That's so whether or not I've changed anything. The notice about another program goes if my file is put back, byte for byte. A file that's gone is written again within a second, or at exit.
