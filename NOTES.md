# Notes

## Open questions
- Should a window that's moved only partly off its old place send cabinets to either side, as any other item does? That would slide an upper cabinet across it, against rule 4. So it pushes them ahead, and is refused if they have no room there.

## Rules that must always hold
1. My cabinets, appliances, fillers, declared gaps and bare wall add up exactly to each wall's length, and nothing overlaps. No space that a cabinet would fit passes as filler or bare wall.
2. A suggested combination uses only my catalog's widths, and no other combination leaves less filler.
3. Pushing never moves something that I pinned.
4. Pushing never slides an upper cabinet across a window on its own wall.
5. If a drawer or door that's checked can't open fully, I'm told before I order, and by how much.
6. If a cabinet or appliance blocks a doorway or a window, I'm told before I order.
7. The order lists what I drew, with nothing missing and nothing twice.
8. My saved plan isn't lost or overwritten by mistake. When I quit, my plan is either in its file or printed.
9. Every strip of leftover filler in my order has a cabinet, an appliance or a filler beside it.
10. Closing a room never moves something that I pinned, or a doorway, a window or a pipe.
11. A suggested cabinet never stops a change, or alters where anything of mine ends up.
12. Refilling never moves, resizes or removes anything of mine.
13. A refilled stretch has only my catalog's widths, and the least filler possible.
14. `n` changes nothing of mine, and nothing outside the selected cabinet's stretch.
15. Pressing `n` again and again always comes round to the first suggestion.
16. No top in my order runs into another top, a stove, a refrigerator or a pantry without a warning.

## Other rules
- Lengths are inches, exact to 1/16. A length is at most 1200", and a catalog width at least 3". A length between sixteenths is refused, and never rounded.
- Walls follow each other clockwise, and meet at right angles, inside or outside. If the last wall ends where the first begins, they meet too, and `W` on the first wall fits that corner if it's an inside one. They can't meet in a straight line, so a closed room has to be drawn from a corner.
- The first wall remembers that corner's fittings while the room is open, and they come back when a wall that's added, changed or removed closes it. The base row is tried first, after every other corner. If one has no room, even by pushing, the room closes with nothing in that row of that corner, and the screen says so until the next key. A fitting that's chosen in a dialog is refused if it has no room.
- A corner cabinet takes 36" of both walls, or 24" in the upper row. A dead corner takes 24" or 12", and a 3" filler on each wall. With nothing in a corner, both runs reach into it, and an overlap is an error.
- A space that's too narrow for any cabinet of its row is filler if a cabinet, an appliance or another filler is beside it in that row, on that wall. It changes as its neighbors slide. It may be behind the next wall's cabinets, and that isn't an overlap.
- Any other such space is bare wall, which isn't ordered, blocks nothing and doesn't stop the order. It's drawn blank, and a filler can still be added there.
- Windows, doorways, dead corners and bare wall count among the gaps in a wall's sums.
- Among suggestions with equal filler, the fewest cabinets win, and then the most even widths.
- An end of a space is exposed if, in its row, it's at a window, a doorway, a declared gap, a stove's hood, or a wall's end with no inside corner. If just one end is exposed, the filler goes at the other. Otherwise it goes toward the nearer end of the wall.
- A suggested cabinet that I change is mine before the change begins. So the stretches on each side of it are compared separately, and if it was its row's last suggested cabinet, that change refills nothing. Accepting its `e` dialog as it is makes it mine too.
- With a suggested cabinet selected, a new item is offered the free place nearest the left end of that stretch, as it would be if the stretch were empty.
- `n` gives the next larger number of cabinets that can leave the least filler, and skips any that would leave more. As for `f`, the most even widths are those with the smallest sum of squares.
- If `k` has made a cabinet suggested in a stretch that no catalog width fits, the first suggestion has no cabinets, so `n` removes it.
- `g` declares just the selected space a gap, and not its whole stretch.
- Listing a row's same catalog widths in another order refills nothing.
- A file in which anything but an unpinned base cabinet or upper cabinet is suggested is damaged.
- A pantry, a refrigerator, a doorway and a stove (for its hood) take both rows, so none goes at a window.
- A pinned item can't be slid or carried, but `e` can give it a new place, and `+` and `-` a new width. A declared gap starts out pinned. Windows, doorways and pipes never slide.
- A new item may push each thing that it lands on to either side, so long as each row keeps its order, and is refused only if no such way fits. Going by their middles, they part at its middle if that fits, or else at its left end, or else at its right. Otherwise each goes to its nearer side, unless only the other has room. Nothing is pushed further than it must be.
- An item that's widened pushes its neighbors ahead of it, and is refused if they have no room on their own side. One that `e` moves off any of its old place parts what it lands on, as a new one does.
- A window pushes its neighbors ahead unless it's moved clear of all of its old place.
- Cabinets come only in catalog widths. Sink bases and pantries use the base widths. One whose width leaves the catalog stays, with a warning.
- With their handles, base cabinets stand 26" out, upper ones 14" and a hood 20", or as far as its stove if that's less. An appliance's depth can be typed.
- Each item's depth is saved with it. A file in which a cabinet, an appliance or a filler has a depth of 0 is damaged.
- Drawers clear each other if each can open fully past the other wall's *closed* fronts, handles and appliances. Leftover filler is a front too.
- Something that touches a closed front blocks it. Touching only the side or the far end of the space that it opens into doesn't, and nor does leftover filler that's wholly behind the front.
- A drawer or door hits a thing by the smaller of two amounts: the travel that it lacks, and how far it would have to slide along its wall to get past, whether or not there's room to. Its warning names the thing with the largest amount.
- A blocked drawer is a warning at the top of the order. Open space, overlapping items and crossing walls stop the order. Filling goes by the least filler alone, so it can leave a drawer blocked.
- Drawers pull out 21", an oven door 22", and a dishwasher's 27". A door needs its own width, and a cabinet over 24" has two. A refrigerator has one door.
- A corner cabinet is selected and marked on each of its two walls, so it can get two warnings for one doorway or window.
- Pipes don't stop a cabinet from sliding. They give a cut-out in the order, and a warning if they're behind drawers or an appliance that has no room for them.
- At an inside corner with nothing in the base row, a pipe is beside the base-row item on the other wall if that item is at the very end of its wall, and some of the pipe is less than 24" from the corner. A cabinet gets a cut-out in its side for the part that's within those 24". A drawer base or a dishwasher gets one warning for all such pipes, besides any for a pipe behind it.
- If the plan has any pipe, a sink with none behind or beside it gets a warning.
- End panels are thin skins that go on a cabinet's side, and use none of the wall's length.
- A cabinet's side gets an end panel unless a wall, a dead corner or a cabinet covers it, looking past any filler. An appliance covers a base cabinet's side too. Only a wall, a pantry or a refrigerator covers a pantry's. A dishwasher gets a panel where no cabinet, wall or dead corner is beside it.
- A side wall only covers a side if it's at least 24" long, or 12" in the upper row. Beside a shorter one there's a panel, whatever stands on the wall beyond.
- Countertops are 25 1/2" deep and flush at their ends. Where two reach into an inside corner, fitted or not, the earlier wall's top runs through and the next butts against it. It's the other way around if just the next has more than filler to cover there. A stretch of filler alone gets no top.
- Once the corners are settled, a top that runs into another wall's closed stove, refrigerator or pantry is cut back as little as will clear it, if it loses only length that's over leftover filler at its end. That can be all of it. The strips are ordered as before. Otherwise it gets a warning, one for each thing that it runs into as it's ordered.
- Two tops that overlap anywhere but at an inside corner keep their lengths, and the later wall's gets a warning, with how much of its length and depth they share. Touching is fine. No item is marked for it.
- The plan is saved within a second of each change, at Ctrl-Z and at exit. Undo lasts until exit.
- With no file yet, accepting the first wall saves it, even at the 120" that's offered. If that dialog is canceled, there's no file until a wall is accepted or something is changed.
- A damaged file is refused and left alone. If a save fails, or another program has changed the file, the screen says so within two seconds, and at exit the plan is printed and the exit code is 1. That's so whether or not I've changed anything. The other program's file is left alone, and the notice goes if mine is put back, byte for byte.
- A file that's gone is written again within a second, or at exit.
