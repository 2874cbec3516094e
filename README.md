# Kitchen Cabinet Run Planner

This is a full-screen terminal program for planning a kitchen's cabinets and ordering them. You draw the walls, windows and pipes, and pin the sink and the appliances where you want them. The planner fills the rest with stock cabinets from your catalog, leaving as little filler as it can. It warns you of drawers and doors that can't open, and prints an order with the cabinets, end panels, filler strips and countertop lengths.

## Running it
Build it with `stet build`, and run it in a terminal of at least 80 by 24.

    tmp/main                    # plans kitchen.json, and saves it as you go
    tmp/main cottage.json       # plans another file
    tmp/main --order            # prints the order of kitchen.json, or exits with 1 and says why not

## A first kitchen
Run `tmp/main` where there's no kitchen.json yet. It asks how long the first wall is. Lengths are inches, such as `30`, `29 7/8` or `29.5`, and a field that you leave blank takes the value that it offers. Type these keys, without the spaces between them.

| Keys | What they do |
|-|-|
| `144` Enter | The first wall is 144" long. |
| `a` `w` Tab `42` Enter | This adds a window, 42" from the left. |
| `a` `s` Tab `42` Enter `p` | This adds a sink under it, and pins it. |
| `w` `126` Enter | This adds the next wall to the right, with corner cabinets. |
| `a` `o` Tab `48` Enter `p` | This adds a stove, and pins it. |
| `a` `r` Enter `]` `p` | This adds a refrigerator, slides it to the end, and pins it. |
| `F` Tab | This fills every open space, and goes back to the first wall. |

The screen now shows the room from above, a list of any problems, and the first wall from the front.

```text
╭ From above ──────────────────────────────────╮╭ Checks ──────────────────────╮
│            ━━━1━━━═════━━━━━━━━━━━           ││Every wall adds up, and       │
│            ███▒▒▒▒sink▓▒▒▒▒▒▚▚▚▚▚▚┃          ││everything opens.             │
│            ╎╎╎                ▒▒▒▒2          ││                              │
│                              stove┃          ││                              │
│                               ▒▒▒▒┃          ││                              │
│                              ▓▓R▓▓┃          ││                              │
│                                              ││                              │
╰──────────────────────────────────────────────╯╰──────────────────────────────╯
╭ Wall 1 of 2 from the front, 144" ────────────────────────────────────────────╮
│┌~────────┐┌~─────────┐╔═════════════════╗┌~─────────┐┌~────────┐┌───────────┐│
││   21    ││    21    │║     window      ║│    21    ││   21    ││    24     ││
│└─────────┘└──────────┘║       36        ║└──────────┘└─────────┘└───────────┘│
│                       ╚═════════════════╝                                    │
│▄▄▄▄▄▄▄▄▄▄▄▄▄▄▄▄▄▄▄▄▄▄▄▄▄▄▄▄▄▙▁▁▁▁▟▄▄▄▄▄▄▄▄▄▄▄▄▄▄▄▄▄▄▄▄▄▄▄▄▄▄▄▄▄▄▄▄▄▄▄▄▄▄▄▄▄▄▄│
│┏~━━━━━━━━┓┌~─────────┐┌*────────────────┐┌~──────────────┐┌─────────────────┐│
│┃   ──    ┃│    ──    ││      sink       ││      ──       ││     corner      ││
│┃   21    ┃│    21    ││       36        ││      30       ││       36        ││
│┗━━━━━━━━━┛└──────────┘└─────────────────┘└───────────────┘└─────────────────┘│
│                                                                              │
╰──────────────────────────────────────────────────────────────────────────────╯
21" base cabinet from 0" to 21", suggested
base: 144" cabinets = 144"
,. slide  [] snap  p pin  e edit  x remove  a add  o order  ? keys  q quit
```

In the front view, `*` marks what's pinned, `~` a cabinet that the planner suggested, and `!` something with a problem. Any filler is drawn as `▒`.

Press `o` to see the order, and then `p` to quit and print it. `tmp/main --order` prints the same again later.

```text
KITCHEN ORDER

Cabinets
  2 x  12"  base cabinet
  2 x  21"  base cabinet
  1 x  30"  base cabinet
  1 x  36"  sink base
  1 x  12"  upper cabinet
  4 x  21"  upper cabinet
  1 x  24"  upper cabinet
  1 x  36"  base corner cabinet
  1 x  24"  upper corner cabinet

End panels
  base panel   wall 1 at 0"   left of the base cabinet
  upper panel  wall 1 at 0"   left of the upper cabinet
  upper panel  wall 1 at 42"  right of the upper cabinet
  upper panel  wall 1 at 78"  left of the upper cabinet
  upper panel  wall 2 at 48"  right of the upper cabinet
  upper panel  wall 2 at 78"  left of the upper cabinet
  upper panel  wall 2 at 90"  right of the upper cabinet

Countertops, 25 1/2" deep
  144"      wall 1, from 0" to 144"      with a sink
  22 1/2"   wall 2, from 25 1/2" to 48"
  12"       wall 2, from 78" to 90"
  178 1/2"  in all

Appliances, not part of this order
  wall 2  30" stove at 48"         28" deep
  wall 2  36" refrigerator at 90"  33" deep

Walls: cabinets + appliances + fillers + gaps
  wall 1 base   144" + 0" + 0" + 0"   = 144"
  wall 1 upper  108" + 0" + 0" + 36"  = 144"
  wall 2 base   60" + 66" + 0" + 0"   = 126"
  wall 2 upper  60" + 66" + 0" + 0"   = 126"
```

## Planning your own
The arrows select a piece or a row, and Tab selects the next wall. `a` adds an item, `e` edits it, and `x` removes it. `,` and `.` slide it, and it pushes its neighbors along unless they're pinned. `f` fills the selected space, `c` edits the catalog of widths, `u` undoes a change, and `?` lists all the keys.

There's no order until both rows of every wall are accounted for. So where you want no cabinets, as at the end of a galley, declare a gap with `g`. A space that's too narrow for any cabinet of its row becomes filler if a cabinet, an appliance or another filler is beside it. Otherwise there's nothing to fix a strip to, and it's left as bare wall.

### Changing your mind
A cabinet that filling puts in is *suggested*, and everything else is yours. Suggested cabinets give way: you move, add and resize things, and change walls, as though they weren't there. One becomes yours when you slide, pin, edit, resize or carry it, or give it drawers. `k` switches an unpinned base cabinet or upper cabinet between suggested and yours. In a plan that an earlier version saved, all are yours.

A *stretch* is all of a row from one thing of yours, or the wall's end, to the next. After a change, a stretch with the same two ends stays as it was, so removing a suggested cabinet just leaves its place empty. Any other is filled afresh, if that row of that wall had a suggested cabinet. **A row that loses its last suggested cabinet has to be filled again,** with `f` or `F`. When you change a row's catalog widths, each of its stretches that has a suggested cabinet is filled afresh. One `u` undoes a change and its refills.

For narrower cabinets, press `n` on a suggested one. Its whole stretch is filled again with one more cabinet, in the most even widths, so 21 + 21 becomes 15 + 15 + 12, and then 12 + 12 + 9 + 9. A number of cabinets that would leave more filler than `f` does is skipped. After the largest number, or if the stretch has open space, `n` gives the first suggestion, which is what `f` gives for the empty stretch. Each press is one step of undo. The new cabinets are still suggested, and a refill doesn't remember how many you chose.

### Warnings
A warning is shown in Checks and at the top of the order, which is still given. An item that's at fault is marked.

**Drawers and doors.** One that can't open fully gets a warning, even if something only touches its closed front. The amount is how much of its travel it lacks, or how far it would have to slide along its wall to get past, if that's less.

**Doorways and windows.** A doorway needs the space in front of it clear for 30" out from its wall, in both rows. A window needs 12", in the upper row only. A cabinet or appliance on any other wall blocks it if, closed and with its handles, it stands in that space. Touching the space's edge is fine. In the upper row a stove counts only as its hood. Fillers and gaps block nothing. Each item gets one warning for each doorway or window that it blocks, which says how much of that one's width it covers:

    Wall 1: the 30" base cabinet at 90" blocks the doorway on wall 2 by 24".

Sliding and filling don't keep the space clear for you, so declare a gap there before you fill.

**Countertops.** A top is 25 1/2" deep. One that runs into another wall's stove, refrigerator or pantry is cut back, if it only has to lose what's over leftover filler at its end. Otherwise it gets a warning, and so does the later wall's of two tops that overlap away from an inside corner:

    Wall 2: the countertop at 0" runs into the refrigerator on wall 1, for 33" of its length and 1 1/2" of its depth.

### Your file
The planner checks a file each time that it reads one. It refuses the file if its items don't fit as they're given, if a cabinet, an appliance or a filler has no depth, or if anything but an unpinned base cabinet or upper cabinet is suggested.

It also looks for another program's changes twice a second, before each save and at exit. If there's been one, the screen says so, and at exit the file is left alone, your plan is printed and the exit code is 1. A file that's gone is written again.

## Limits
- A corner cabinet's doors aren't checked. One with a refrigerator on each side can't open, and is ordered with no warning.
- In a corner with nothing fitted, a dishwasher that's 24" deep can be left with no top. Such a corner can also leave a 1/2" slit between two tops. A stove right after a dead corner gets a top beside it that's 1 1/2" long.
- A top over filler can stand in a doorway's space, with no warning. The front view draws a top at its uncut length, so go by the order.
- A pipe behind a stove or a refrigerator isn't mentioned.
- Filler beside a pantry is ordered as a base strip and an upper strip. Two dishwashers side by side get two panels between them.
- In the catalog, `12,5` is two widths. Write `12.5` or `12 1/2` for one.
- A depth that's been edited in the file is believed, so a wrong one gives wrong warnings. The order doesn't show a cabinet's depth, and the countertop stays 25 1/2" deep.
- `n` slows down with a huge catalog. On a 1200" stretch it takes under 10 ms with the standard one, but up to 2 s with a width at every 1/16" from 3" to 36".

## What's proved
The compiler proves each of these for every plan, so long as the program doesn't crash. That it never does isn't proved. The next section has what these proofs leave out.

**The walls add up.**
- Nothing on a wall overlaps another thing in its row, or passes the wall's end.
- An order is given only if the cabinets, appliances, fillers, declared gaps and bare wall of both rows add up exactly to each wall's length. An empty space counts as filler or bare wall only if it's narrower than every cabinet of its row in the catalog.
- Such a space is filler if a cabinet, an appliance or a filler is beside it, and is bare wall otherwise.

**Filling leaves the least filler.**
- A suggestion fits its gap and uses only the widths that it's given, and no other combination of them leaves less filler.
- Filling a space puts in just the suggested cabinets, from its own row's widths, side by side within it. Nothing else on the wall moves.
- Filling them all adds only catalog cabinets, moves nothing, and leaves no place where another would fit.
- Refilling never moves, resizes, removes or adds anything of yours. A stretch that's refilled has just the suggestion for its whole width, from its own row's widths.
- `n` changes nothing of yours, and nothing outside the selected cabinet's stretch. If it's refused, the plan is as it was.
- `n` fills the stretch with cabinets of its row's widths, side by side, and no other combination leaves less filler. It gives either the first suggestion, or the next larger number of cabinets that leaves as little filler, in the most even widths.

**Pushing keeps what you placed.** These hold when you slide, add, edit, resize or carry an item, and when you add, change or remove a wall, even if that closes the room. They don't cover where the item that you add, edit, resize or carry ends up, or what's on a wall that you remove. Nor do they cover suggested cabinets or a corner's fittings.
- No pinned item, window, doorway or pipe moves.
- Nothing is lost, doubled or resized.
- An item that you widen where it stands has the same neighbors on each side of it as before.
- Each window has the same upper cabinets on each side of it as before. That goes for a window that you widen or shift too, unless you move it clear of its old place.
- The proofs of those last two wouldn't notice if two identical items swapped places.

**You're warned before you order.**
- A base cabinet or drawer base whose drawer can't come out 21" past something on the other wall of an inside corner is always found. That goes by the depths in the plan, and leaves out filler that's only left over.
- A countertop that, as it's ordered, runs into another top, a stove, a refrigerator or a pantry is always found, whichever walls they're on. That goes by where the planner has worked out that the walls stand.
- Each such top, and each blocked drawer, door, doorway or window that's found, has its warning among the plan's problems, and in the text of any order that's given.
- An order is refused if items are found to overlap each other or a wall, and is never refused for a warning.
- The problems that Checks is given are always those of the current plan.

**The order's parts match the plan.** These are about the parts as they're worked out, before they're printed.
- Apart from corner cabinets, each kind and width of cabinet that's drawn is listed once, with as many as are drawn, and none is listed that isn't drawn.
- Each strip of leftover filler touches a cabinet, an appliance, or a filler that you or a dead corner put there. Those fillers are ordered even with nothing to fix them to.
- No two countertops overlap where the planner finds an inside corner.

## What's only tested
Tests try these on examples, and many of them also on random plans, against a slow, simple model of the rule.

**Filling.**
- A tie between suggestions goes to the fewest cabinets, the filler goes to the proper end, and `F` takes the suggestion for each space.
- A suggested cabinet never stops a change or alters where anything of yours ends up. Just the proper stretches are refilled, and the others stay as they were.
- `n` gives the proper one of its two answers, is refused only when it should be, and comes round to the first suggestion if you keep pressing it.

**Pushing and walls.**
- A change is accepted whenever the rules allow it. A slide goes as far as it can. An item that lands on others is refused only if no choice of sides for them fits, and pushes nothing further than it must.
- The planner works out where the walls stand, which of them meet at an inside corner, whether the last meets the first, and whether any cross.
- The proper fittings of the first wall come back, however a room is closed. A closed room gets the same cabinets whichever wall is drawn first.

**Warnings.**
- The planner finds items that overlap between walls, doors that can't open, drawers that are blocked by leftover filler or from across the room, blocked doorways and windows, and pipes that are in the way.
- Each top has one warning for each thing that it runs into.
- Every warning has the right amounts and wording, and is at the top of the order.

**The order.**
- The printed order has the right cabinets, corner cabinets, end panels, cut-outs, appliances and sums.
- No filler strip is left out, and each has the right length.
- The tops cover the cabinets, and are cut back no further than they must be.

**Saving and the screen.**
- A plan reads back exactly. Saving is tried with kills, Ctrl-Z, disk faults, two copies at once, and a file that's replaced or deleted at random.
- Each key makes its edit, and the dialogs, Checks and both drawings show what they should.
