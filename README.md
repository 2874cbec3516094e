# Kitchen Cabinet Run Planner

A full-screen terminal program. You draw a kitchen's walls, windows and pipes, pin its appliances, and slide cabinets along the walls. It fills each gap from your catalog with the least filler, checks that drawers and doors clear the corners, and prints an order with end panels, filler strips and countertop lengths.

```text
╭ Wall 1 of 2 from the front, 145" ────────────────────────────────────────────╮
│▒┌─────────┐┌────────┐╔═════════════════╗┌───────────┐┌─────────┐┌───────────┐│
│▒│   21    ││   18   │║     window      ║│    24     ││   21    ││    24     ││
│▒└─────────┘└────────┘║       36        ║└───────────┘└─────────┘└───────────┘│
│                      ╚═════════════════╝                                     │
│▄▄▄▄▄▄▄▄▄▄▄▄▄▄▄▄▄▄▄▄▄▄▄▄▄▄▄▄▙▁▁▁▁▟▄▄▄▄▄▄▄▄▄▄▄▄▄▄▄▄▄▄▄▄▄▄▄▄▄▄▄▄▄▄▄▄▄▄▄▄▄▄▄▄▄▄▄▄│
│▒┌─────────┐┌────────┐┌*────────────────┐┌───────────┐┏━━━━━━!┓▒▒┌╌╌╌╌╌╌╌╌╌╌╌┐│
│▒│   ──    ││   ──   ││      sink       ││dishwasher │┃  ──   ┃▒▒╎   dead    ╎│
│▒│   21    ││   18   ││       36        ││    24     │┃  18   ┃▒▒╎    24     ╎│
│▒└─────────┘└────────┘└─────────────────┘└───────────┘┗━━━━━━━┛▒▒└╌╌╌╌╌╌╌╌╌╌╌┘│
│                              ╨╨                                              │
╰──────────────────────────────────────────────────────────────────────────────╯
```
`*` is pinned, `!` has a problem, and `▒` is filler. The room is also drawn from above.

## Running it
Build it with `stet build`. It's meant for a terminal of at least 80 by 24.

    tmp/main                    # plans kitchen.json, and saves it as you go
    tmp/main cottage.json       # plans another file
    tmp/main --order            # prints the order of kitchen.json, or exits with 1 and says why not

Lengths are inches, such as `30`, `29 7/8` or `29.5`. For a first kitchen, type these:

| Keys | What they do |
|-|-|
| `144` Enter | The first wall is 144" long. |
| `a` `w` Tab `42` Enter | Adds a window, 42" from the left. |
| `a` `s` Tab `42` Enter `p` | Adds a sink under it, and pins it. |
| `w` `126` Enter | Adds the next wall to the right, with corner cabinets. |
| `a` `o` Tab `48` Enter `p` | Adds a stove, and pins it. |
| `a` `r` Enter `]` `p` | Adds a refrigerator, slides it to the end, and pins it. |
| `F` `o` `p` | Fills every gap, shows the order, and prints it. |

The arrows select, `,` and `.` slide, `c` edits the catalog, `u` undoes, and `?` lists all the keys. Where you want no cabinets, as at the end of a galley, declare a gap with `g`.

## Doorways and windows
A doorway keeps the space in front of it clear for 30" out from its wall, in both rows. A window does so for 12", in the upper row only. A cabinet or appliance on any other wall blocks it if, closed and with its handles, it stands in that space. Touching the space's edge is fine. In the upper row a stove counts only as its hood. Fillers and gaps block nothing.

Each item gets one warning for each doorway or window that it blocks, which says how much of the opening's width it covers:

    Wall 1: the 30" base cabinet at 90" blocks the doorway on wall 2 by 24".

The item is marked, and the warning is in Checks and at the top of the order, which is still given. Sliding and filling don't keep the space clear for you, so declare a gap there before you fill.

## What's proved
- Nothing on a wall overlaps another thing in its row, or passes the wall's end.
- An order is given only if the cabinets, appliances, fillers and declared gaps of both rows add up exactly to each wall's length. Which spaces are narrow enough to count as filler is only tested.
- A suggestion fits its gap and uses only the widths that it's given, and no other combination of them leaves less filler.
- Sliding an item, adding one or shortening a wall never moves a pinned item, a window, a doorway or a pipe.
- After a slide, every upper cabinet is on the same side of every window on its wall as before.
- Each item that's found to block a doorway or a window has its warning among the plan's problems. Finding them, and showing them in Checks and on the order, is only tested.

## What's only tested
- That a slide goes as far as it can, against a model that moves 1/16" at a time.
- That making room for a new or wider item takes no upper cabinet past a window.
- That filling a gap puts in the suggested cabinets, and that a tie goes to the fewest.
- Clearance at corners, against a tape-measure model, and the checks on pipes.
- The warnings about blocked doorways and windows, against a model that tiles the floor in square inches.
- The order's lines: cabinets, end panels, filler strips, countertops and cut-outs.
- Saving, with kills, disk faults and two copies at once. A file's contents are checked each time it's read.
- The keys, the dialogs and both drawings.
