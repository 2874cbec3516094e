# Notes

## Open questions
- **What does it mean for drawers to clear each other?** Two drawers that meet at a corner can hardly ever be open at once, so the check asks that each can open fully past the other wall's *closed* fronts, handles and appliances.
- **Do end panels take up wall?** The spec's sum leaves them out, so they're taken to be thin skins that go on a cabinet's side and use none of the wall's length.
- **What do pipes do?** They don't stop a cabinet from sliding. They give a cut-out in the order, and a warning if they're behind drawers or an appliance that has no room for them.
- **Which units?** Inches, exact to 1/16, since the stock widths are American ones.

## Rules that must always hold
1. My cabinets, appliances, fillers and declared gaps add up exactly to each wall's length, and nothing overlaps.
2. A suggested combination uses only my catalog's widths, and no other combination leaves less filler.
3. Pushing never moves something that I pinned.
4. Pushing never slides an upper cabinet across a window.
5. If a drawer can't open past a corner, I'm told before I order.
6. The order lists what I drew, with nothing missing and nothing twice.
7. My saved plan isn't lost or overwritten by mistake.
