KITCHEN ORDER

Cabinets
  2 x  12"  base cabinet
  2 x  21"  base cabinet
  1 x  30"  base cabinet
  1 x  36"  sink base
  1 x  12"  upper cabinet
  4 x  21"  upper cabinet
  1 x  24"  upper cabinet
  1 x  36"  base corner cabinet
  1 x  24"  upper corner cabinet

End panels
  base panel   wall 1 at 0"   left of the base cabinet
  upper panel  wall 1 at 0"   left of the upper cabinet
  upper panel  wall 1 at 42"  right of the upper cabinet
  upper panel  wall 1 at 78"  left of the upper cabinet
  upper panel  wall 2 at 48"  right of the upper cabinet
  upper panel  wall 2 at 78"  left of the upper cabinet
  upper panel  wall 2 at 90"  right of the upper cabinet

Countertops, 25 1/2" deep
  144"      wall 1, from 0" to 144"      with a sink
  22 1/2"   wall 2, from 25 1/2" to 48"
  12"       wall 2, from 78" to 90"
  178 1/2"  in all

Appliances, not part of this order
  wall 2  30" stove at 48"         28" deep
  wall 2  36" refrigerator at 90"  33" deep

Walls: cabinets + appliances + fillers + gaps
  wall 1 base   144" + 0" + 0" + 0"   = 144"
  wall 1 upper  108" + 0" + 0" + 36"  = 144"
  wall 2 base   60" + 66" + 0" + 0"   = 126"
  wall 2 upper  60" + 66" + 0" + 0"   = 126"
