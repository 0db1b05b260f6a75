# Four made-up studies, whose notations are modeled on common ones.

study Lakeshore Plovers
  band X metal
  band Of orange flag
  band Gf green flag lettered @## in white
  band R red
  band Y yellow
  band G dark-green
  band B dark-blue
  band b light-blue
  band L black
  group flag Of Gf
  group color R Y G B b L
  layout UL: X     LL: color color  UR: flag  LR: color [color]
  layout UL: flag  LL: color color  UR: X     LR: color [color]
  write {UL},{LL}:{UR},{LR}
  bare -
  unseen ?
  lettering (*)

study Valley Sparrows
  band m metal
  band r red
  band y yellow
  band g green
  band b blue
  band w white
  group color r y g b w
  layout LL: color color  LR: [color] m
  write {LL} - {LR}
  between /
  bare 0
  either (*|*)
  unsure *?

study Estuary Godwits
  band M metal
  band R red
  band Y yellow
  band B blue
  band W white
  band N black
  group color R Y B W N
  layout UL: color color  UR: color  LR: M
  layout UL: color  LL: color  UR: M
  write R: {UR}//{LR}, L: {UL}//{LL}
  bare ""
  unknown #

study Harbor Gulls
  band M metal
  band W white lettered @## in black
  band Y yellow lettered #@@# in black
  group coded W Y
  layout LL: coded  LR: M
  layout LL: M      LR: coded
  write L {L}; R {R}
  bare nil
  unseen NS
  lettering [*]
