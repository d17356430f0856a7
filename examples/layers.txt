; Four kinds of sand sink through water, and settle in layers.

grid
  #~~~&&&&&&&&&&&&&&&&&&~~~#
  #~~~%%%%%%%%%%%%%%%%%%~~~#
  #~~~******************~~~#
  #~~~oooooooooooooooooo~~~#
  #~~~~~~~~~~~~~~~~~~~~~~~~#
  #~~~~~~~~~~~~~~~~~~~~~~~~#
  #~~~~~~~~~~~~~~~~~~~~~~~~#
  #~~~~~~~~~~~~~~~~~~~~~~~~#
  #~~~~~~~~~~~~~~~~~~~~~~~~#
  #~~~~~~~~~~~~~~~~~~~~~~~~#
  #~~~~~~~~~~~~~~~~~~~~~~~~#
  #~~~~~~~~~~~~~~~~~~~~~~~~#
  #~~~~~~~~~~~~~~~~~~~~~~~~#
  ##########################

; Each of these names is a grain of any kind.
let G H = o * % &

color yellow o
color red *
color green %
color magenta &
color blue ~

repeat
  ; The G that's written is the same grain as the G that was found.
  rule sink: everywhere
    G -> ~
    ~    G

  ; A grain slides off another, to either side. With G in place of H, it would
  ; only slide off its own kind.
  rule slide: everywhere, mirror
    G~ -> ~?
    H~    ?G
