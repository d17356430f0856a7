; An hourglass. Many grains move at once, but never into the same cell.

grid
  ####ooooooooooooooooo####
  #####ooooooooooooooo#####
  ######ooooooooooooo######
  #######ooooooooooo#######
  ########ooooooooo########
  #########ooooooo#########
  ##########ooooo##########
  ###########ooo###########
  ###########...###########
  #########.......#########
  #######...........#######
  #####...............#####
  ###...................###
  #.......................#
  #.......................#
  #.......................#
  #.......................#
  #.......................#

; No rule can change the glass.
lock #

color cyan #
color yellow o

repeat
  rule fall: everywhere
    o -> .
    .    o

  ; A grain slides off another grain, or off the glass, to either side.
  rule slide: everywhere, mirror
    o. -> .?
    o.    ?o

    o. -> .?
    #.    ?o
