; A mole digs a maze. Each seed gives a different one.

grid
  #####################################
  #@###################################
  #####################################
  #####################################
  #####################################
  #####################################
  #####################################
  #####################################
  #####################################
  #####################################
  #####################################
  #####################################
  #####################################
  #####################################
  #####################################

color green #
color yellow +
color red @

repeat
  first
    ; Dig in any direction, and leave a trail.
    rule dig: once, rotate
      @## -> ++@

    ; Only when there's nowhere to dig, follow the trail back.
    rule go back: once, rotate
      ++@ -> @..
