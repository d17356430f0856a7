; A puzzle: the frogs (>) and the toads (<) have to swap sides. They can step
; forward, or jump over one another. Change "first" to "random" to see them
; get stuck.

grid
  >>>>.<<<<

color green >
color yellow <

repeat
  first
    rule jump: once
      ><. -> .<>

      .>< -> <>.

    rule avoid a jam: once
      <>.< -> ??<.

    rule frog steps: once
      >. -> .>

    rule toad steps: once
      .< -> <.
