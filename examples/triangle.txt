; Sierpinski's triangle. A cell fills in if just one of the two cells at its
; upper corners is filled.

grid
  ................^................
  .................................
  .................................
  .................................
  .................................
  .................................
  .................................
  .................................
  .................................
  .................................
  .................................
  .................................
  .................................
  .................................
  .................................
  .................................

color magenta ^

repeat
  rule grow: everywhere, mirror
    ^?. -> ???
    ?.?    ?^?
