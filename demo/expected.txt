start:
  normal = input 0                 live: nothing
  count = input 1                  live: normal
  fog = input 2                    live: normal count
  one = 1                          live: normal count fog
  color = 0                        live: normal count one fog
  glow = 0                         live: normal count one color fog
  jump check                       live: normal count one color fog
check:
  branch count add_light done      live: normal count one color fog
add_light:
  light = sample 0 count           live: normal count one color fog
  glow = dot normal light          live: normal count one color light fog
  color = add color glow           live: normal count one color glow fog
  count = subtract count one       live: normal count one color fog
  jump check                       live: normal count one color fog
done:
  fog = multiply fog color         live: color fog
  output 0 color                   live: color
  finish                           live: nothing

drop fog = input 2
drop glow = 0
drop fog = multiply fog color

r0  normal  clashes with count one color light glow
r1  count   clashes with normal one color light glow
r2  one     clashes with normal count color light glow
r3  color   clashes with normal count one light glow
r4  light   clashes with normal count one color
r4  glow    clashes with normal count one color
r0  fog     clashes with nothing
