start:
  normal = input 0                 live: nothing
  count = input 1                  live: normal
  fog = input 2                    live: normal count
  one = 1                          live: normal count fog
  color = 0                        live: normal count one fog
  glow = 0                         live: normal count one color fog
  jump check                       live: normal count one color fog
check:
  branch count add_light done      live: normal count one color fog
add_light:
  light = sample 0 count           live: normal count one color fog
  glow = dot normal light          live: normal count one color light fog
  color = add color glow           live: normal count one color glow fog
  count = subtract count one       live: normal count one color fog
  jump check                       live: normal count one color fog
done:
  fog = multiply fog color         live: color fog
  output 0 color                   live: color
  finish                           live: nothing

drop fog = input 2
drop glow = 0
drop fog = multiply fog color

s2  normal  clashes with count one color light glow
s0  count   clashes with normal one color light glow
s3  one     clashes with normal count color light glow
r0  color   clashes with normal count one light glow
s1  light   clashes with normal count one color
s1  glow    clashes with normal count one color
    fog     is never named

3 registers and 4 slots, at a cost of 84
start:
  r1 = input 0                     live: nothing
  s2 = move r1                     live: r1
  r1 = input 1                     live: s2
  s0 = move r1                     live: r1 s2
  r1 = 1                           live: s0 s2
  s3 = move r1                     live: r1 s0 s2
  r0 = 0                           live: s0 s2 s3
  jump check                       live: r0 s0 s2 s3
check:
  r1 = move s0                     live: r0 s0 s2 s3
  branch r1 add_light done         live: r0 r1 s0 s2 s3
add_light:
  r1 = sample 0 r1                 live: r0 r1 s0 s2 s3
  s1 = move r1                     live: r0 r1 s0 s2 s3
  r1 = move s2                     live: r0 s0 s1 s2 s3
  r2 = move s1                     live: r0 r1 s0 s1 s2 s3
  r1 = dot r1 r2                   live: r0 r1 r2 s0 s2 s3
  s1 = move r1                     live: r0 r1 s0 s2 s3
  r0 = add r0 r1                   live: r0 r1 s0 s2 s3
  r1 = move s0                     live: r0 s0 s2 s3
  r2 = move s3                     live: r0 r1 s2 s3
  r1 = subtract r1 r2              live: r0 r1 r2 s2 s3
  s0 = move r1                     live: r0 r1 s2 s3
  jump check                       live: r0 s0 s2 s3
done:
  output 0 r0                      live: r0
  finish                           live: nothing

