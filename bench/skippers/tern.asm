; Tern sails as Coot does, but trims from a table, and foots off when it is slow.

close_hauled = 24
layline = 44

; Places in memory.
tack = 0  ; 16 on starboard and -16 on port
turn = 1
wind = 2
spare = 3
usual_speed = 4
trims = 32  ; the winch for each eighth of a right angle

  load 16
  store tack
  load 0
  store 32
  store 33
  store 34
  load 30
  store 35
  load 65
  store 36
  load 100
  store 37
  load 135
  store 38
  load 170
  store 39
  load 205
  store 40
  load 240
  store 41
  load 255
  store 42
  store 43
  store 44
  store 45
  store 46
  store 47

again:
  load [buoy_range]
  sub 20
  jump_minus close_in
  load [buoy_side]
  scale -80
  jump aim

close_in:
  load [buoy_side]
  scale -128
  store spare
  add [spare]
  store spare
  load [buoy_range]
  scale -64
  add 85
  scale [spare]

aim:
  add [buoy_bearing]
  scale [tack]
  store turn
  load [vane]
  scale [tack]
  store wind

  load [turn]
  sub [wind]
  jump_minus this_side
  sub layline
  jump_minus beat
  load 0
  sub [tack]
  store tack
  jump again

this_side:
  add close_hauled
  jump_minus steer

beat:
  ; Foot off a little when it's slower than usual.
  load [boat_speed]
  sub [usual_speed]
  max -2
  min 0
  add [wind]
  sub close_hauled
  store turn

steer:
  load [turn]
  scale [tack]
  scale 96
  store rudder

  load [vane]
  gap 0
  scale 2
  fetch trims
  store winch

  ; Every eighth tick, move the usual speed a step toward the real one.
  load [clock]
  mask 7
  jump_zero learn
  wait
  jump again

learn:
  load [boat_speed]
  sub [usual_speed]
  min 1
  max -1
  add [usual_speed]
  store usual_speed
  wait
  jump again
