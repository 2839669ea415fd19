; Coot gets around a course, and pays no attention to other boats.

close_hauled = 24  ; the vane's reading on a beat
layline = 44       ; how far past the wind the buoy has to be before it tacks

; Places in memory.
tack = 0  ; 16 on starboard and -16 on port, so that scaling by it mirrors an angle
turn = 1  ; the turn that it wants to make
wind = 2
spare = 3

  load 16
  store tack

again:
  ; Aim beside the buoy. The closer it is, the wider the angle, so the boat ends up circling it.
  load [buoy_side]
  scale -128
  store spare
  add [spare]
  store spare
  load [buoy_range]
  min 20
  scale -64
  add 85
  scale [spare]
  add [buoy_bearing]

  ; From here on, angles are mirrored as if the boat were on starboard tack.
  scale [tack]
  store turn
  load [vane]
  scale [tack]
  store wind

  load [turn]
  sub [wind]
  jump_minus this_side
  sub layline
  jump_minus beat
  load 0
  sub [tack]
  store tack
  jump again

this_side:
  add close_hauled
  jump_minus steer

beat:
  load [wind]
  sub close_hauled
  store turn

steer:
  load [turn]
  scale [tack]
  scale 96
  store rudder

  ; Let the sail out as the wind comes aft.
  load [vane]
  gap 0
  sub 21
  max 0
  scale 35
  store spare
  add [spare]
  store winch

  wait
  jump again
