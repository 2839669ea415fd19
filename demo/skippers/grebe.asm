; Grebe sails as Coot does, but steers away from a boat that has priority.

close_hauled = 24  ; the vane's reading on a beat
layline = 44       ; how far past the wind the buoy has to be before it tacks
too_close = 25     ; 2.5 m

; Places in memory.
tack = 0  ; 16 on starboard and -16 on port, so that scaling by it mirrors an angle
turn = 1  ; the turn that it wants to make
wind = 2
spare = 3

  load 16
  store tack

again:
  ; Aim beside the buoy. The closer it is, the wider the angle, so the boat ends up circling it.
  load [buoy_side]
  scale -128
  store spare
  add [spare]
  store spare
  load [buoy_range]
  min 20
  scale -64
  add 85
  scale [spare]
  add [buoy_bearing]

  ; From here on, angles are mirrored as if the boat were on starboard tack.
  scale [tack]
  store turn
  load [vane]
  scale [tack]
  store wind

  load [turn]
  sub [wind]
  jump_minus this_side
  sub layline
  jump_minus beat
  load 0
  sub [tack]
  store tack
  jump again

this_side:
  add close_hauled
  jump_minus steer

beat:
  load [wind]
  sub close_hauled
  store turn

steer:
  load [turn]
  scale [tack]
  scale 96
  store rudder

  ; If that boat is close and not behind, keeping clear comes first. But a boat that's nearly
  ; stopped sails on, or two of them could dodge each other head to wind for the rest of the race.
  load [boat_speed]
  sub 6
  jump_minus trim
  load [hail_range]
  sub too_close
  jump_plus trim
  load [hail_bearing]
  gap 0
  sub 80
  jump_plus trim
  load [hail_bearing]
  jump_minus dodge_right
  load -127
  store rudder
  jump trim

dodge_right:
  load 127
  store rudder

trim:
  ; Let the sail out as the wind comes aft.
  load [vane]
  gap 0
  sub 21
  max 0
  scale 35
  store spare
  add [spare]
  store winch

  wait
  jump again
