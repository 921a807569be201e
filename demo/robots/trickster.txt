# Creeps along, chirps to lure a chaser that's close, and backs away. When it's it, it chases.
top:
  if_equal bumped 1 turn
  if_equal is_it 1 chase
  set left_wheel 2
  set right_wheel 2
  max b left_ear right_ear
  if_less b 52 end
  set chirp 95
  set left_wheel -7           # Ears face forward, so a loud chaser is probably ahead.
  set right_wheel -7
  wait 12
  jump end
chase:
  sub a left_ear right_ear
  mul a a 2
  sub left_wheel 7 a
  add right_wheel 7 a
  jump end
turn:
  set left_wheel -7
  set right_wheel 7
  random b 4
  add b b 2
  wait b
end:
