# Follows the hum to a fan and parks there, where its motors are masked. When it's it, it chases.
top:
  if_equal bumped 1 turn
  set c 7                     # c is the speed.
  sub a left_ear right_ear    # a is above 0 if what it wants is on the left.
  if_equal is_it 1 steer
  set c 3                     # Any faster, and its own motors would mask a distant fan.
  sub a left_threshold right_threshold
  max b left_threshold right_threshold
  if_less b 48 steer
  set c 0
  set a 0
steer:
  sub left_wheel c a
  add right_wheel c a
  jump end
turn:
  set left_wheel 7
  set right_wheel -7
  random b 4
  add b b 2
  wait b
end:
