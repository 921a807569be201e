# Never stops, so its own motors mask anything quiet.
top:
  if_equal bumped 1 turn
  sub a left_ear right_ear    # a is above 0 if the sound is on the left.
  if_equal is_it 1 steer
  sub a 0 a                   # Run away instead.
steer:
  mul a a 2
  sub left_wheel 7 a
  add right_wheel 7 a
  jump end
turn:
  set left_wheel 7
  set right_wheel -7
  random b 4
  add b b 2
  wait b
end:
