# Stops to listen, and then dashes. When it isn't it, it keeps still until something comes close.
listen:
  set left_wheel 0
  set right_wheel 0
  wait 1
  max b left_ear right_ear
  sub a left_ear right_ear    # a is above 0 if the sound is on the left.
  if_equal is_it 1 seek
  if_less b 48 listen
  sub a 0 a                   # Run away instead.
seek:
  if_equal bumped 1 turn
  if_less a -2 right
  if_less 2 a left
  random c 6                  # Ahead and behind sound alike, so turn now and then to find out.
  if_not_equal c 0 dash
turn:
  random c 2
  if_equal c 0 left
right:
  set left_wheel 7
  set right_wheel -7
  wait 2
  jump dash
left:
  set left_wheel -7
  set right_wheel 7
  wait 2
dash:
  set left_wheel 7
  set right_wheel 7
  wait 4
  jump listen
