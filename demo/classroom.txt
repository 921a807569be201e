##############################
#..........#.................#
#..~~~~....#.................#
#..~~~~....#.....#####.......#
#..~~~~..........#...........#
#................#...........#
#..........#.....#......~~~..#
#..........#............~~~..#
#5.........#................5#
##############################
