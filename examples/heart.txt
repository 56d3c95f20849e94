............
...##...##..
..####.####.
..#########.
..#########.
...#######..
....#####...
.....###....
......X.....
............
