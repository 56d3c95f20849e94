................
..X..........X..
..##........##..
..###......###..
..############..
..############..
..##OO####OO##..
..##OO####OO##..
..############..
..#####OO#####..
...##########...
....########....
................
