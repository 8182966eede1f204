#.#.#.#.#..#..###..#..#..#..###..#..#..#..###..#..#..#..###..#..#..#..###..#..#.#.#.#.#
.#.#.#.###..#..#..#..###..#..#..#..###..#..#..#..###..#..#..#..###..#..#..#..###.#.#.#.
#.#.#.#.###..#...#..#####..#...#..#####..#...#..#####..#...#..#####..#...#..###.#.#.#.#
.#.#.#.#.###..#.#..###.###..#.#..###.###..#.#..###.###..#.#..###.###..#.#..###.#.#.#.#.
#.#.#.#...###..#..###...###..#..###...###..#..###...###..#..###...###..#..###...#.#.#.#
.#.#.#.##..###...###..#..###...###..#..###...###..#..###...###..#..###...###..##.#.#.#.
#.#.#.#..#..###.###..#.#..###.###..#.#..###.###..#.#..###.###..#.#..###.###..#..#.#.#.#
.#.#.#.#..#..#####..#...#..#####..#...#..#####..#...#..#####..#...#..#####..#..#.#.#.#.
#.#.#.#..#..###.###..#.#..###.###..#.#..###.###..#.#..###.###..#.#..###.###..#..#.#.#.#
.#.#.#.##..###...###..#..###...###..#..###...###..#..###...###..#..###...###..##.#.#.#.
#.#.#.#...###..#..###...###..#..###...###..#..###...###..#..###...###..#..###...#.#.#.#
.#.#.#.#.###..#.#..###.###..#.#..###.###..#.#..###.###..#.#..###.###..#.#..###.#.#.#.#.
#.#.#.#.###..#...#..#####..#...#..#####..#...#..#####..#...#..#####..#...#..###.#.#.#.#
.#.#.#.###..#..#..#..###..#..#..#..###..#..#..#..###..#..#..#..###..#..#..#..###.#.#.#.
#.#.#.#.#..#..###..#..#..#..###..#..#..#..###..#..#..#..###..#..#..#..###..#..#.#.#.#.#
.#.#.#.###..#..#..#..###..#..#..#..###..#..#..#..###..#..#..#..###..#..#..#..###.#.#.#.
#.#.#.#.###..#...#..#####..#...#..#####..#...#..#####..#...#..#####..#...#..###.#.#.#.#
.#.#.#.#.###..#.#..###.###..#.#..###.###..#.#..###.###..#.#..###.###..#.#..###.#.#.#.#.
#.#.#.#...###..#..###...###..#..###...###..#..###...###..#..###...###..#..###...#.#.#.#
.#.#.#.##..###...###..#..###...###..#..###...###..#..###...###..#..###...###..##.#.#.#.
#.#.#.#..#..###.###..#.#..###.###..#.#..###.###..#.#..###.###..#.#..###.###..#..#.#.#.#
.#.#.#.#..#..#####..#...#..#####..#...#..#####..#...#..#####..#...#..#####..#..#.#.#.#.
#.#.#.#..#..###.###..#.#..###.###..#.#..###.###..#.#..###.###..#.#..###.###..#..#.#.#.#
.#.#.#.##..###...###..#..###...###..#..###...###..#..###...###..#..###...###..##.#.#.#.
#.#.#.#...###..#..###...###..#..###...###..#..###...###..#..###...###..#..###...#.#.#.#
.#.#.#.#.###..#.#..###.###..#.#..###.###..#.#..###.###..#.#..###.###..#.#..###.#.#.#.#.
#.#.#.#.###..#...#..#####..#...#..#####..#...#..#####..#...#..#####..#...#..###.#.#.#.#
.#.#.#.###..#..#..#..###..#..#..#..###..#..#..#..###..#..#..#..###..#..#..#..###.#.#.#.
#.#.#.#.#..#..###..#..#..#..###..#..#..#..###..#..#..#..###..#..#..#..###..#..#.#.#.#.#
.#.#.#.###..#..#..#..###..#..#..#..###..#..#..#..###..#..#..#..###..#..#..#..###.#.#.#.
#.#.#.#.###..#...#..#####..#...#..#####..#...#..#####..#...#..#####..#...#..###.#.#.#.#
.#.#.#.#.###..#.#..###.###..#.#..###.###..#.#..###.###..#.#..###.###..#.#..###.#.#.#.#.
#.#.#.#...###..#..###...###..#..###...###..#..###...###..#..###...###..#..###...#.#.#.#
