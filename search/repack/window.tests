import random

test "each corner costs what the items under the stamp do, counting each once" (seed: u64) {
  var rng = random.new(seed), window = Window(9)
  costs = List.filled_by(9, _ => rng.below(100))
  grid = List.filled_by(200, _ => u32(rng.below(9)))

  // The second stamp would show anything that the first had left behind.
  for _ in 0..2 {
    stamp = [(rng.next() & rng.next() & rng.next()) | (u64(1) << 63), u64(rng.below(8))]
    corners = List.filled_by(1 + rng.below(60), _ => Size(rng.below(134))).sorted()
    var visited = List<(Size, Int)>()
    window.set_stamp(stamp)
    window.slide(grid, costs, corners, (at, cost) => visited.push((at, cost)))
    expect visited == corners.map(at => {
      under = Set.of(cells_in(stamp).map(cell => grid[at + cell]))
      (at, under.keys().sum(number => costs[number]))
    })
  }
}
