import system { FakeLog, FakeStdout }

test "the demo shows each way that picking something up can go" {
  var stdout = FakeStdout.new()
  code = with Console = edit stdout, Log = FakeLog.new() { main() }
  expect code == 0
  expect stdout.out.utf8_lossy().lines().filter(line => not line.starts_with(" ")) == [
    "The player has left the backpack like this.",
    "Picked up the arrows.",
    "Picked up the shield, by moving the coin.",
    "Picked up the horseshoe, by moving the boots.",
    "Picked up the tent, by moving the shield and the coin.",
    "No room for the oar: the item is too big for this bag.",
    "No room for the anvil: the bag is 1 cell short.",
    "Picked up the gem.",
  ]
}
