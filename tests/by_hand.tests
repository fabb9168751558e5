import backpack { Item, Place, Pocket }
import ./pictures { bag_of, drawn, id, item, pocket }

test "an item goes where it's put, even in another's hollow" {
  var bag = bag_of("aaa./a.a./....")
  bag.put(item('b', "###/#.."), Place { x: 1, y: 1, rotation: :upside_down })
  bag.put(item('c', "#"), Place { x: 1, y: 1 })
  expect drawn(bag) == "aaa./acab/.bbb"
  expect bag.get(id('c'))?.place == Place { x: 1, y: 1 } and bag.get(id('z')) is none
}

test "a bad place is refused, with what's wrong" {
  var bag = bag_of("a.. /....")
  stick = item('b', "##")
  expect bag.put(stick, Place { x: 0, y: 0 }) fails :taken_by(97)
  expect bag.put(stick, Place { x: 2, y: 0 }) fails :outside
  expect bag.put(stick, Place { x: 1, y: 1, rotation: :right }) fails :outside
  expect bag.put(item('a', "#"), Place { x: 1, y: 1 }) fails :already_in_bag(97)

  rigid = Item { ..stick, can_rotate: false }
  expect bag.put(rigid, Place { x: 1, y: 0, rotation: :right }) fails :cannot_rotate
  expect drawn(bag) == "a.. /...."
}

test "coordinates far outside the bag are just outside it" {
  var bag = bag_of("..../.a..")
  far = each(-1, 4, Int.min_value(), Int.max_value())
  expect bag.put(item('b', "#"), Place { x: far, y: 0 }) fails :outside
  expect bag.move(id('a'), Place { x: 0, y: far }) fails :outside
  expect bag.at(far, 1) is none and bag.at(1, far) is none
}

test "an item can slide over its own cells, but not another's" {
  var bag = bag_of("aa.b")
  bag.move(id('a'), Place { x: 1, y: 0 })
  expect bag.move(id('a'), Place { x: 2, y: 0 }) fails :taken_by(98)
  expect drawn(bag) == ".aab"
}

test "a pinned item stays until it's unpinned" {
  var bag = bag_of("AA.b")
  expect bag.move(id('A'), Place { x: 1, y: 0 }) fails :is_pinned(65)
  expect bag.remove(id('A')) fails :is_pinned(65)
  bag.set_pinned(id('A'), false)
  expect bag.remove(id('A')) == item('A', "##")
  expect drawn(bag) == "...b"
}

test "an unknown id is refused" {
  var bag = bag_of("a.")
  expect bag.remove(7) fails :not_in_bag(7)
  expect bag.move(7, Place { x: 1, y: 0 }) fails :not_in_bag(7)
  expect bag.set_pinned(7, true) fails :not_in_bag(7)
}

test "a pocket keeps other goods out, and doesn't keep its own in" {
  var bag = bag_of("..../a...", [pocket("q", "#/#/#", 3, 0)])
  expect bag.put(item('b', "##"), Place { x: 2, y: 0 }) fails :reserved
  expect bag.move(id('a'), Place { x: 3, y: 1 }) fails :reserved
  bag.put(item('q', "##"), Place { x: 2, y: 0 })
  bag.move(id('q'), Place { x: 0, y: 0 })
  expect drawn(bag) == "qq../a..."
}

test "a cell in two pockets only takes what both do" {
  var bag = bag_of("...", [pocket("p", "##", 0, 0), pocket("q", "##", 1, 0)])
  expect bag.put(item(each('p', 'q'), "#"), Place { x: 1, y: 0 }) fails :reserved
}

test "a pocket far outside the bag has no effect" {
  far = each(-2, 2, Int.min_value(), Int.max_value())
  place = each(Place { x: far, y: 0 }, Place { x: 0, y: far })
  bag = bag_of("../..", [Pocket { ..pocket("q", "##/##", 0, 0), place }])
  expect bag.fits(item('b', "##/##")).size == 1
}
