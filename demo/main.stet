// An adventurer picks up loot until the backpack really has no room. Each item is drawn as the
// first letter of its name, in capitals if it's pinned, and a ~ is an empty cell of the quiver.

import backpack { Bag, Item, Place, Pocket, Shape }

// An item's id is its position here.
table Loot  | picture: Str    | kind: Str {
  lantern   | "#\n#"          | ""
  coin      | "#"             | ""
  boots     | "#.\n##"        | ""
  potion    | "#\n#"          | ""
  arrows    | "#\n#\n#"       | "ammo"
  shield    | "###\n###\n.#." | ""
  horseshoe | "#.#\n###"      | ""
  tent      | "###\n###"      | ""
  oar       | "########"      | ""
  anvil     | "##\n##"        | ""
  gem       | "#"             | ""
}

fn item_for(loot: Loot) -> Item {
  Item { id: Int(loot), shape: Shape.parse(loot.picture), kind: loot.kind }
}

fn draw(bag: Bag) {
  outline = bag.layout.outline
  for y in 0..outline.height {
    var line = " "
    for x in 0..outline.width { line.add(" {mark(bag, x, y)}") }
    Console.print(line.trim_end())
  }
}

fn mark(bag: Bag, x: Int, y: Int) -> Text {
  if bag.at(x, y) is some(entry) {
    letter = Loot.all[entry.item.id].name[..1]
    return if entry.is_pinned { letter.upper_ascii() } else { letter }
  }

  if not bag.layout.outline.has(x, y) { " " } else if x == 6 { "~" } else { "." }
}

fn pick_up(edit bag: Bag, loot: Loot) {
  plan = bag.add(item_for(loot)) catch refusal {
    Console.print("No room for the {loot.name}: {refusal}.")
    return
  }

  moved = plan.moves.map(move => "the {Loot.all[move.id].name}").join(" and ")
  Console.print("Picked up the {loot.name}{if moved == "" { "" } else { ", by moving {moved}" }}.")
  draw(bag)
}

fn main() {
  outline = Shape.parse("#######\n#######\n#######\n#######\n.####..")
  quiver = Pocket { shape: Shape.rectangle(1, 4), place: Place { x: 6, y: 0 }, kinds: ["ammo"] }
  var bag = Bag(outline, [quiver])

  bag.put(item_for(:lantern), Place { x: 0, y: 0 })
  bag.set_pinned(Int(Loot.lantern), true)
  bag.put(item_for(:coin), Place { x: 2, y: 1 })
  bag.put(item_for(:boots), Place { x: 4, y: 1 })
  bag.put(item_for(:potion), Place { x: 2, y: 3 })
  Console.print("The player has left the backpack like this.")
  draw(bag)

  for loot in Loot.all[Int(Loot.arrows)..] { pick_up(edit bag, loot) }
}
