// Lets a test write a bag as a picture. Each letter is an item, whose id is the letter's code, and
// a capital is a pinned one. A dot is an empty cell, and a space isn't part of the bag.

import backpack { Bag, Item, Place, Pocket, Shape }
import ../bench/common/shapes { shape }

pub fn id(letter: u8) -> Int { Int(letter) }

pub fn item(letter: u8, picture: Str) -> Item {
  Item { id: id(letter), shape: shape(picture), kind: kind(letter) }
}

// These are plain goods, with a number for an id.
pub fn goods(number: Int, picture: Str = "#") -> Item { Item { id: number, shape: shape(picture) } }

// A place in the top row.
pub fn column(x: Int) -> Place { Place { x, y: 0 } }

fn kind(letter: u8) -> Text { "{Char(letter)}" }

pub fn pocket(kind: Str, picture: Str, x: Int, y: Int) -> Pocket {
  Pocket { shape: shape(picture), place: Place { x, y }, kinds: [kind] }
}

// An item's kind is its letter.
pub fn bag_of(picture: Str, pockets: [Pocket] = []) -> Bag {
  var bag = Bag(shape_of_marks(picture, mark => mark != ' '), pockets)
  for letter in letters_in(picture) {
    bag.put(Item { ..item_in(picture, letter), kind: kind(letter) }, place_in(picture, letter))
    bag.set_pinned(id(letter), letter is 'A'..='Z')
  }

  bag
}

// Here the items are plain goods, and none is pinned. They come in alphabetically, small letters
// first. Those in `upright` can't turn.
pub fn plain_bag_of(picture: Str, upright: Str = "") -> Bag {
  var bag = Bag(shape_of_marks(picture, mark => mark != ' '))
  for letter in letters_in(picture).sorted_by(letter => (letter < 'a', letter)) {
    can_rotate = not upright.has(letter)
    bag.put(Item { ..item_in(picture, letter), can_rotate }, place_in(picture, letter))
  }

  bag
}

fn letters_in(picture: Str) -> List<u8> {
  Set.of(picture.bytes.filter(mark => mark.is_letter())).keys()
}

fn item_in(picture: Str, letter: u8) -> Item {
  Item { id: id(letter), shape: shape_of_marks(picture, mark => mark == letter) }
}

fn place_in(picture: Str, letter: u8) -> Place {
  rows = picture.split('/').list()
  x = rows.filter_map(row => row.find(letter)).min() else panic("the letter is in a row")
  y = rows.find_where(row => row.has(letter)) else panic("the letter is in a row")
  Place { x, y }
}

fn shape_of_marks(picture: Str, is_cell: fn(u8) -> Bool) -> Shape {
  var marks = ""
  for mark in picture.bytes {
    marks.push(if mark == '/' { '/' } else if is_cell(mark) { '#' } else { '.' })
  }

  shape(marks)
}

pub fn drawn(bag: Bag) -> Text {
  var picture = ""
  for y in 0..bag.layout.outline.height {
    if y > 0 { picture.push('/') }
    for x in 0..bag.layout.outline.width {
      picture.add(match bag.at(x, y) {
        some(entry) => "{Char(u8(entry.item.id))}"
        none => if bag.layout.outline.has(x, y) { "." } else { " " }
      })
    }
  }

  picture
}
