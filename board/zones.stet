// Works out which cells a bag has, and which of them each kind of item may cover.

import ../proofs/numbered { covers, is_in_bag, is_unreserved, takes }
import ../rules { Layout, Pocket }
import ../shape { Length, Shape, fills_its_box, numbering }
import ./mask { Mask, margin }

// The cells that one kind of item may cover, and those of them that are in pockets.
pub data Zone { allowed: Mask, pockets: Mask }

// A rough set of zones. Zone 0 has the first bit, and if there are more than seven others, some
// share one.
pub type ZoneSet = u8

pub const zones_told_apart = 8
pub const every_zone: ZoneSet = 0xff

pub fn zone_set(zone: Size) -> ZoneSet {
  claim zone == 0 or (result & 1) == 0

  u8(1) << if zone < zones_told_apart { zone } else { 1 + zone % (zones_told_apart - 1) }
}

pub spec fn is_outline(cells: Mask, outline: Shape) -> Bool {
  every cell: Int {
    cells.holds(cell) == is_in_bag(outline, cell)
      and (cell < outline.width * outline.height or not cells.holds(cell))
  }
}

pub fn cells_in_outline(outline: Shape) -> Mask {
  claim is_outline(result, outline) and outline.width * outline.height <= result.size() <= 1 << 60

  var cells = Mask.new(outline.width * outline.height + margin)
  if outline.area == outline.width * outline.height {
    proof fills_its_box(outline)
    cells.add_first(outline.area)
    return cells
  }

  prove every n: Int {
    if is_in_bag(outline, n) { n < outline.width * outline.height }
  }

  for cell in outline.cells(:upright, outline.width) {
    invariant every n: Int {
      if _rest.is_left(n) { is_in_bag(outline, n) }
    }

    invariant every n: Int {
      cells.holds(n) == (is_in_bag(outline, n) and not _rest.is_left(n))
    }

    cells.add(cell)
  }

  cells
}

pub spec fn lists_kinds(kinds: [Text], pockets: [Pocket]) -> Bool {
  every pocket in pockets {
    every kind in pocket.kinds { kinds.has(kind) }
  }
}

pub fn kinds_in(pockets: [Pocket]) -> List<Text> {
  claim lists_kinds(result, pockets)

  Set.of(pockets.flat_map(pocket => pocket.kinds)).keys()
}

// Zone 0 is for the kinds that no pocket takes, and zone i + 1 is for kinds[i].
pub spec fn kind_of(kinds: [Text], zone: Int) -> Text? { kinds.get(zone - 1) }

pub spec fn is_zone(
  zone: Zone,
  kind: Text?,
  pockets: [Pocket],
  cells: Mask,
  width: Length,
) -> Bool {
  zone.allowed.size() == cells.size() and every cell: Int {
    zone.allowed.holds(cell) == (cells.holds(cell) and is_unreserved(pockets, kind, width, cell))
  }
}

pub fn zones_of(layout: Layout, cells: Mask, kinds: [Text]) -> List<Zone> {
  proved require is_outline(cells, layout.outline)
  claim result.size == kinds.size + 1
  claim every i, zone in result {
    is_zone(zone, kind_of(kinds, i), layout.pockets, cells, layout.outline.width)
  }

  claim every zone in result {
    every cell: Int {
      if zone.pockets.holds(cell) { zone.allowed.holds(cell) }
    }
  }

  claim every cell: Int { not result[0].pockets.holds(cell) }

  (width, height) = (layout.outline.width, layout.outline.height)
  var zones = List.filled(kinds.size + 1, Zone { allowed: cells, pockets: cells.emptied() })
  for done, pocket in layout.pockets {
    invariant every i, zone in zones {
      zone.pockets.size() == cells.size()
        and is_zone(zone, kind_of(kinds, i), layout.pockets[..done], cells, width)
    }

    invariant every cell: Int { not zones[0].pockets.holds(cell) }

    reserved = cells_of(pocket, width, height)
    for i, edit zone in zones {
      invariant every k, each in zones {
        each.pockets.size() == cells.size()
          and is_zone(
            each,
            kind_of(kinds, k),
            layout.pockets[..if k < i { done + 1 } else { done }],
            cells,
            width,
          )
      }

      invariant every cell: Int { not zones[0].pockets.holds(cell) }

      if i > 0 and pocket.kinds.has(kinds[i - 1]) {
        zone.pockets.add_all(reserved)
      } else {
        zone.allowed.remove_all(reserved)
      }
    }
  }

  for edit zone in zones { zone.pockets.keep_only(zone.allowed) }
  zones
}

// A pocket may overhang the bag, or lie far outside it.
fn cells_of(pocket: Pocket, width: Length, height: Length) -> Mask {
  claim every cell in 0..width * height {
    result.holds(cell) == covers(pocket.shape, pocket.place, width, cell)
  }

  var cells = Mask.new(width * height + margin)
  Pocket { shape, place, .. } = pocket
  prove every cell in 0..width * height {
    if covers(shape, place, width, cell) {
      cell / width < height
        and 0 <= cell % width - place.x < shape.turned_width(place.rotation)
        and 0 <= cell / width - place.y < shape.turned_height(place.rotation)
    }
  } by {
    unfold shape.holds(cell % width - place.x, cell / width - place.y, place.rotation)
  }

  if place.x >= width or place.y >= height { return cells }
  for y in max(place.y, 0)..min(place.y + shape.turned_height(place.rotation), height) {
    for x in max(place.x, 0)..min(place.x + shape.turned_width(place.rotation), width) {
      invariant every cell in 0..width * height {
        cells.holds(cell)
          == ((cell / width < y or (cell / width == y and cell % width < x))
            and covers(shape, place, width, cell))
      }

      if shape.has(x - place.x, y - place.y, place.rotation) { cells.add(y * width + x) }
    }
  }

  cells
}

// Returns, for each cell, the zones that may use it. That's `every_zone` outside the pockets.
pub fn zones_by_cell(zones: [Zone], cells: Mask, cell_count: Size) -> List<ZoneSet> {
  proved require zones.size > 0 and every cell: Int { not zones[0].pockets.holds(cell) }
  claim result.size == cell_count
  claim every cell, set in result {
    if set == every_zone and cells.holds(cell) { zones[0].allowed.holds(cell) }
  }

  var open_to = List.filled(cell_count, every_zone), reserved = copy cells
  reserved.remove_all(zones[0].allowed)
  for cell in reserved.cells() {
    invariant every n, set in open_to {
      if reserved.holds(n) { _rest.is_left(n) or set == 0 }
    }

    open_to[cell] = 0
  }

  for i, zone in zones {
    invariant every n, set in open_to {
      if reserved.holds(n) { (set & 1) == 0 }
    }

    for cell in zone.pockets.cells() {
      invariant every n: Int {
        if _rest.is_left(n) { i > 0 }
      }

      open_to[cell] |= zone_set(i)
    }
  }

  open_to
}

pub spec fn zone_of(kinds: [Text], kind: Text) -> Int {
  (kinds.find_where(each => each == kind) else -1) + 1
}

pub spec fn are_zones(
  zones: [Zone],
  kinds: [Text],
  open_to: [ZoneSet],
  pockets: [Pocket],
  cells: Mask,
  width: Length,
) -> Bool {
  opaque

  lists_kinds(kinds, pockets)
    and zones.size == kinds.size + 1
    and (every i, zone in zones {
      is_zone(zone, kind_of(kinds, i), pockets, cells, width) and every cell: Int {
        if zone.pockets.holds(cell) { zone.allowed.holds(cell) }
      }
    })
    and every cell, set in open_to {
      if set == every_zone and cells.holds(cell) { zones[0].allowed.holds(cell) }
    }
}

pub proof fn finds_its_zone(
  zones: [Zone],
  kinds: [Text],
  open_to: [ZoneSet],
  pockets: [Pocket],
  cells: Mask,
  width: Length,
  kind: Text,
) {
  require are_zones(zones, kinds, open_to, pockets, cells, width)

  spec number = zone_of(kinds, kind)
  claim 0 <= number < zones.size and is_zone(zones[number], kind, pockets, cells, width)
  claim every cell: Int {
    if zones[number].pockets.holds(cell) { zones[number].allowed.holds(cell) }
  }

  claim every cell, set in open_to {
    if set == every_zone and cells.holds(cell) { is_unreserved(pockets, kind, width, cell) }
  }

  unfold are_zones(zones, kinds, open_to, pockets, cells, width)
  prove every pocket in pockets { takes(pocket, kind) == takes(pocket, kind_of(kinds, number)) }
}
