// Asks the searches for room, and puts what they find in the caller's terms.

part of backpack

// The reason is true, and is one that counting the cells allows.
spec fn Bag.may_refuse(self, item: Item, reason: Refusal) -> Bool {
  is_true_reason(reason, @layout, @entries, item) and @count_agrees(reason, item)
}

spec fn Bag.count_agrees(self, reason: Refusal, item: Item) -> Bool {
  opaque

  any form: Form {
    form.suits(item) and agrees_with_count(reason, @board, Newcomer {
      form,
      zone: zone_of(@board.kinds, item.kind),
    })
  }
}

fn Bag.arrange(self, item: Item, piece: Piece, limits: Limits) -> Arrangement {
  proved require @board.is_piece(piece, item)
  claim if goes_straight_in(@layout, @entries, item) { succeeds and result.moves.is_empty() }

  if @find(item.id) is not none { fail ItemError.already_in_bag(item.id) }
  form = @board.form_of(piece)
  proof @board.fit_is_clear(form, item, @board.free)
  find_room(@board, Newcomer { form, zone: piece.zone }, limits, proof_only(item))
}

fn Bag.arrange_freely(self, item: Item, piece: Piece, limits: RepackLimits) -> Arrangement {
  proved require @board.is_piece(piece, item)

  @arrange(item, piece, limits.for_two_moves()) catch Refusal(:too_scattered | :out_of_steps) {
    new = Newcomer { form: @board.form_of(piece), zone: piece.zone }
    found = search_further(@board, new, limits.max_repack_steps) catch _ {
      fail Refusal.out_of_steps
    }

    found else fail Refusal.no_arrangement
  }
}

fn Bag.plan_for(self, form: Form, arrangement: Arrangement) -> Plan {
  claim describes(result.moves, arrangement, @entries)

  moves = arrangement.moves.map(((index, spot)) => Move {
    id: @entries[index].item.id,
    from: @entries[index].place,
    to: @board.place_of(@board.forms[@board.placed[index].form], spot),
  })

  Plan { place: @board.place_of(form, arrangement.spot), moves }
}
