// The board's store of forms. Items that look alike and turn alike share one.

part of board

// An item that may not be in the bag yet, in the board's terms.
pub data Piece { form: Lookup, zone: Size }

pub type Lookup = known(Size) | new(Form)

// A form that has no users stays until another needs its place.
data Usage { fingerprint: u64, users: Size = 0 }

spec fn are_counted(usages: [Usage], form_count: Int, placed: [Placed]) -> Bool {
  usages.size == form_count
    and every form, usage in usages { usage.users == placed.count(each => each.form == form) }
}

pub spec fn Board.is_piece(self, piece: Piece, item: Item) -> Bool {
  piece.zone == zone_of(@kinds, item.kind) and match piece.form {
    :known(index) => index < @forms.size and @forms[index].suits(item)
    :new(form) => form.suits(item) and form.is_for(@width, @height)
  }
}

pub fn Board.piece_for(self, item: Item) -> Piece {
  claim @is_piece(result, item)

  zone = @zone_for(item.kind)
  wanted = fingerprint(item)
  for i, usage in @usages {
    if usage.fingerprint == wanted and @forms[i].suits(item) {
      return Piece { form: :known(i), zone }
    }
  }

  Piece { form: :new(Form(item, @width, @height)), zone }
}

fn fingerprint(item: Item) -> u64 { item.shape.fingerprint() +% u64(Int(item.can_rotate)) }

pub fn Board.form_of(self, piece: Piece) -> read Form {
  match piece.form {
    :known(index) => @forms[index]
    :new(form) => form
  }
}

fn Board.keep(edit self, take form: Form, fingerprint: u64) -> Size {
  proved require form.is_for(@width, @height)
  claim result < @forms.size and @forms[result] == old form

  if @usages.find_where(usage => usage.users == 0) is some(index) {
    // No item's stamps change, since none has this form.
    prove every placed in @placed { placed.form != index }
    @forms[index] = form
    @usages[index].fingerprint = fingerprint
    return index
  }

  @forms.push(form)
  @usages.push(Usage { fingerprint })
  @forms.size - 1
}
