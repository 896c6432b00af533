import ./strain

type Column = Int where 0 <= it < 2
type Storey = Int where 0 <= it < 3

// It's a storey tall, on a grid that's small enough for props to meet and to stack.
data Upright { foot: Column, head: Column, storey: Storey, is_prop: Bool }

fn Upright.piece(self) -> Piece {
  material: piece.Material = if @is_prop { :prop } else { :iron }
  piece.member(material, (@foot * 6, @storey), (@head * 6, @storey + 1))
}

// Whether each end of that piece is on the ground, or meets another one of `others`.
fn is_wedged(index: Size, pieces: [Piece], others: fn(Piece) -> Bool) -> Bool {
  (foot, head) = pieces[index].ends()
  rest = pieces[..index] + pieces[index + 1..]
  [foot, head].all(end => end.level == 0 or rest.any(it => others(it) and it.touches(end)))
}

test "gathering takes no prop that's at work, and leaves none with a bare end" (
  uprights: List<Upright>,
) {
  before = uprights.first_items(8).map(it => it.piece())
  var after = copy before
  gather_idle(edit after)

  (was_grounded, is_grounded) = (strain.grounded(before), strain.grounded(after))
  for i, piece in before {
    if not piece.is_prop() {
      expect is_grounded[i] == was_grounded[i]
    } else if after[i].is_standing() {
      expect is_wedged(i, after, it => it.is_standing())
    } else {
      expect not is_wedged(i, before, it => not it.is_prop())
    }
  }
}
