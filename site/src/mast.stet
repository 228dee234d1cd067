// A mast, and the places on it where an antenna can go.
import json { Json }

pub const max_height = 500
pub const max_price = 1_000_000

// Whole meters above the foot of a mast.
pub type Height = Int where 1 <= it <= max_height
pub type Price = Int where 0 <= it <= max_price

// A stretch of a mast that other equipment has, including both of its ends.
pub data Span is Json { from: Height, to: Height } where from <= to

// `price` is what each meter of an antenna's height costs, in cable, rigging and rent.
pub data Mast is Json { name: Text, height: Height, price: Price, taken: List<Span> = [] }

pub fn Mast.is_free(self, height: Int) -> Bool {
  claim result
    == (1 <= height <= @height and every span in @taken { height < span.from or height > span.to })

  1 <= height <= @height and not @taken.any(span => span.from <= height <= span.to)
}

// The lowest free position that's at least `least` meters up.
pub fn Mast.lowest_free(self, least: Int) -> Height? {
  claim if result is some(found) { found >= least and @is_free(found) }
  claim every height: Height {
    if height >= least and @is_free(height) { result is some(found) and found <= height }
  }

  for height in max(least, 1)..=@height {
    if @is_free(height) { return height }
  }

  none
}

pub fn Mast.mark_taken(edit self, span: Span) {
  claim self == Mast { ..old self, taken: @taken }
  claim every height: Height {
    @is_free(height) == (old @is_free(height) and not span.from <= height <= span.to)
  }

  if @taken.has(span) { return }
  @taken.push(span)
  @taken.sort_by(it => it.from)
}
