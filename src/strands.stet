// Takes the contents out of each "(relating to ...)" bracket, so that they and the text around them
// can be read separately. That takes one pass, however deeply the brackets are nested.
import scan { Scanner }
import ./markup { Extent }

// A text or a bracket's contents, in which each such bracket is cut down to "(relating to)".
pub type Strand { pub readonly text: Text = "", pieces: List<Piece> = [] }

// Where a piece of the whole text begins, in a strand and in that text.
data Piece { in_strand: Size, in_whole: Size }

// A bracket that isn't closed holds the rest of the text, and leaves no ")" behind.
pub fn split(text: Str) -> List<Strand> {
  var strands: List<Strand> = [Strand {}]
  var input = scan.new(text), from = 0, current = 0, depth = 0
  var around = List<(Int, Int)>()  // each outer strand, with its own depth of plain brackets
  while not input.is_at_end() {
    _ = input.eat_until_one_of(ascii_set("()"))
    at = input.offset()
    if eat_opening(edit input) {
      strands[current].add(text, Extent { from, to: input.offset() })
      around.push((current, depth))
      (from, current, depth) = (input.offset(), strands.size, 0)
      strands.push(Strand {})
    } else if input.eat("(") {
      depth += 1
    } else if input.eat(")") {
      if depth > 0 {
        depth -= 1
      } else if around.pop() is some(outer) {
        strands[current].add(text, Extent { from, to: at })
        from = at
        (current, depth) = outer
      }
    }
  }

  strands[current].add(text, Extent { from, to: text.size })
  strands
}

fn Strand.add(edit self, whole: Str, extent: Extent) {
  @pieces.push(Piece { in_strand: @text.size, in_whole: extent.from })
  @text.add(extent.of(whole))
}

// Where a byte of the strand is in the whole text.
pub fn Strand.offset_in_whole(self, at: Size) -> Size {
  piece = @pieces[@pieces.partition_point(each => each.in_strand <= at) - 1]
  piece.in_whole + at - piece.in_strand
}

// Reads "(relating to", in any case of letters.
pub fn eat_opening(edit input: Scanner) -> Bool {
  var ahead = input
  if not ahead.eat("(") { return false }
  for word in ["relating", "to"] {
    _ = ahead.eat_chars_while(char => char.is_space())
    next = ahead.eat_chars_while(char => char is 'a'..='z' | 'A'..='Z')
    if not next.equals_no_case_ascii(word) { return false }
  }

  input = ahead
  true
}
