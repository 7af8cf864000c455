// Reads the words and numbers on one line of a design.
import ./geometry { Point }
import ./names
import ./numbers { Positive, max_coordinate }

// Something wrong with a design, in the painter's terms.
pub data Mistake { line_number: Int, message: Text }

pub type Words {
  pub readonly line_number: Int,
  left: Deque<Text>,
  touches_comment: Bool,  // Whether a # comes straight after the last word.
}

// A comma is a word of its own, and # starts a comment.
pub fn Words.new(line: Str, line_number: Int) -> Words {
  var left = Deque<Text>()
  (statement, comment) = line.cut('#')
  spaced = statement.replace(",", " , ")
  for word in spaced.words() { left.push_back(word) }
  Words {
    line_number,
    left,
    touches_comment: comment is not none and statement.trim_end() == statement,
  }
}

pub fn Words.is_at_end(self) -> Bool { @left.is_empty() }

pub fn Words.mistake(self, message: Str) -> Mistake {
  Mistake { line_number: @line_number, message }
}

// Says that the next word isn't what's `wanted`.
pub fn Words.expected(self, wanted: Str) -> Mistake {
  found = if @left.first() is some(word) { "\"{word}\"" } else { "the end of the line" }
  @mistake("expected {wanted}, but found {found}")
}

// Takes `word` if it's next.
pub fn Words.eat(edit self, word: Str) -> Bool {
  is_next = @left.first() is some(next) and next == word
  if is_next { _ = @left.pop_front() }
  is_next
}

// Takes the next word, which `convert` has to accept.
pub fn Words.read<T: Owned>(edit self, wanted: Str, convert: fn(Str) -> T?) -> T {
  word = @left.first() else fail @expected(wanted)
  value = convert(word) else fail @expected(wanted)
  _ = @left.pop_front()
  value
}

pub fn Words.skip(edit self, word: Str) {
  if not @eat(word) { fail @expected("\"{word}\"") }
}

pub fn Words.finish(self) {
  if not @is_at_end() { fail @expected("the end of the line") }
}

// The name of a motif or a layer. It's a word that starts with an ASCII letter, or with any visible
// character outside ASCII, such as é or ½.
pub fn Words.name(edit self, what: Str) -> Text {
  if @left.first() is some(word) and word.chars.first_where(names.is_unseen) is some(unseen) {
    code = "U+{Int(unseen).hex(4).upper_ascii()}"
    fail @mistake("a name can't hold {code}, which is a space, a control character or invisible")
  }

  name = @read("a {what}'s name", word => if word[0].is_letter() or word[0] >= 0x80 {
    "{word}"
  } else {
    none
  })

  if @is_at_end() and @touches_comment {
    fail @mistake("a name can't hold #, and a comment after it needs a space")
  }

  name
}

// Reads a whole number that's at least `low`.
pub fn Words.number(edit self, what: Str, low: Int) -> Int {
  wanted = "{what} (a whole number from {low} to {max_coordinate})"
  @read(wanted, word => if word.to_int() is some(n) and low <= n <= max_coordinate {
    n
  } else {
    none
  })
}

pub fn Words.positive(edit self, what: Str) -> Positive { @number(what, 1) }

pub fn Words.point(edit self) -> Point {
  x = @number("the x of a point such as 3,4", -max_coordinate)
  @skip(",")
  Point { x, y: @number("the y of a point such as 3,4", -max_coordinate) }
}

// Reads a number such as 6 or 6.5, and returns twice its value.
pub fn Words.halves(edit self, what: Str) -> Int {
  @read("{what} (a number such as 6 or 6.5)", word => {
    whole = try word.trim_suffix(".5").to_int()
    if not -max_coordinate <= whole <= max_coordinate { return none }
    half = if word.starts_with("-") { -1 } else { 1 }
    2 * whole + if word.ends_with(".5") { half } else { 0 }
  })
}
