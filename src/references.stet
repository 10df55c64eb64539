// Reads the cross-references in a law's prose, such as "paragraphs (1) and (3) of section 12(b)".
// Each `eat_` function that finds nothing leaves its input where it was.
import scan { Scanner }
import unicode
import ./citation { is_label, label_bytes, max_label_size, max_levels }
import ./markup { Extent }
import ./strands { Strand }
import ./words

pub type Level = section | subsection | paragraph | subparagraph | clause | subclause

// A list gives one of these for each item, so the example above gives 12(b)(1) and 12(b)(3).
pub data Reference {
  level: Level,  // that of the first label
  labels: List<Text>,
  extents: List<Extent>,      // the text of each of its own labels, and then of those after "of"
  shared: List<Extent> = [],  // the text of each label that it takes from an earlier item in a list
  names: List<Extent> = [],   // each word such as "section" that's directly before one of `extents`
  is_other_law: Bool = false,
} where labels.size >= 1

pub Reference is Shown {
  fn text(self) -> Text {
    var parts = @labels.map(label => "({label})")
    if @level is :section { parts[0] = copy @labels[0] }
    "{@level.name} {parts.join("")}"
  }
}

const letters = ascii_set_where(c => c.is_letter())

// References to other laws, such as "section 5 of the Rivers Act" or "15 U.S.C. § 7", are left out
// unless they're asked for.
pub fn find_all(text: Str, with_other_laws: Bool = false) -> List<Reference> {
  var lists = List<(Size, List<Reference>)>()
  for strand in strands.split(text) { lists.append(lists_in(strand, with_other_laws)) }
  lists.sort_by(list => list.0)

  var references = List<Reference>()
  for (_, items) in take lists { references.append(items) }
  references
}

// Each list's references, with where it begins in the whole text.
fn lists_in(strand: Strand, with_other_laws: Bool) -> List<(Size, List<Reference>)> {
  var lists = List<(Size, List<Reference>)>(), input = scan.new(strand.text)
  while not input.is_at_end() {
    start = input.offset()
    if eat_list(edit input) is some(first) {
      is_federal = first.level() is :section and follows_federal_code(strand.text, start)
      var listing = eat_qualifiers(edit input, first) else continue
      is_other_law = is_federal or names_another_law(input, listing.subsection)
      for edit reference in listing.items {
        if is_other_law { reference.is_other_law = true }
        place_in_whole(edit reference.extents, strand)
        place_in_whole(edit reference.shared, strand)
        place_in_whole(edit reference.names, strand)
      }

      listing.items.retain(reference => with_other_laws or not reference.is_other_law)
      if not listing.items.is_empty() {
        lists.push((strand.offset_in_whole(start), take listing.items))
      }
    } else if input.eat_while(letters).is_empty() {
      _ = input.next()
    }
  }

  lists
}

fn place_in_whole(edit extents: [Extent], strand: Strand) {
  for edit extent in extents {
    from = strand.offset_in_whole(extent.from)
    extent = Extent { from, to: from + extent.to - extent.from }
  }
}

// ## The word that begins a reference

table Word     | level: Level {
  section      | :section
  subsection   | :subsection
  subdivision  | :subsection
  paragraph    | :paragraph
  subparagraph | :subparagraph
  clause       | :clause
  subclause    | :subclause
}

// A word as it's used. "paragraph 7(b)(1)" begins with a section's number, so its level is a
// section's.
data Term { word: Word, level: Level, is_plural: Bool, extent: Extent }

fn eat_term(edit input: Scanner) -> Term? {
  from = input.offset()
  (word, is_plural) = try eat_term_word(edit input)
  level: Level = if word is :section or is_at_citation(input) { :section } else { word.level }
  Term { word, level, is_plural, extent: Extent { from, to: input.offset() } }
}

// Also returns whether the word is plural.
fn eat_term_word(edit input: Scanner) -> (Word, Bool)? {
  if input.eat("§") { return (:section, input.eat("§")) }

  var ahead = input
  written = ahead.eat_while(letters).lower_ascii()
  singular = written.trim_suffix("s")
  word: Word = if singular == "sec" and ahead.eat(".") {
    :section
  } else {
    try Word.from_name(singular)
  }

  input = ahead
  (word, written.ends_with("s"))
}

fn next_term(input: Scanner) -> Term? {
  var ahead = input
  skip_space(edit ahead)
  eat_term(edit ahead)
}

// The "section" of a following "of section" or "of this section".
fn term_after_of(input: Scanner) -> Term? {
  var ahead = input
  if not eat_in_any_case(edit ahead, "of") { return none }
  _ = eat_in_any_case(edit ahead, "this")
  next_term(ahead)
}

// True before a section's number with at least one label.
fn is_at_citation(input: Scanner) -> Bool {
  var ahead = input
  skip_space(edit ahead)
  eat_section_number(edit ahead) is not none and eat_label(edit ahead) is not none
}

// ## Where a list stops

type Separator = comma | and_word | or_word | through

// How an item of a list is written.
type Form =
  | number    // "30", which may be a quantity
  | citation  // "7(b)"
  | labels    // "(b)", which takes the rest from the item before it

// What a list's latest "and" or "or" stood before. In "sections 4(a) and (b), 5, and 6", the first
// stands before labels, so it's only that item's.
type Conjunction = absent | before_labels | before_section

// Whether an item belongs to its list. The list stops after the last one that's `:inside`.
type Standing =
  | inside
  | undecided    // It's inside if a later item is.
  | as_previous  // It ends a range, and stands as the item that begins the range does.
  | outside      // So is all that follows it.

table standing_of(
  is_plural: Bool,
  after: Conjunction,
  separator: Separator,
  form: Form,
) -> Standing {
  // "sections 4 and 5" may go on with ", 7(b)" or ", 6, and 8", but not with ", 30 to 60 days".
  true  | :before_section | :comma   | :number              => :undecided
  true  | :before_section | :through | :number              => :as_previous
  true  | :before_section | _        | _                    => :inside

  // In "section 5, 30 days later" the 30 isn't a section, but in "section 5, 30, or 31" it is.
  false | :before_section | :comma   | :number or :citation => :outside
  false | _               | :or_word | :number              => :inside
  false | _               | _        | :number              => :undecided

  // An "and" or an "or" usually comes before the last item, so a comma after it is in doubt.
  _     | :absent         | _        | _                    => :inside
  _     | _               | :comma   | :number or :labels   => :undecided
  _     | _               | _        | _                    => :inside
}

// A range starts a list afresh, unless that's a plural one which has had its own "and" or "or".
table conjunction_after(
  is_plural: Bool,
  earlier: Conjunction,
  separator: Separator,
  form: Form,
) -> Conjunction {
  true | :before_section | _        | _       => :before_section
  _    | _               | :comma   | _       => earlier
  _    | _               | :through | _       => :absent
  _    | _               | _        | :labels => :before_labels
  _    | _               | _        | _       => :before_section
}

fn Reference.form(self) -> Form {
  if @level is not :section or not @shared.is_empty() { return :labels }
  if @labels.size == 1 { :number } else { :citation }
}

// ## Reading a list

// Where the word "subsection" stands to a section's number. A section has room for only one, so
// "subsection (a) of section 7, subsection (b)" is two references.
type SubsectionWord =
  | absent  // "section 7" or "section 7(b)"
  | before  // "subsection (b) of section 7"
  | after   // "section 7, subsection (b)", after which a "thereof" means section 7

data Item { reference: Reference, subsection: SubsectionWord }

// A list of references. Its `subsection` is that of the last section that it has.
data Listing { items: List<Reference>, subsection: SubsectionWord }

fn Listing.level(self) -> Level { @items[0].level }

fn eat_list(edit input: Scanner, subsection: SubsectionWord = :absent) -> Listing? {
  var ahead = input
  term = try eat_term(edit ahead)
  var first = try eat_item(edit ahead, term.level, subsection)
  first.reference.names.push(term.extent)
  input = ahead

  var listing = Listing { items: [take first.reference], subsection: first.subsection }
  listing.eat_later_items(edit input, term.is_plural, subsection)
  if term.word is :subdivision
      and term.level is :subsection
      and term_after_of(input)?.word is some(:subsection) {
    for edit item in listing.items { item.level = :paragraph }
  }

  listing
}

// Reads ahead as far as there are items, and keeps those that `standing_of` puts inside the list.
fn Listing.eat_later_items(
  edit self,
  edit input: Scanner,
  is_plural: Bool,
  subsection: SubsectionWord,
) {
  var ahead = input, inside = @items.size
  var conjunction: Conjunction = :absent
  while eat_separator(edit ahead) is some(separator) {
    item = @eat_next_item(edit ahead, subsection) else break
    form = item.reference.form()
    is_inside = match standing_of(is_plural, conjunction, separator, form) {
      :inside => true
      :undecided => false
      :as_previous => inside == @items.size
      :outside => break
    }

    conjunction = conjunction_after(is_plural, conjunction, separator, form)
    @items.push(take item.reference)
    if is_inside {
      (inside, input, @subsection) = (@items.size, ahead, item.subsection)
    }
  }

  @items.truncate(inside)
}

fn Listing.eat_next_item(self, edit input: Scanner, subsection: SubsectionWord) -> Item? {
  if next_term(input) is not none { return none }  // "sec.7" would otherwise pass for a number.
  if @level() is :section and eat_item(edit input, :section, subsection) is some(item) {
    return item
  }

  Item { reference: try eat_sibling(edit input, @items[@items.size - 1]), subsection: @subsection }
}

fn eat_separator(edit input: Scanner) -> Separator? {
  if input.eat("–") or input.eat("-") { return :through }
  has_comma = input.eat(",")
  if eat_all(edit input, ["and", "/", "or"]) { return :or_word }
  if eat_in_any_case(edit input, "and") { return :and_word }
  if eat_in_any_case(edit input, "or") { return :or_word }
  if eat_in_any_case(edit input, "through") { return :through }
  if not has_comma and eat_in_any_case(edit input, "to") { return :through }
  if has_comma { :comma } else { none }
}

// ## Reading an item

// Reads "12(b)" or "12, subsection (b)" for a section, and "(b)(1)" for anything else.
fn eat_item(edit input: Scanner, level: Level, take subsection: SubsectionWord = :absent) -> Item? {
  var ahead = input, labels = List<Text>(), extents = List<Extent>(), names = List<Extent>()
  skip_space(edit ahead)
  while labels.size < max_levels {
    from = ahead.offset()
    is_number = level is :section and labels.is_empty()
    label = if is_number { eat_section_number(edit ahead) } else { eat_label(edit ahead) }
    labels.push(label else break)
    extents.push(Extent { from, to: ahead.offset() })
    if is_number and subsection is :absent and eat_to_own_subsection(edit ahead) is some(name) {
      names.push(name)
      subsection = :after
    }
  }

  if labels.is_empty() { return none }
  input = ahead

  // In "section 5 or 15 U.S.C. 78", the 15 belongs to the other law's citation.
  is_other_law = level is :section and labels.size == 1 and is_at_federal_code(ahead)
  skip_asides(edit input)
  Item { reference: Reference { level, labels, extents, names, is_other_law }, subsection }
}

// Passes each "inclusive", "et seq." or "(relating to)" that follows an item.
fn skip_asides(edit input: Scanner) {
  loop {
    if eat_bracket(edit input) { continue }
    var ahead = input
    _ = ahead.eat(",")
    if not eat_in_any_case(edit ahead, "inclusive")
        and not eat_all(edit ahead, ["et", "seq", "."]) {
      return
    }

    input = ahead

    // Before anything else, the next comma is left to separate the list's items.
    if not ahead.eat(",") { continue }
    var next = copy ahead
    if eat_bracket(edit next)
        or eat_separator(edit next) is not none
        or ["of", "thereof"].any(word => eat_in_any_case(edit next, word)) {
      input = ahead
    }
  }
}

// Its contents are in another strand.
fn eat_bracket(edit input: Scanner) -> Bool {
  var ahead = input
  skip_space(edit ahead)
  if not strands.eat_opening(edit ahead) or not ahead.eat(")") { return false }
  input = ahead
  true
}

// Passes the ", subsection " of "section 7, subsection (b)", unless the (b) has a section after it,
// or turns out to be a paragraph. Returns where the word is.
fn eat_to_own_subsection(edit input: Scanner) -> Extent? {
  var ahead = input
  skip_asides(edit ahead)
  if not ahead.eat(",") { return none }
  skip_space(edit ahead)

  var after_list = copy ahead
  term = try eat_term(edit ahead)
  if term.level is not :subsection { return none }

  // allow(may-not-terminate): a list of subsections has no section's number, so it doesn't recur.
  listing = try eat_list(edit after_list)
  if listing.level() is :paragraph or term_after_of(after_list)?.level is some(:section) {
    return none
  }

  skip_space(edit ahead)
  input = ahead
  term.extent
}

// A number has a digit in it, which tells it from the next word of "this section applies". One
// period or hyphen joins its parts, but "--" or "..." ends it.
fn eat_section_number(edit input: Scanner) -> Text? {
  var ahead = input, end = input, number = "", joint = ""
  while number.size <= max_label_size and ahead.next() is some(char) {
    if char is 'a'..='z' | 'A'..='Z' | '0'..='9' {
      number.add("{joint}{char}")
      joint = ""
      end = ahead
    } else if joint == "" and (char == '.' or words.is_hyphen(char)) {
      joint = if char == '.' { "." } else { "-" }
    } else {
      break
    }
  }

  if not is_label(number) or not number.bytes.any(byte => byte.is_digit()) { return none }
  input = end
  number
}

fn eat_label(edit input: Scanner) -> Text? {
  var ahead = input
  if not ahead.eat("(") { return none }
  label = ahead.eat_while(label_bytes)
  if not is_label(label) or not ahead.eat(")") { return none }
  input = ahead
  label
}

// After "(a)(1) and", a "(2)" means (a)(2) and a "(b)" means (b). It takes the place of the last
// label that's written in the same style.
fn eat_sibling(edit input: Scanner, previous: Reference) -> Reference? {
  var ahead = input
  item = (try eat_item(edit ahead, :subsection)).reference
  style = style_of(item.labels[0])
  at = try (previous.labels.find_last_where(label => style_of(label) == style)
    else previous.labels.find_last_where(label => style_of(label).case == style.case))
  if at == 0 and previous.level is :section { return none }
  input = ahead
  Reference {
    level: previous.level,
    labels: previous.labels[..at] + item.labels,
    extents: item.extents,
    shared: copy (previous.shared + previous.extents)[..at],
  }
}

type Case = digit | lower | upper
data Style { case: Case, may_be_roman: Bool }

fn style_of(label: Str) -> Style {
  Style {
    case: match label[0] {
      'a'..='z' => :lower
      'A'..='Z' => :upper
      else => :digit
    },
    may_be_roman: words.may_be_roman(label),
  }
}

// ## Lists that are joined by "of"

// Lists that are joined by "of" multiply, so a short text could otherwise give billions.
const max_combinations = 100

// Reads each "of subsection (b)" that follows a list, and puts its labels in front of the items'.
// Returns none, with the input past it, at a senseless one, as in "paragraph (1) of clause (i)".
fn eat_qualifiers(edit input: Scanner, take listing: Listing) -> Listing? {
  while listing.level() is not :section
      and eat_qualifier(edit input, listing.level()) is some(outers) {
    if Int(outers.level()) >= Int(listing.level()) { return none }
    items = outers.items.first_items(max(1, max_combinations / listing.items.size))
      .flat_map(outer => listing.items.map(item => item.within(outer)))
    listing = Listing { items, subsection: outers.subsection }
  }

  listing
}

fn Reference.within(self, outer: Reference) -> Reference {
  Reference {
    level: outer.level,
    labels: outer.labels + @labels,
    extents: @extents + outer.extents,
    shared: @shared + outer.shared,
    names: @names + outer.names,
    is_other_law: outer.is_other_law,
  }
}

fn eat_qualifier(edit input: Scanner, inner: Level) -> Listing? {
  var ahead = input
  if not eat_in_any_case(edit ahead, "of") { return none }
  skip_space(edit ahead)
  outers = try eat_list(edit ahead, if inner is :subsection { :before } else { :absent })
  input = ahead
  outers
}

// ## Other laws

const federal_codes: List<Text> = ["U.S.C.", "U.S.C.A.", "C.F.R.", "USC", "USCA", "CFR"]

// True before "of the Rivers Act", "of title 5", "of that section" or a "thereof" that doesn't
// mean the list's own section.
fn names_another_law(input: Scanner, subsection: SubsectionWord) -> Bool {
  var ahead = input
  if eat_word(edit ahead, "thereof") { return subsection is not :after }
  if not eat_word(edit ahead, "of") { return false }
  if ["title", "that", "such", "said"].any(word => eat_word(edit ahead, word)) { return true }
  _ = eat_word(edit ahead, "the")
  skip_space(edit ahead)
  ahead.peek() is some(first) and unicode.is_upper(first)
}

// True if the last word before `at` is one of `federal_codes`, with at most space between them.
fn follows_federal_code(text: Str, at: Size) -> Bool {
  var before = text[..at], end = at
  while before.next_back() is some(char) and char.is_space() { end = before.size }
  federal_codes.any(
    name => text[..end].ends_with(name) and not words.splits_word(text, end - name.size)
  )
}

// True if the next word is one of `federal_codes`, with at most space before it.
fn is_at_federal_code(input: Scanner) -> Bool {
  var ahead = input
  skip_space(edit ahead)
  federal_codes.any(
    name => ahead.rest.starts_with(name) and not words.splits_word(ahead.rest, name.size)
  )
}

// ## Plain words

fn eat_word(edit input: Scanner, word: Str) -> Bool {
  eat_word_if(edit input, next => next == word)
}

fn eat_in_any_case(edit input: Scanner, word: Str) -> Bool {
  eat_word_if(edit input, next => next.equals_no_case_ascii(word))
}

// Reads a series of words and marks. A word may be in any case, and have space before it.
fn eat_all(edit input: Scanner, parts: [Str]) -> Bool {
  var ahead = input
  for part in parts {
    is_there = if part[0].is_letter() { eat_in_any_case(edit ahead, part) } else { ahead.eat(part) }
    if not is_there { return false }
  }

  input = ahead
  true
}

fn eat_word_if(edit input: Scanner, is_wanted: fn(Str) -> Bool) -> Bool {
  var ahead = input
  skip_space(edit ahead)
  if not is_wanted(ahead.eat_while(letters)) { return false }
  input = ahead
  true
}

fn skip_space(edit input: Scanner) { _ = input.eat_chars_while(char => char.is_space()) }
