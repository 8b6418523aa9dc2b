// The name of a member, an effect, a load, an action or a combination. Names are matched exactly,
// so one with a stray space is refused, and doesn't become a second member that looks like the
// first. There's one rule for every name, saved or new, and there are stricter ones for new names
// alone. A bridge's name has a type of its own, in bridges.stet, and shares just the rule for a new
// name's ends.
import error
import unicode

// ## Saved names

// Saved names are read as this type, so it can't be made stricter.
pub type Name = Text
  where suits_saved_name(it), "must be 1 to 80 printable characters, with no space at either end"

fn suits_saved_name(text: Str) -> Bool {
  1 <= text.char_count() <= 80
    and text.trim() == text
    and text.char_list().all(char => not char.is_unsafe_to_print())
    and text != "."
    and text != ".."
}

expect suits_saved_name("Girder 1/2") and suits_saved_name("Träger")
expect not suits_saved_name(each("", " G1", "G1 ", "G\n1", "G\u{0}1", ".."))

// ## New names

// Returns why a new upload can't have this name.
pub fn flaw_in_new_name(name: Name) -> error.Sentence? {
  if ends_suit_new_name(name) { return none }
  "can't begin or end with a space or an invisible character, such as a no-break space"
}

// The same for a member or an effect. A drill-down has those in its path, where the server refuses
// what a proxy might read as another path, even if it's escaped.
pub fn flaw_in_new_path_name(name: Name) -> error.Sentence? {
  if name.split('/').has("") { return "can't have a / at either end, or two together" }
  if name.split_in(path_marks).any(part => part is "." | "..") {
    return "can't have . or .. on its own beside a slash or a semicolon"
  }

  // The server takes this for a part of a path that it couldn't decode.
  if name == "\u{fffd}" {
    return "can't be just U+FFFD, which stands for a character that was read in the wrong encoding"
  }

  flaw_in_new_name(name)
}

const path_marks = ascii_set(`/\;`)

// Neither end is invisible, apart from one variation selector that does something.
pub fn ends_suit_new_name(text: Str) -> Bool {
  shown = without_last_selector(text)
  unicode.trim_where(shown, is_invisible) == shown
}

// A variation selector picks the shape of the character before it, as in an emoji or a kanji. It
// does nothing to an ASCII one on its own, so there it stays.
fn without_last_selector(text: Str) -> Str {
  var rest = text
  last = rest.next_back() else return text
  if is_selector(last) and not rest.bytes.last_items(1).is_ascii() { rest } else { text }
}

fn is_selector(char: Char) -> Bool {
  char is '\u{180b}'..='\u{180d}' | '\u{180f}' | '\u{fe00}'..='\u{fe0f}' | '\u{e0100}'..='\u{e01ef}'
}

fn is_invisible(char: Char) -> Bool {
  char.is_space()
    or unicode.category(char) == :control
    or unicode.is_default_ignorable(char)
    or is_other_blank(char)
}

// Unicode doesn't call these ignorable, but they show nothing.
table is_other_blank(char: Char) -> Bool {
  '\u{2800}'                 => true  // Braille's empty cell
  '\u{fff9}'..='\u{fffc}'    => true  // where an annotation or a picture was
  '\u{13430}'..='\u{13442}'  => true  // the layout of hieroglyphs
  '\u{16fe4}' or '\u{1d159}' => true  // fillers in Khitan and in music
  else                       => false
}
