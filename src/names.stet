// The name of a member, an effect, a load or a combination. Names are matched exactly, so one with
// a stray space is refused, and doesn't become a second member that looks like the first.
pub type Name = Text
  where is_name(it), "must be 1 to 80 printable characters, with no space at either end"

// A member's name goes in a path, where "." and ".." mean something else.
fn is_name(text: Str) -> Bool {
  1 <= text.char_count() <= 80
    and text.trim() == text
    and text.char_list().all(char => not char.is_unsafe_to_print())
    and text != "."
    and text != ".."
}

expect is_name("Girder 1/2") and is_name("Träger")
expect not is_name(each("", " G1", "G1 ", "G\n1", "G\u{0}1", ".."))
