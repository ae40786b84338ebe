// Finds text that was typed in two ways, and shows the difference.
import unicode

// The positions of the first spelling that differs from an earlier one only in capitals or white
// space, and of the earliest that it differs from so. The earlier comes first.
pub fn first_clash(spellings: [Text]) -> (Size, Size)? {
  spaced = spellings.map(spelling => unicode.words(spelling).join(" "))
  var seen = Set<Text>(), by_outline = Map<Text, List<Size>>()
  for later, spelling in spellings {
    if not seen.add(spelling) { continue }
    edit similar = by_outline.get_or_insert(outline(spaced[later]), [])
    for earlier in similar {
      if is_same_but_for_case(spaced[earlier], spaced[later]) { return (earlier, later) }
    }

    similar.push(later)
  }

  none
}

// Texts that are the same but for case have one outline, so only those need to be compared. No such
// key can settle it: "KIR" is the capitals of both "kir" and the Turkish "kır", which differ.
fn outline(text: Str) -> Text {
  dot_above = "\u{307}"  // Folding İ leaves one.
  unicode.upper(unicode.fold_full(text)).replace(dot_above, "")
}

fn is_same_but_for_case(a: Str, b: Str) -> Bool {
  var in_a = 0, in_b = 0
  while a.bytes.decode_char(in_a) is some((x, x_size))
      and b.bytes.decode_char(in_b) is some((y, y_size)) {
    if unicode.fold_char(x) == unicode.fold_char(y) {
      in_a += x_size
      in_b += y_size
    } else if recased_size(x, b[in_b..]) is some(size) {
      in_a += x_size
      in_b += size
    } else {
      in_a += recased_size(y, a[in_a..]) else return false
      in_b += y_size
    }
  }

  in_a == a.size and in_b == b.size
}

// If the text starts with this letter in the other case, the bytes that it takes there. This finds
// the pairs that folding a letter misses, such as ß and SS, ı and I, or İ and i.
fn recased_size(letter: Char, text: Str) -> Size? {
  forms = [unicode.upper("{letter}"), unicode.lower("{letter}"), "{unicode.lower_char(letter)}"]
  forms.first_where(form => text.starts_with(form))?.size
}

// The text in quotes, with an escape for any white space but a plain space.
pub fn quoted(text: Str) -> Text {
  var shown = ""
  for c in text.chars {
    shown.add(match c {
      '"' | '\\' => "\\{c}"
      '\t' => "\\t"
      '\n' => "\\n"
      '\r' => "\\r"
      else => if unicode.is_printable(c) { "{c}" } else { "\\u\{{Int(c).hex(4)}}" }
    })
  }

  "\"{shown}\""
}
