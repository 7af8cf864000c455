// Keeps the names of motifs and layers from misleading whoever reads them.
import unicode

// These are drawn as nothing, though Unicode counts them as ordinary symbols, letters or marks.
const blanks: List<Char> = [
  '\u{2800}', '\u{fffc}', '\u{13440}', '\u{13441}', '\u{13442}', '\u{16fe4}', '\u{1d159}',
]

// Whether it's a space, a control character or invisible, none of which a name may hold.
pub fn is_unseen(c: Char) -> Bool {
  c.is_space()
    or unicode.category(c) is :control | :format
    or unicode.is_default_ignorable(c)
    or blanks.has(c)
}

// What a name is looked up by. Two names have the same key just if they differ only in whether
// their accents are composed.
pub type NameKey { decomposed: Text }

pub fn NameKey.new(name: Str) -> NameKey {
  if name.is_ascii() { return NameKey { decomposed: name } }

  var decomposed = "", pending = ""
  for c in name.chars {
    if is_kept_whole(c) {
      decomposed.add("{unicode.nfd(pending)}{c}")
      pending.clear()
    } else {
      pending.push_char(c)
    }
  }

  NameKey { decomposed: decomposed + unicode.nfd(pending) }
}

// NFD does more than take accents off their letters. It splits Korean syllables, and swaps some
// characters for look-alikes, such as the ohm sign for omega. Those have to stay different.
fn is_kept_whole(c: Char) -> Bool {
  c is '\u{ac00}'..='\u{d7a3}' or (unicode.nfc("{c}").char_list() is [other] and other != c)
}
