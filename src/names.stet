// Keeps the names of motifs and layers from misleading whoever reads them.
import unicode

// These are drawn as nothing, though Unicode counts them as ordinary symbols, letters or marks.
const blanks: List<Char> = [
  '\u{2800}', '\u{fffc}', '\u{13440}', '\u{13441}', '\u{13442}', '\u{16fe4}', '\u{1d159}',
]

// Whether it's a space, a control character or invisible, none of which a name may hold.
pub fn is_unseen(c: Char) -> Bool {
  c.is_space()
    or unicode.category(c) is :control | :format
    or unicode.is_default_ignorable(c)
    or blanks.has(c)
}
