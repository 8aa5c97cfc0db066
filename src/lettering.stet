// Guesses how wide a text is, in pixels, since it's the viewer that picks the font. There's a guess
// for each use, as each can put up with a different error. They aren't interchangeable: a label's
// and a sign's also decide where those go.
import unicode

// Shrinks a title or a card's name to fit a width. Its letters keep their own shapes, so nothing
// makes up for a low guess, and this takes each to be a little wider than a usual small letter.
pub fn font_size(text: Str, width: Int, largest: F64) -> Text {
  min(largest, F64(width) / (0.56 * F64(text.char_count()))).to_fixed(1)
}

// A label is short, so an average letter will do. A job's words are known to fit that, and an
// order's are stretched to it.
pub fn label_width(text: Str) -> Int { 6 * text.char_count() }

// A gate's name is stretched to this too, but it can be long and all in capitals or wide letters,
// which an average would crush.
pub fn name_width(name: Str) -> F64 {
  capitals = name.char_list().count(unicode.is_upper)
  F64(max(unicode.display_width(name), 1)) * 5.8 + F64(capitals) * 2.7
}
