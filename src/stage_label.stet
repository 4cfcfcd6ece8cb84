// A stage's name in a column. Stages often differ only at the end, as in "Probe 1" and "Probe 2".
import unicode
import extra/term_ui as ui
import extra/tui { Style }

const kept_characters = 4

pub fn show(name: Str, style: Style) {
  ui.with_size(height: :fixed(1), (width, _) => ui.label(cut_in_middle(name, width), style: style))
}

// The last characters have the first call on the room, then the ellipsis, and then the start.
fn cut_in_middle(name: Str, width: Size) -> Text {
  if tui.display_width(name) <= width { return name }

  // A tab's width would change with the cut.
  plain = name.replace("\t", " ")
  var cut = plain.size, room = width
  for _ in 0..kept_characters {
    if cut == 0 { break }
    earlier = unicode.grapheme_start(plain, cut - 1)
    needed = tui.display_width(plain[earlier..cut])
    if needed > room { break }
    (cut, room) = (earlier, room - needed)
  }

  tui.truncate(plain[..cut], room) + plain[cut..]
}
