// The lines of an evening, and how they look on the screen.
import unicode
import unicode/wrapping

pub type Line =
  | gap
  | narration(Text)
  | dishwasher(Text)
  | figures(Text)  // This is already laid out, so it isn't wrapped.

const screen_width = 78

fn wrapped(text: Str, indent: Str) -> List<Text> {
  var rows = wrapping.at_spaces(
    text,
    F64(screen_width - indent.size),
    part => F64(unicode.display_width(part)),
  )
  for at in 1..rows.size { rows[at] = "{indent}{rows[at]}" }
  rows
}

pub fn Line.rows(self) -> List<Text> {
  match self {
    :gap => [""]
    :narration(text) => wrapped(text, "")
    :dishwasher(text) => wrapped("Emil: {text}", "    ")
    :figures(text) => ["  {text}"]
  }
}

expect Line.narration("pasta ".repeat(14).trim()).rows().map(row => row.size) == [77, 5]
