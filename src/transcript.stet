// The lines of an evening, and how they look on the screen.
import unicode
import unicode/wrapping
import ./mood { Mood }

pub type Line =
  | gap
  | narration(Text)
  | cook(Mood, Text)
  | dishwasher(Text)
  | figures(Text)  // This is already laid out, so it isn't wrapped.

const screen_width = 78

fn wrapped(text: Str, indent: Str) -> List<Text> {
  var rows = wrapping.at_spaces(
    text,
    F64(screen_width - indent.size),
    part => F64(unicode.display_width(part)),
  )
  for at in 1..rows.size { rows[at] = "{indent}{rows[at]}" }
  rows
}

pub fn Line.rows(self) -> List<Text> {
  match self {
    :gap => [""]
    :narration(text) => wrapped(text, "")
    :cook(mood, text) => wrapped("Ottavia ({mood.name}): {text}", "    ")
    :dishwasher(text) => wrapped("Emil: {text}", "    ")
    :figures(text) => ["  {text}"]
  }
}

// Makes the player's own words safe to print back.
pub fn printable(typed: Str) -> Text {
  var shown = ""
  for c in typed.trim().chars {
    shown.push_char(if c.is_unsafe_to_print() { ' ' } else { c })
  }

  shown
}

expect printable(" so\u{1b}[2Jgood ") == "so [2Jgood"
expect Line.narration("pasta ".repeat(14).trim()).rows().map(row => row.size) == [77, 5]
