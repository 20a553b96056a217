// Helpers for tests that play an evening by typing.
import ./game { Game }
import ./score { Side }
import ./spill { Subject }
import ./transcript { Line }

pub fn as_text(lines: [Line]) -> Text {
  lines.flat_map(line => line.rows()).map(row => row.trim()).join(" ")
}

// Returns the reply as one line of text.
pub fn hear(edit evening: Game, typed: Str) -> Text { as_text(evening.respond(typed)) }

// The lines of the script have slashes between them.
pub fn after(seed: Int, script: Str) -> Game {
  var evening = Game(seed)
  for typed in script.split('/') { _ = evening.respond(typed) }
  evening
}

pub fn after_spills(seed: Int, spills: Int) -> Game {
  after(seed, List.filled(spills, "spill").join("/"))
}

// The player's estimate and hers, for the round on the floor.
pub fn estimates(evening: Game) -> Text {
  Side.all.map(side => evening.record.chalked(evening.record.round(), side).figure()).join(" to ")
}

// The player's estimate and hers, as `score` shows them, and who is closer.
pub fn standing(edit evening: Game) -> (Text, Text, Side?) {
  figures = hear(edit evening, "score").split_text("pi = ").map(part => copy part.cut(',').0)
  (figures[1], figures[2], evening.record.leader())
}

// The subjects of the rulings that the line holds her to.
pub fn subjects_held(game: Game, typed: Str) -> List<Subject> {
  var quoted = copy game
  _ = quoted.respond(typed)
  quoted.record.book
    .filter(ruling => not game.record.book.has(ruling))
    .map(ruling => ruling.excuse.subject)
}
