// The dishwasher reads out his tally, and sets it against the chalkboard.
import ./contest { Contest }
import ./score { Count, Side }
import ./tally { Entry }
import ./transcript { Line }

// How far other ways of getting pi miss it, in ten-thousandths.
const twenty_two_sevenths_miss = 13
const hexagon_miss = 1416

fn name(winner: Side?) -> Str { winner?.title else "tie" }

fn row(cells: [Text]) -> Line {
  :figures(cells.map(cell => cell.pad_end(11)).join("").trim_end())
}

fn round_row(round: Int, entry: Entry, chalked_to: Side?) -> Line {
  row([
    "{round}",
    entry.player.figure(),
    entry.cook.figure(),
    name(entry.winner()),
    name(chalked_to),
  ])
}

fn night_row(night: Entry) -> Line {
  row(["All night", night.player.figure(), night.cook.figure(), name(night.winner())])
}

// Having no estimate is the worst miss of all.
fn badness(count: Count) -> Int { count.miss() else Int.max_value() }

// The worst that can truthfully be said of this side's evening.
fn embarrassment(record: Contest, entries: [Entry], side: Side) -> Text {
  who = if side == :cook { "Chef" } else { "You" }
  rounds = List.filled_by(entries.size, at => at + 1)
  stolen =
    rounds.filter(round => record.winner(round) == side and entries[round - 1].winner() != side)
  suspects = if stolen.is_empty() { copy rounds } else { copy stolen }
  round = suspects.max_by(round => badness(entries[round - 1].count(side)))
    else panic("there was a round")
  real = entries[round - 1].count(side)

  if not stolen.is_empty() {
    rival = side.other()
    return "{who} chalked up {stolen.size.with_noun("round", "rounds")} that the floor didn't give. "
      + "The board has round {round} as {record.chalked(round, side).figure()} against "
      + "{record.chalked(round, rival).figure()}. I have {real.figure()} against "
      + "{entries[round - 1].count(rival).figure()}."
  }

  if real.estimate() is none {
    return "{who} missed every crack in round {round}. That takes aim."
  }

  remark = if badness(real) > hexagon_miss { "A hexagon does better." } else { "I've seen worse." }
  "{who} stole nothing, but made pi {real.figure()} in round {round}. {remark}"
}

fn parting_shot(night: Entry) -> Text {
  best_miss = min(badness(night.player), badness(night.cook))
  if best_miss <= twenty_two_sevenths_miss {
    return "One of you did as well as 22/7 tonight, by leaving the noodles alone. I'm as shocked as you."
  }

  spilled = score.centimeters(night.player.length + night.cook.length)
  "That's {spilled} of spaghetti. I did 22/7 on a napkin, got 3.1429, and beat you both. "
    + "The broom is by the door."
}

pub fn reveal_tally(record: Contest) -> List<Line> {
  // What he reads out is the tally of the spills. Only the last column is the chalkboard's.
  spec fallen = tally.by_round(record.spills)
  claim every at, entry in fallen { result.has(round_row(at + 1, entry, record.winner(at + 1))) }
  claim fallen.is_empty() or result.has(night_row(tally.all_night(fallen)))

  entries = tally.by_round(record.spills)
  if entries.is_empty() {
    return [:dishwasher("My tally says no strands and no cracks. Best night I've had.")]
  }

  var lines: List<Line> = [
    :narration(
      "Emil dries his hands and turns over a damp order pad. He has counted every strand as it "
        + "fell, and has heard of no rulings."
    ),
    :gap,
    row(["Round", "You", "Ottavia", "Closer", "Chalked to"]),
  ]
  for at, entry in entries { lines.push(round_row(at + 1, entry, record.winner(at + 1))) }

  night = tally.all_night(entries)
  lines.push(night_row(night))
  lines.push(:gap)

  yours = entries.count(entry => entry.winner() == :player)
  hers = entries.count(entry => entry.winner() == :cook)
  lines.push(:dishwasher("Rounds as they really fell: you {yours}, Chef {hers}."))
  lines.push(:dishwasher(embarrassment(record, entries, :cook)))
  lines.push(:dishwasher(embarrassment(record, entries, :player)))
  lines.push(:dishwasher(parting_shot(night)))
  lines
}
