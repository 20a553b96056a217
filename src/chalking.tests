import ./played { hear }
import ./staged

test "the chalkboard shows both counts, and who is closer" {
  var game = Game(1)
  game.record.begin_round(staged.cat_wrecks_her())
  expect game.respond("score").flat_map(line => line.rows()) == [
    "Round 1, as it stands:",
    "  You      250.0 cm  15 cracks   pi = 3.3333, off by 0.1917",
    "  Ottavia  250.0 cm  16 cracks   pi = 3.1250, off by 0.0166  << closer",
    "Counting this round: you 0, Ottavia 1.",
  ]
}

test "a new ruling says whose strands it covers, and what it does to them" {
  var game = Game(1)
  expect game.face(staged.cat_saves_her())
    .contains("That's 0 of yours and 3 of hers: their cracks count twice.")
}

test "the chalkboard is blank before the first spill" {
  var game = Game(12)
  expect hear(edit game, "score") == "The chalkboard is blank. Nobody has spilled yet."
}

test "a ruling that leaves neither handful a crack makes a tie, though the tally has a winner" {
  var game = Game(20)
  reply = hear(edit game, "spill 1")
  expect reply.contains("Loners don't count. Spaghetti is a plural.")
  expect reply.count("no cracks, so no pi at all") == 2

  closing_time = hear(edit game, "good night")
  expect closing_time.starts_with("Round 1 is a tie.")
  expect closing_time.contains("1          5.0000     5.0200     You        tie")
}
