import ./staged

// The cat ruling won her round 1, and would lose her round 2.
fn cornered() -> Contest {
  var contest = Contest.new()
  contest.begin_round(staged.cat_saves_her())
  expect contest.leader() == :player
  contest.invent(staged.excuse(:cat, :double))
  contest.begin_round(staged.cat_wrecks_her())
  contest
}

fn winners(contest: Contest) -> (Side?, Side?) { (contest.winner(1), contest.winner(2)) }

test "a ruling governs only its own round until it's brought up" {
  expect winners(cornered()) == (:cook, :cook)
  expect cornered().rounds_won(:cook) == 2
}

test "honoring a ruling costs her this round, and waiving it gives that back" {
  var contest = cornered()
  contest.honor(0)
  expect winners(contest) == (:cook, :player)
  expect contest.chalked(2, :cook) == Count { length: 2500, crossings: 20 }
  contest.waive(0)
  expect winners(contest) == (:cook, :cook)
}

test "eating her words costs her the round that they won" {
  var contest = cornered()
  contest.eat(0)
  expect winners(contest) == (:player, :cook)
}

test "a ruling treats both handfuls alike" {
  var contest = Contest.new()
  contest.begin_round(staged.laid(staged.handful(14, on_cat: 2), staged.handful(14, on_cat: 2)))
  contest.invent(staged.excuse(:cat, :double))
  expect contest.chalked(1, :player).crossings == 16
  expect contest.chalked(1, :cook).crossings == 16
  expect contest.leader() is none
}
