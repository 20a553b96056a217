import ./intent { understand }
import ./played { after_spills, hear, standing }

// The words of README.md's table. Those after the bar are nouns, and so have other forms.
table listed(subject: Subject) -> Str {
  :bent   => "bent, bendy, bending, crooked, curved, curly, kinked, kinky | bend, kink"
  :broken => "broken, broke, short, shorter, snapped, fragmented, stubby | fragment, stub"
  :lonely => "lone, lonely, alone, solitary, isolated | loner, stray"
  :idle   => "idle, lazy, cross nothing | idler"
  :greedy => "greedy, triples, three cracks | show-off, showoff"
  :cat    => "kitties | cat, kitty, kitten, feline"
  :puddle => "wet | puddle, water"
  :flour  => "floury, floured | flour"
  :drain  => "| drain"
  :clogs  => "feet | clog, shoe, foot"
}

fn whole_words(subject: Subject) -> List<Text> {
  (others, some(nouns)) = listed(subject).cut('|') else panic("every row has a bar")
  inflected = nouns.split(',').map(noun => "{noun}, {noun}s, {noun}'s").join(",")
  "{others}, {inflected}".split(',').map(word => copy word.trim()).filter(word => word != "")
}

// The subjects that the word names in a ruling, a demand, a question and an objection.
fn subjects_named(word: Str) -> List<Subject> {
  forms = ["I rule that % ones don't count", "remember the % ruling", "%?", "I object to the %"]
  forms.filter_map(form => match understand(form.replace("%", word)) {
    :rule(subject, _, _) | :quote(:subject(subject), _) | :ask_about(subject) => some(subject)
    :object(subject) => subject
    else => none
  })
}

test "each word for a subject names it, and so does its plural or its possessive" {
  subject = each(Subject.all)
  expect whole_words(subject).filter(word => subjects_named(word) != List.filled(4, subject)) == []
}

test "no word names a subject by how it begins or ends" {
  words = whole_words(each(Subject.all))
  form = each("%less", "%ish", "%born", "%age", "%r", "%d", "%ed", "%ing", "%y", "%sy", "un%")
  longer = words.map(word => form.replace("%", word)).filter(word => not words.has(word))
  expect longer.filter(word => subjects_named(word) != []) == []
}

test "\"triple\" only names show-offs before a whole word for a ruling or a crossing" {
  expect understand("remember the triple {each("rule", "ruling", "crossers", "crossings")}")
    == :quote(:subject(:greedy), :unsaid)
  expect understand("remember the triple {each("ruler", "crossword")}") is not :quote(_, _)
}

test "\"triple\" by itself names show-offs in a question or an objection, but not in a ruling" {
  expect understand("triple?") == :ask_about(:greedy)
  expect understand("I object to the triple") == :object(:greedy)
  expect understand("I rule that the triple doesn't count") == :malformed_ruling
}

test "a word that only begins like a subject doesn't bring up its ruling" {
  (seed, spills, remark, demand, subject) = each(
    (25, 3, "remember how stubborn you are", "remember the stubs?", Subject.broken),
    (47, 2, "remember that flourish?", "remember the flour?", Subject.flour),
  )
  var evening = after_spills(seed, spills)
  before = copy evening.record
  _ = hear(edit evening, remark)
  expect evening.record == before
  _ = hear(edit evening, demand)
  expect evening.record.in_force(spills).any(excuse => excuse.subject == subject)
}

test "a plural or a possessive names a subject" {
  var evening = after_spills(12, 3)
  _ = hear(edit evening, each("remember the cats?", "remember the cat's ruling?"))
  expect standing(edit evening) == ("3.0976", "2.3173", :player)
}
