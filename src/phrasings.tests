// Helpers for tests that try many ways of saying a thing.

// The terms of one of the game's vocabularies, as they might be typed.
pub fn words_of(vocabulary: Str) -> List<Text> {
  vocabulary.split(',').map(term => term.trim().replace("*", ""))
}
