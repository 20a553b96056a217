// The words for saying no. Three readers look for them, and each looks in a different stretch of
// the line, so their lists differ. Moving a word to another list changes how some lines are
// answered.

// These are the words that more than one list has.
const nots = "not, dont, doesnt, didnt, isnt, arent, cant, cannot, wont, shouldnt, hardly"
const other_negatives = "no, nope, nah, never, wouldnt, neednt, without"
const dismissals = "forget, skip, cancel, refuse, decline, never mind, nevermind"

// These turn around the next few words, as in "not very good". The list is the narrowest, since
// "I've never seen such skill" is praise.
pub const of_next_words: Text = "{nots}, no need"

// These decline a ruling once it has come up in the line. Applying one can't be taken back, so the
// list is the widest.
pub const of_ruling: Text =
  "{nots}, {other_negatives}, wasnt, havent, couldnt, mustnt, barely, stop"

// These decline a ruling from anywhere in the line. One that's only supposed, or put off, isn't
// wanted now either.
pub const setting_ruling_aside: Text = """
  {dismissals}, forgot*, ignore, waive, scrap, disregard, leave it, let it go, let it slide,
  just kidding, not sure, if, whether, unless, suppose, imagine, maybe, perhaps, might, i may,
  i could, was going to, later, next round, next time, ill remember, i will remember, anything but,
  everything but, except
  """

// These decline a recount. It has to be refused outright, so "maybe a recount" gets one, and so
// does "stop the recount".
pub const of_recount: Text =
  "{nots}, {other_negatives}, {dismissals}, unnecessary, spare, no need, not so, dont think so"
