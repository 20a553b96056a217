// What the cook says. A line here never reports the past, except by a detail that goes in its %.
import random
import ./mood { Mood }
import ./spill { Subject }

pub type Cue =
  | greeting
  | ahead
  | tied
  | won_round
  | lost_round
  | odd_handful
  | inventing
  | reviving
  | stumped
  | no_rulings
  | never_said
  | which_ruling
  | misquoted
  | already_eaten
  | already_applied
  | beside_the_point
  | backfired
  | harmless
  | honoring
  | eating
  | allowing
  | had_enough
  | ruled_on
  | too_icy
  | no_help
  | yours_misquoted
  | yours_already_eaten
  | yours_pointless
  | yours_applied
  | holding
  | yours_honored
  | yours_just_eaten
  | groundless
  | overruled
  | sustained
  | nothing_spilled
  | recount_declined
  | recount_refused
  | recounted_already
  | caught_squinting
  | count_confirmed
  | inspected
  | justifying
  | no_reason
  | explaining
  | fell_short
  | flattered
  | charmed
  | stale_flattery
  | too_much_flattery
  | insulted
  | apology
  | silence
  | baffled
  | baffled_by
  | asked_mood
  | taunted
  | idle_boast
  | won_night
  | lost_night
  | drew_night
  | after_tally

// The choices are on separate lines.
table script(cue: Cue, mood: Mood) -> Str {
  :greeting            | _        => """
    Thirty years I have been dropping pasta. You go first. I like to see what I'm beating.
    Archimedes needed ninety-six sides. I need one wrist. After you.
    A French count did this with needles, because he could not cook. Go on, spill.
    """
  :ahead               | :smug    => """
    It's all in the wrist. Yours is for wearing a watch.
    Look at that. You could cut a wheel of parmesan by it.
    Yours is a nice effort too. It just isn't pi.
    I wasn't even looking. I was thinking about fennel.
    Take your time. It will still be beautiful in a minute.
    """
  :ahead               | :rattled => """
    Ha! There! Nobody breathe on it!
    Mine's closer. It is closer, yes? Yes. Obviously. Next!
    You see? You SEE? Emil, come and see.
    """
  :ahead               | :icy     => """
    The floor has spoken.
    Closer.
    I believe that one is mine.
    """
  :ahead               | :fond    => """
    Mine, I'm afraid. But yours had a lovely scatter.
    Loosen the elbow next time. I shouldn't be telling you that.
    I'm closer, and I am only enjoying it the normal amount.
    """
  :tied                | _        => """
    A tie. How disgusting.
    Level. I have never been so insulted by a floor.
    """
  :won_round           | :smug    => """
    Chalk it up. Larger.
    I would be modest, but I respect numbers.
    One for the memoirs.
    The cat saw it coming.
    Somebody should be painting this.
    """
  :won_round           | :rattled => """
    Mine! Chalk it before anybody thinks of anything.
    Never in doubt. Is there any brandy?
    """
  :won_round           | :icy     => """
    Naturally.
    Noted.
    As it should be.
    """
  :won_round           | :fond    => """
    Don't make that face. It works on me.
    Mine. Have an olive.
    """
  :lost_round          | :smug    => """
    I let the guest have one. It's called hospitality.
    There was a draft.
    Even a stopped clock is round.
    """
  :lost_round          | :rattled => """
    It's this box. This box is from a bad year.
    Fine! Fine. Who waxed this floor? Emil, did you wax?
    I am perfectly calm. Hand me something I can snap.
    """
  :lost_round          | :icy     => """
    Enjoy it.
    I will remember this at your next meal.
    """
  :lost_round          | :fond    => """
    Not bad. Right, that's enough tenderness.
    I taught you that, by standing near you.
    """
  :odd_handful         | _        => """
    A handful is from 1 to % strands. I have measured a great many hands.
    From 1 to % strands. Anything else is either mime or catering.
    """
  :inventing           | :smug    => """
    Oh, did nobody tell you? %
    Sweet. But you're forgetting the basics. %
    That would be very good, in a kitchen without standards. %
    As any child in Bologna knows: %
    """
  :inventing           | :rattled => """
    Wait wait wait. % That's a rule. That is a real rule.
    No! Because! Because... %
    Don't touch that chalk! % There.
    """
  :inventing           | :icy     => """
    One moment. %
    I hadn't finished. %
    A small correction. %
    """
  :inventing           | :fond    => """
    It hurts me to do this. Not much. %
    That was lovely, so look away now. %
    """
  :reviving            | :rattled => """
    Precedent! There's precedent! % Ha!
    No, no, hold on. % You were THERE.
    """
  :reviving            | :icy     => """
    One moment. % It stands.
    You have a short memory. I don't. %
    """
  :reviving            | _        => """
    I refer you to a great authority. %
    I don't make the rules. I made them earlier. %
    """
  :stumped             | _        => """
    There is a rule against this. It's on the tip of my tongue. ...No. Damn.
    I have looked at it from every side, and it is legal from all of them. Revolting.
    Move, cat. No, the other way. Oh, it's no use.
    """
  :no_rulings          | _        => """
    Rulings? I have made none. I am a simple woman who loves fair play.
    """
  :never_said          | _        => """
    There is no % ruling. I would know, I'd have been proud of it.
    I have made no % ruling. You are thinking of some lesser cook.
    """
  :which_ruling        | _        => """
    I have said many fine things. Name the one you mean.
    Be specific. It's a large body of work.
    """
  :misquoted           | _        => """
    No. % If you must throw my words, throw the right ones.
    I never said that. % I am a cheat, perhaps, but I am an accurate one.
    """
  :already_eaten       | _        => """
    % It was chewy, and I won't eat it twice.
    % We don't serve that any more.
    """
  :already_applied     | _        => """
    % And it's on this floor already. Do keep up.
    % It's applied. You can't salt the same water twice.
    """
  :beside_the_point    | _        => """
    Beautifully put. And not one strand here %.
    Yes, I said it. Now find me a strand that %. Go on.
    """
  :backfired           | _        => """
    Why, so I did! How honest of you. Look what it does.
    I was saving that, but if you insist.
    """
  :harmless            | _        => """
    Certainly. Apply it. Wear it as a hat, for all the good it does you.
    I stand by every word, since it costs me nothing.
    By all means. I love hearing me.
    """
  :honoring            | :smug    => """
    ...I did say that. And a great cook is never wrong, so it stands. It STANDS. Oh, no.
    Naturally it applies. I'd rather lose than have been mistaken. Let me just sit down.
    My word is law. I hadn't considered that it might be law for me.
    """
  :honoring            | :fond    => """
    You were listening. Nobody listens. Take it, you horrible child.
    Word for word. I could slap you, or adopt you. It stands.
    """
  :honoring            | :rattled => """
    It stands! No, wait. No, it stands. Oh, why do I TALK?
    Yes! Fine! I said it! Who remembers things? What kind of person does that?
    """
  :honoring            | _        => """
    It stands. I have done the arithmetic, and this is the smaller knife.
    Apply it. Don't smile.
    """
  :eating              | :rattled => """
    I was hot! I'd been over the stockpot! I take it back, all of it, it's eaten!
    That was a stupid rule, whoever made it. Yes, me! Strike it!
    """
  :eating              | :icy     => """
    I withdraw it. Emil, a fork.
    I was wrong. You will not hear that sentence again, so chew it slowly.
    """
  :eating              | _        => """
    I withdraw it. Even my words are delicious.
    That ruling was a seasonal special. It's off the menu.
    """
  :allowing            | :rattled => """
    You can't just make things UP! ...Oh. Fine. But I heard you!
    Who taught you that? Don't answer. I'm keeping it, you know. Every word.
    """
  :allowing            | _        => """
    Shameless. I'll allow it, and I will keep it somewhere warm.
    Have your little law. They come home, you know, like cats.
    """
  :had_enough          | _        => """
    You have had your two. Any more and you would need the hat.
    No. You've had two, and a third is a career.
    """
  :ruled_on            | _        => """
    That has been ruled on already. % Find a fresh subject.
    Too late, it's already been done. % We don't cook a thing twice.
    """
  :too_icy             | _        => """
    I hear no rulings at this temperature. Apologize.
    No. Apologize first, legislate after.
    """
  :no_help             | _        => """
    Refused. If you are going to cheat, have the decency to profit by it.
    No. I won't have a ruling wasted in my kitchen.
    """
  :yours_misquoted     | _        => """
    No. % If you must cheat, take notes.
    You never said that. % I listen, even to you.
    """
  :yours_already_eaten | _        => """
    % I watched you swallow.
    % There are no second helpings.
    """
  :yours_pointless     | _        => """
    So you did. And not one strand here %.
    Quoting yourself, at your age. Now find me a strand that %.
    """
  :yours_applied       | _        => """
    I can't even eat it, it isn't mine. Apply it.
    One ruling, and already you are a tradition. Go on, then.
    """
  :holding             | :rattled => """
    Wait! Wait, I have it! % YOU did. With your mouth!
    Aha! % Emil heard. The cat heard!
    """
  :holding             | :icy     => """
    One moment. % Well?
    I have been keeping this on ice. %
    """
  :holding             | _        => """
    I wouldn't dream of making a ruling. I have yours. %
    Somebody left this in my kitchen. % Shall I plate it?
    """
  :yours_honored       | _        => """
    You stood by it, and it cost you. Idiot. Have an olive.
    Wrong, and loyal to it. You could have been a cook.
    """
  :yours_just_eaten    | _        => """
    Chew properly. Would you like some cheese on them?
    The first thing you've eaten here that I didn't make, and look at your face.
    """
  :groundless          | :icy     => """
    To what? Object to a ruling I have put on this floor, or be quiet.
    """
  :groundless          | _        => """
    To what, gravity? Find a ruling that I've put on this floor, and object to that.
    You're objecting to where spaghetti fell. Take it up with the floor.
    """
  :overruled           | :smug    => """
    Overruled. My kitchen, my geometry.
    Your objection has been noted, and reduced by half over a low flame.
    How fierce! No.
    Emil, is there a judge in the dining room? No? Then it's me.
    """
  :overruled           | :icy     => """
    No.
    The complaints department is the walk-in freezer.
    I don't hear objections at this temperature.
    """
  :overruled           | _        => """
    I have given you one already! I am not a buffet!
    No. One is mercy, two is a habit.
    """
  :sustained           | :smug    => """
    Have it. I don't even need it.
    """
  :sustained           | :rattled => """
    All right! All right, stop looking at me. Not this round.
    Fine, it's off, I never liked it, who's shouting?
    """
  :sustained           | _        => """
    Oh, go on, then. Just this round, and if you tell anyone I'll deny the whole evening.
    Sustained. I'm getting soft. I'm getting positively overcooked.
    """
  :nothing_spilled     | _        => """
    The floor is bare. Spill first, quibble after.
    There is nothing down there but the cat. Spill something.
    """
  :recount_declined    | _        => """
    No recount. My knees thank you.
    No recount, then. The ruler stays in the drawer, where it does the least harm.
    """
  :recount_refused     | _        => """
    I don't kneel for people I'm not speaking to.
    The ruler is unavailable. It is offended too.
    """
  :recounted_already   | _        => """
    We have measured it. They don't breed.
    Again? I have two knees, and you have used both.
    """
  :caught_squinting    | :fond    => """
    Well spotted. I was checking that you were paying attention.
    """
  :caught_squinting    | _        => """
    It was over when I looked. Pasta shrinks as it cools, everyone knows that.
    That ruler is French.
    A hair! You would take a crack from an old woman over a hair!
    """
  :count_confirmed     | _        => """
    The same! Imagine. Help me up.
    When I cheat you will know, because I'll announce it.
    Did you enjoy that? The cat did.
    """
  :inspected           | :smug    => """
    Look all you like. It's like touring a cathedral.
    Take notes. Future generations will want them.
    """
  :inspected           | :rattled => """
    Why are you counting those? What do you know?
    There's nothing to see. Stop seeing it.
    """
  :inspected           | :icy     => """
    Browsing is free.
    """
  :inspected           | :fond    => """
    You've a good eye. Try not to use it on me.
    """
  :justifying          | :icy     => """
    % I will not be taking further questions.
    """
  :justifying          | _        => """
    % I don't see how I can make it more scientific than that.
    % Buffon himself would have said so, if he'd had my troubles.
    """
  :no_reason           | _        => """
    Because a circle is a circle, and I am who I am.
    Why is water wet? Why is fusilli? Watch the floor.
    """
  :explaining          | _        => """
    A noodle crosses cracks in proportion to its length, however it bends. Average over every way it can point, and out falls pi: twice the length, over ten centimeters times the cracks. Too few cracks and your pi is fat. Too many and it's thin. The rest is wrist.
    """
  :fell_short          | :icy     => """
    I see. The floor and I will discuss this later.
    """
  :fell_short          | _        => """
    ...That was supposed to do more.
    Still? STILL? It was a perfectly good rule.
    Well, it's the principle of the thing.
    Hm. It needed longer in the oven.
    """
  :flattered           | :smug    => """
    Yes. Go on.
    I know, but it's good for you to practice saying it.
    Accurate, if understated. Is there more?
    That's a starter. Where is the main course?
    """
  :flattered           | :rattled => """
    You think so? I mean, I know. But you think so?
    Don't be kind to me, I'm holding a ladle.
    """
  :flattered           | :icy     => """
    Hm. So there is something behind the eyes.
    Transparent. Like a good consomme. I do like a good consomme.
    """
  :flattered           | :fond    => """
    Stop it. I'll oversalt something.
    Enough. Here, you can have the good spoon.
    """
  :charmed             | _        => """
    That's the onions. I am not moved, it's the onions.
    You are a dreadful little crawler. Have you eaten?
    My second husband said things like that. He got the restaurant in Bari.
    """
  :stale_flattery      | _        => """
    % I don't serve leftovers and I don't eat them.
    % Did you think I wouldn't notice it reheated?
    """
  :too_much_flattery   | _        => """
    That much butter is always hiding something.
    You are basting me. I know what comes after basting.
    """
  :insulted            | :icy     => """
    Do go on. I am deciding which pan.
    I have been called worse by better, in French.
    """
  :insulted            | _        => """
    I see. And you, a person who eats food that I prepare.
    Emil, this guest will be having the fish from Monday.
    What a brave thing to say in a room with this many knives.
    """
  :apology             | :icy     => """
    Accepted. It was underseasoned, but accepted.
    Good. I was getting tired of holding my face like that.
    """
  :apology             | _        => """
    Don't apologize to me. Apologize to geometry.
    Sorry is for people who rinse their pasta. Stand up straight.
    """
  :silence             | _        => """
    Speechless. It takes people that way.
    I can wait. I have made ragu.
    Use words, or use spaghetti.
    """
  :baffled             | :icy     => """
    That was not about pasta.
    I'll wait until you say something with gluten in it.
    """
  :baffled             | _        => """
    Is that a kind of pasta? Then it can wait.
    I heard a noise, but there was no spaghetti in it.
    I strained that remark, and nothing was left in the colander. The floor, please.
    """
  :baffled_by          | :smug    => """
    "%." I believe that's a small ridged pasta from Umbria. It would lose to mine too.
    People always bring up "%" when they can't face the spaghetti.
    I had "%" on the menu once. It wanted salt, and it told us nothing about pi.
    You say "%", and I hear a person who is frightened of linguine.
    """
  :baffled_by          | :rattled => """
    "%"? What do you mean, "%"? Is it on the floor? Did it cross a crack?
    Don't say "%" to me now, I am trying to hold eleven noodles in my head!
    """
  :baffled_by          | :icy     => """
    We do not serve "%". We serve spaghetti, on the floor.
    "%." How nice for you. The pasta is down there.
    """
  :baffled_by          | :fond    => """
    "%." You're a strange little dumpling. Tell me after, over a plate of whatever we sweep up.
    My nonna used to go on about "%" too, near the end. We'd give her some spaghetti to drop.
    """
  :asked_mood          | :smug    => """
    Superb. Far too proud to take back a word I've said. You may compliment me.
    """
  :asked_mood          | :rattled => """
    Fine! I'm fine! I'd cave at the first objection, and then I'd think of something worse!
    """
  :asked_mood          | :icy     => """
    I am at the temperature at which nothing is conceded. An apology has been known to help.
    """
  :asked_mood          | :fond    => """
    Tolerable, curse you. If you objected to something now I might even listen.
    """
  :taunted             | :fond    => """
    Gloating suits you. It's like looking in a small, badly made mirror.
    """
  :taunted             | _        => """
    It is one handful! One! Chew with your mouth closed.
    Crow, then. I have a very good recipe for crow.
    """
  :idle_boast          | _        => """
    Bold, from someone who isn't closer. Read the floor.
    I admire confidence. It's what people have instead of pi.
    """
  :won_night           | :fond    => "I win. Come back tomorrow, you were nearly interesting."
  :won_night           | _        => "I win, as foretold. I don't think we need to hear from anyone else."
  :lost_night          | :fond    => "You win. If it had to be somebody, I'm glad it was... no. Go home."
  :lost_night          | _        => "The chalk is defective. Emil! You kept a count. Tell us what really happened."
  :drew_night          | _        => "Level. I can't sleep on level. Emil, what have you got?"
  :after_tally         | :smug    => "A touching document. Pi has simply not caught up with me yet."
  :after_tally         | :rattled => "That pad is wet! Wet pads don't count! Everybody heard me!"
  :after_tally         | :icy     => "Thank you, Emil. You may do the grease trap."
  :after_tally         | :fond    => "We never speak of this. Sit down, I'll put the water on."
}

// How she spills her % strands.
pub const throws = """
  She takes only %, that being all an artist needs.
  She answers with %, from shoulder height.
  She counts out % and lets go without looking.
  She blows on her % like dice, and lets fly.
  She releases %, with a small cry of encouragement.
  """

// What she thinks of a subject that she hasn't ruled on.
pub table opinion(subject: Subject) -> Str {
  :bent   => "Bent ones cross just as many cracks, on average. That's the theorem. I may overrule it."
  :broken => "I never break spaghetti. It comes like that, out of fear."
  :lonely => "Some strands need room to think. I was the same at school."
  :idle   => "Lying between two cracks, doing nothing. I have a nephew like that."
  :greedy => "Three cracks with one body. Whether I admire it depends on whose it is."
  :cat    => "That is Archimedes. Do not disturb his circles. I have no position on him, as yet."
  :puddle => "That puddle was here when I bought the place. It's on the deeds."
  :flour  => "The flour is not a mess. It is tomorrow's gnocchi, resting."
  :drain  => "The only perfect circle in this kitchen, and look what we do to it."
  :clogs  => "These clogs have outlasted two husbands and a health inspector."
}

// What she does when she hopes that nobody will think of this ruling.
pub table tell(subject: Subject) -> Str {
  :bent   => "She is trying to straighten a bent strand with her toe, and thinks better of it."
  :broken => "She's taking great care not to look at the broken ones."
  :lonely => "She glances at a strand that's lying all alone, and starts to hum."
  :idle   => "She eyes the idlers between the cracks, and changes the subject to herself."
  :greedy => "She notices the show-offs, three cracks apiece, and has a coughing fit."
  :cat    => "She has moved, very casually, to stand between you and the cat."
  :puddle => "She remarks that the puddle is hardly a puddle at all, really."
  :flour  => "Her apron has somehow come to hang between you and the flour."
  :drain  => "She looks at the drain, then at the ceiling, and stays with the ceiling."
  :clogs  => "She is keeping her clogs extremely still."
}

// This remembers what has been said, so that she goes through every choice before she repeats one.
pub type Voice { rng: random.Rng, times_said: Map<Text, Int> }

pub fn Voice.new(take rng: random.Rng) -> Voice { Voice { rng, times_said: Map() } }

pub fn Voice.line(edit self, cue: Cue, mood: Mood, detail: Str = "") -> Text {
  @pick(script(cue, mood)).replace("%", detail)
}

// Picks one line of the text.
pub fn Voice.pick(edit self, text: Str) -> Text {
  var choices = text.lines()
  @rng.shuffle(edit choices)
  chosen =
    choices.min_by(choice => @times_said.get(choice) else 0) else panic("every cue has a line")
  @times_said.increment(chosen)
  chosen
}

test "she says every line for a cue before she repeats one" (cue: Cue, mood: Mood, seed: u32) {
  var voice = Voice(random.new(seed)), heard = Set<Text>()
  choices = script(cue, mood).lines()
  for _ in choices { heard.add(voice.line(cue, mood, "%")) }
  expect heard.size == choices.size and not heard.has("")
}

test "if one line for a cue has a place for the detail, they all do" {
  cue = each(Cue.all)
  choices = Mood.all.flat_map(mood => script(cue, mood).lines())
  expect choices.all(choice => choice.has('%') == choices[0].has('%'))
}
