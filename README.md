# An Answer on the Wind

This is a small game on a 2D canvas. Somewhere upwind in a dark garden, a moth named Luna is saying something, one puff of scent to a word. You fly up her plume, and see scent only where it brushes your antennae. Flowers and rival suitors are talking too, so you may mishear her. Then you answer with the words that you caught, and after five nights you marry whoever replied most.

## Running it

The game is a web page written in Stet, whose pages are experimental. It needs Node 22.15 or later, and its tests need Chromium.

    stet run --watch       # serves it at http://127.0.0.1:8080
    stet test --scripts    # runs the tests, and the scripts in test/
    stet prove             # proves the claims
    stet release           # writes the site to site/dist

## Flying a night, and answering it

Choose one of the five nights. Hold **↑** to surge, **←** or **→** to cast from side to side, and **↓** to drop back. WASD works too, and so does dragging anywhere. **Escape** pauses.

Follow the gold. When only one antenna glows, lean that way, and when neither does, cast. Luna starts again when she reaches her signature, and you have 90 seconds to find her before dawn.

The ending shows the real plumes, what you heard and what she meant, and can replay the flight. If you found her, press **Answer her**, pick some words and press **Send**. Someone replies, and the night's *letter* is kept in **Our letters**.

For example, open http://127.0.0.1:8080/?night=hello&garden=1. Hold ↑ for 23 seconds, adding → from 13 to 14 seconds and from 18 to 19. Your words will vary with your timing, but this command flies it exactly, and answers:

```sh
stet eval --for 2m site/src/playing.tests <<'END' | tail -1
tab = open_garden(night: :hello, garden: 1)
  fly(tab, [("up", 13s), ("up right", 1s), ("up", 4s), ("up right", 1s), ("up", 4s)])
    send_answer(tab, "I have dreamed about this beautiful forehead")
      tab.texts(css(".question em, .replier"))
END
```
```
      tab.texts(css(".question em, .replier")) => ["“Will you share this beautiful forehead with…”", "Luna replies"]
```

She had asked “Will you share this beautiful night with me?”, but your rival Gerald drowned out “night”.

## What is proved, and what is only tested

The rules for what you hear, your score, what you may answer, who replies and whom you marry are proved, however the moth is steered. The wind, the steering, storage, and what the page shows and copies are only tested. The proofs assume that working out the air, the ending's lines, the score and the reply doesn't panic or hang. The numbers that the claims share with the code are only tested, such as a whiff's length, the wait for a hint, the time of dawn and each speaker's strength.

These are the game's rules, and each must always hold. A proved rule names the file with its claims, which is in site/src/rules unless another folder is given.

### Flying and hearing

The game moves in *ticks*, 60 to a second. The *transcript* is the words heard on a flight. Each comes from a *whiff*, which is the quarter of a second that begins when a new puff touches either antenna.

These are proved:

- At every tick, each antenna feels just the puffs within its reach, and no puff is missing from the air while it lasts. Every word heard comes from such a puff, and is recorded at its first touch. (`touch`, `flight`, `garden`)
- The transcript keeps the order of the touches. A word joins it as soon as its whiff or the flight is over, and no sooner, and is never changed or taken back. (`hearing`, `flight`)
- When scents arrive together, the strongest supplies the word. The brief leaves “together” open, and here it means first touching in the same whiff. Strength is taken at that touch. A tie goes to the first to touch, or to Luna at the same instant. (`hearing`, `flight`)
- No puff is read twice. One that has had its turn, heard or drowned out, still lights an antenna but drowns out nothing. A puff keeps its word, and an id that no other puff in the garden ever has. (`hearing`, `plume`, `garden`)
- A speaker's older puffs are fainter and wider, and have a lower *clarity*, which says how boldly to paint them. No puff ever grows stronger or narrower. (`plume`)
- A hint appears after two seconds with no gold, and no sooner. “You've lost the thread” means that nothing at all has touched in that time, and “That isn't gold” that something else has. (`hint`)
- The flying screen looks up where puffs are only to lay out a garden or to fly in one. (`screens/flying`, `draw/dark`)

These are only tested:

- The screen paints only scent that your moth has felt, in its speaker's color. A speaker can be seen only from about a wingspan and a half away.
- The hint about the far hedge takes the place of the other two there.
- The controls steer the moth, and it arrives when it's near Luna. Where the antennae are, and how distance is measured, are only tested too.
- The wind makes no puff jump, and each strays farther as it ages.
- The scripts are split into the right words, and each flower and rival says its own part.
- Luna can be found by the antennae alone, as a simple pilot does in eight gardens of each night.
- Her first word reaches a moth that surges from the start. That it reaches one that hovers is checked as each garden is laid out, and if it doesn't, another wind is chosen.
- Two fingers zoom any screen but a flight at its normal size, which a second finger doesn't disturb. A flight that's begun while zoomed in can be pinched back out.

### The ending

These are proved:

- “What you heard” is the flight's transcript, and breaking it into lines adds, drops and moves no word. “What she meant” is the message that Luna's puffs carry. (`comparison`, `garden`)
- Each word of her message is marked truly. A heard word is in the transcript, from her own puff. One that's “drowned out” was never heard, and touched together with a puff at least as strong. One that “never touched you” never came within reach, however often she said it. (`comparison`)
- “Understood” is the number of her words that you caught, out of all her words plus the stray ones. It's 100% only for her whole message with no stray word. (`comparison`)
- Picking a word chooses its whiff, even if that's the one already chosen. Only a second press in a row on the very same *mention*, which is one word on the page, closes its close-up. (`replay`)
- Luna's name has a place on the map whenever she's in the picture, and no name's place lies on another's. Anyone else in the picture goes without only if other names have taken every spot around them. (`draw/names`)
- A puff's word is written only where a check finds it clear of your moth. (`draw/labels`)
- The map looks for plants only in the garden, however far out it's zoomed. (`draw/foliage`)

These are only tested:

- The heard lines break where the speakers' do, and one whose ending was missed is shown with “…”. The fullest asking is taken as her question, and each speaker has a count of words.
- Each word on the page is a mention of its own, and the close-up shows the moment when it was heard. For a drowned word, that's the touch of the word that won.
- A name has twelve spots to choose from, and is written beside its own speaker and inside the picture. What counts as in the picture, or as lying on a name, is only tested too. No test has seen a name left out of a map as large as the smallest phone's.
- Puffs' words really miss the moth, wherever the replay has it.
- **Copy** gives what you heard, with a link that lets a friend fly in the same wind. After sending, it adds a last line with your answer.

### Answering

These are proved:

- The words on offer are just that flight's transcript, in order, and each belongs to the speaker whose puff supplied it. After dawn there are none. The answer has that flight's night, garden and time. (`answer`)
- Words are picked in any order, and none is used more often than it was heard. There's time for one word for every 8 seconds left (90 less the “Flight” figure), rounded down, but always for one. A pick is refused only if it's made already, there's no time for it, or the answer has gone. (`answer`, `word_counts`)
- **Send** needs a word, and works once. After it, picking and taking back change nothing. (`answer`)
- Whoever has the most words in the answer replies. A tie goes to Luna if she's in it, and otherwise to whichever of the tied comes first in the answer. (`answer`, `favorite`)
- **Say it again** replaces the picks with an earlier answer's words, in order, and sends nothing. Where a word is on offer twice, it takes the earlier. It leaves a word out only if this flight didn't hear it that often from the same speaker, or there's no time for it, and that may leave nothing picked. (`say_again`)

These are only tested:

- **Answer her** answers the flight that was just flown, and shows each word in its speaker's color. It isn't there when no word is on offer.
- A new flight's answer is empty. To take a word back, press it again, or press it in your answer. If you close without sending, your picks wait until you leave that ending.
- A reply's words are its speaker's own, and different on each night.
- If this night has a letter, from any garden, “Last time” shows its whole answer, and never another night's. If some of it can't be said, a line tells how many words can.
- The “Say it again” button uses those words, and does nothing else. They're ordinary picks, and a shortened answer is sent like any other, without asking.
- In any window from 320 by 568 upright, or from 667 by 320 on its side, the count, **Close**, **Send** and two rows of the words on offer are in view without scrolling. Picking and taking back never move those words. Both are tried in 26 windows, with and without “Last time”.

### Letters and bests

A letter is an answer that has been sent. It has its garden, all that you heard and the words that you picked. A night's *best* is the highest score that you've arrived with, whether or not you answered.

These are proved:

- Only saving an arrival, the mute button and keeping a letter write to storage. A letter is kept only when an answer has just been sent. (`app`, in site/src)
- A stored letter that can be read is believed if it's a sent answer of that night, and every word heard in it is one that its speaker says that night. No other is. (`letter`)
- Once all five nights have a reply, you marry whoever replied on the most. A tie goes to Luna if she's in it, and otherwise to whichever of the tied replied on the latest of the five nights. (`letter`)
- Adding a flight to the bests keeps the higher of its score and that night's best. It changes no other night, and nothing at all unless the moth arrived. (`bests`)
- A stored number outside 0 to 100 counts as no best, so the next arrival replaces it. (`bests`)

These are only tested:

- The page saves the flight that was just flown, and keeps the answer that was just sent. That replaces its own night's letter, whatever the scores, and changes no other.
- **Our letters**, on the title and beside a reply, shows the five nights in order, with their replies. The wedding is worked out from those, whatever order you answered them in.
- A real letter is believed and unchanged when it's read back. Reading one checks an answer's rules again, against the words and the time that are stored with it.
- A letter that's damaged or isn't believed counts as not answered, and costs no other letter and no best. A best that isn't a whole number counts as none, and the other nights keep theirs.
- Two tabs keep each other's letters and bests.
- If the browser won't store a letter, the page says so, and has it until it's reloaded.

### Gardens and addresses

It's proved that **New wind** keeps the night, and has a different garden number (`garden`). The compiler checks that the page never asks its router to add a step to the browser's history.

These are only tested:

- **Start over** and **Fly again** begin the same night in the same garden, so the same steering gives the same words. **New wind** is beside each of them. **Next night**, and choosing a night on the title, draw a new garden. **Fly this wind** begins a letter's night in its garden.
- From the moment that a night is begun, through its pause and its ending, the address names that night and garden, just as Copy's link does. A reload there waits at the start of that garden.
- The title and “Our letters” have neither in their address, so a reload opens the title. So does a link that names no real night or garden.
- Back leaves the game.

### What is checked only by eye, or not at all

- Each scent leaves a little dust on the wind. The dust may drift from a touch, since it tells only of scent that was really felt.
- A puff's word is left out if neither side of its puff has room. A name doesn't move for your moth.
- In a low window, your answer and its buttons are beside the words on offer. Where room is short, those words scroll, and then so do last time's. So does an answer that's too long for its box.
- Of the sound, the tests cover only some pitches, the mute button's setting, and that it's been asked for by the time that the moth takes off. Nobody has listened to it.

## Known limits

- The game has been tried only in Chromium, where touch was simulated. High-contrast themes aren't supported.
- A browser allows no sound until a finger is lifted, so the first drag after opening a link is silent.
- On a phone, a long caption can cover the moth and what's near it.
- At 320 by 568 and 667 by 320, the ending has to be scrolled to reach “Answer her”.
- The bests are stored together, so if that text is cut short, all of them are lost.
- A flight that you don't answer leaves only its score. What you heard is gone once you leave it or reload, unless you copied it.
- The flight itself is never kept, so a letter that's forged to keep all the rules is believed.
- A letter's reply is worked out each time that it's shown, so rewording one in `scripts.stet` rewords it in old letters too. Taking a word out of a part costs the letters that heard it.

## The code

- site/src/rules has the game, with no vars or views. The air is a function of the time alone, which is why any moment can be shown again. What everyone says and replies is in `scripts.stet`. A `Comparison` sets what was heard beside what was meant.
- site/src/draw paints the canvas. `dark.stet` is what the moth sees, and `lit.stet` is what's really there. `ink.stet` has the shades that words are written in.
- site/src/screens has the views, and its `words.stet` decides how a speaker's word looks.
- In site/src itself, `game.stet` has the flight that's under way, and keeps the address in step with it. `records.stet` stores the bests, and `letters.stet` the letters.
- Tests are beside the code that they check, and share the helpers in `playing.tests` and `rules/outings.tests`. The touches, the transcript, the comparison, picking and the wedding are checked against plain models, and saying an answer again against picking it by hand.
- test has scripts that drive the built site in Chromium, for what a page test can't do: keep a zoom from one screen to the next, read the text on a canvas, and read the colors that the style sheets give.

The page uses Stet's look, icons, dialog and toasts. It leaves out widgets/shortcuts, which hears presses and not held keys, and extra/zoomable, since the map redraws itself at each scale and moves to the word that you pick. An answer is picked with plain buttons and not with combobox's MultiSelect, which is for typing, and hides its options in a list that drops each one as it's chosen. Nor does it use widgets/list_keys, since Tab reaches each word, as it does in “What you heard”.
