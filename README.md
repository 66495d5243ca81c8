# An Answer on the Wind

A small game on a 2D canvas. Somewhere upwind in a dark garden, a moth named Luna is saying something, one puff of scent to a word. You fly up her plume, and see scent only where it brushes your antennae. Flowers and rival suitors are talking too, so what you hear may be “Will you share this beautiful forehead with…”

It's written in Stet, whose pages are experimental. It has been tried only in Chromium, where touch was simulated. High-contrast themes aren't supported.

    stet run --watch       # serves it on port 8080 (needs Node 22.15 or later)
    stet test --scripts    # the page's tests and the scripts in test/ also need Chromium
    stet prove
    stet release           # writes the site to site/dist

## Playing

Choose one of five nights. Hold **↑** to surge, **←** or **→** to cast, and **↓** to drop back. WASD works too, and so does dragging anywhere. **Escape** pauses. Two fingers zoom any screen but a flight at its normal size, so one that's begun while zoomed in can be pinched back out.

Follow the gold. When only one antenna glows, lean that way, and when neither does, cast from side to side. A hint appears after two seconds with no gold. Luna starts again when she reaches her signature, and dawn comes after 90 seconds.

Afterward the page shows the real plumes, what you heard and what she meant. You can replay the flight, or pick a word to see the moment when it was heard or drowned out. Only a second press in a row on that very word, in the same place, closes its close-up. On a phone, a long caption can cover the moth and what's near it. A puff's word keeps clear of your moth, wherever the replay has it, and is left out if neither side of its puff has room. **Copy** gives you what you heard, with a link that lets a friend fly in the same wind.

Whenever Luna is on the map, so is her name. The others are named too, each beside its own speaker, inside the picture and on no other name. One of theirs is left out only if other names have taken all twelve spots around its speaker, which no test has seen on a map as large as the smallest phone's. A name doesn't move for your moth.

“Understood” is the number of her words that you caught, out of all her words plus the stray ones. Your best arrival on each night is kept in the browser. A stored best that isn't a whole number from 0 to 100 counts as no arrival on that night. The other nights keep theirs, and the next arrival replaces it. The bests are stored together, so if that text is cut short, all of them are lost.

**Start over** and **Fly again** begin the same night in the same garden, so the same steering gives the same words. **New wind**, beside each of them, begins the same night in a garden with a different number. **Next night**, and choosing a night on the title, draw a new garden.

From the moment that a night is begun, through its pause and its ending, the address names that night and garden, just as Copy's link does. A reload there waits at the start of that garden. Going to the title, or to “Our letters”, takes them out of the address. None of this adds a step to the browser's history, and a link that names no real night or garden opens the title.

### Answering

After an arrival, **Answer her** offers each word that you heard, in order and in its speaker's color. There's no answering after dawn, or with no word heard. Pick words in any order, each once at most. To take one back, press it again, or press it in your answer. There's time for one word for every 8 seconds left (90 less the “Flight” figure), rounded down, but always for one. **Send** needs a word, and is final. If you close without sending, your picks wait until you leave that ending. An arrival counts for a best whether or not you answer.

In any window from 320 by 568 upright, or from 667 by 320 on its side, the count, **Close**, **Send** and two rows of the words on offer are in view without scrolling, and picking or taking back never moves those words. In a low window, your answer and its buttons are beside them. Where room is short, the words on offer scroll, and then so do last time's. So does an answer that's too long for its box. At 320 by 568 and 667 by 320, the ending has to be scrolled to reach **Answer her**.

A word belongs to the speaker whose puff supplied it, and whoever has the most words in your answer replies. A tie goes to Luna if she's in it, and otherwise to whichever of the tied comes first in the answer. Each speaker has a different reply on each night. After sending, **Copy** adds a last line with your answer.

### Saying it again

If the night has a letter in “Our letters”, from any garden, **Answer her** shows its answer under “Last time”. **Say it again** picks those words in their order, in place of whatever was picked, and takes the earlier one where a word is on offer twice. They're ordinary picks, and nothing is sent. Until it's pressed, a new flight's answer is empty.

It can pick only what you could pick by hand. It skips a word that this flight didn't hear from the same speaker, or didn't hear that many times, and it stops when there's no time for more. That may leave nothing picked, and a shortened answer is sent like any other, without asking. “Last time” still shows the whole answer, with a line that says how many of its words can be said.

### Our letters

Sending keeps that night's letter in the browser: its garden, all that you heard, your answer and the reply. It replaces that night's earlier letter, whatever the scores. **Our letters**, on the title and beside a reply, shows the five nights in order. It has the title's address, so a reload there opens the title. **Fly this wind** begins a letter's night in its garden.

Once all five are answered, you marry whoever replied on the most nights. A tie goes to Luna if she's in it, and otherwise to whichever of the tied replied on the latest of the five nights, whatever order you answered them in.

Two tabs keep each other's letters. A stored letter that's damaged, or that has a word which its speaker doesn't say that night, counts as not answered. It costs no other letter, and no best.

These must always hold:

- Every word of an answer, sent or kept, was heard on that very flight. None is used more often than it was heard, and there are never more than there was time for.
- The reply and the wedding go to whoever these rules name.
- Only sending changes a kept letter, and only that night's.
- “Last time” is the answer that “Our letters” has for this night, and never another night's.
- “Say it again” sends nothing, and changes no kept letter.

## The rules, and what's proved

The game moves in *ticks*, 60 to a second. The *transcript* is the words heard on a flight. Each comes from a *whiff*, which is the quarter of a second that begins when a new puff touches an antenna.

The rules below are proved, however the moth is steered. Their claims are in the files named, and all but the page's are in site/src/rules.

### Flying and hearing

- **Every word heard comes from a puff that touched an antenna.** The moment that's recorded for it is that puff's first touch. Every puff that comes within reach at a tick is felt, and none is missing from the air while it lasts. (`touch`, `flight`, `garden`)
- **Each antenna feels just the puffs that are within its reach,** at every tick. (`flight`)
- **The transcript keeps the order of the touches.** A word joins it as soon as its whiff or the flight is over, and no sooner. It's never changed or taken back after that. (`hearing`, `flight`)
- **No puff is read twice,** and one that was drowned out gets no second chance. A puff keeps its id and its word for as long as it lasts, and no other puff in the garden ever has that id. (`hearing`, `plume`, `garden`)
- **When several scents arrive together, the strongest supplies the word.** “Together” means that they first touch in the same whiff, so a puff that's still there from an earlier one doesn't compete. A tie goes to the first to touch, or to Luna at the same instant. (`hearing`, `flight`)
- **Older puffs are fainter and wider.** That compares one speaker's puffs, and no puff ever grows stronger or narrower. An older one also has a lower *clarity*, the number that says how boldly to paint it. (`plume`)
- **No hint is given while Luna's scent is on an antenna,** or for two seconds afterward. “You've lost the thread” means that nothing at all has touched in that time, and “That isn't gold” that something else has. (`hint`)

### The ending and the bests

- **“What you heard” is the flight's own transcript,** and breaking it into lines adds, drops and moves no word. “What she meant” is the message that Luna's puffs carry. (`comparison`, `garden`)
- **Each word of her message is marked truly.** A heard word is in the transcript, from her own puff. One that's “drowned out” was never heard, and touched together with a puff at least as strong. One that “never touched you” never came within reach, however often she said it. (`comparison`)
- **The score counts just what was heard,** as “Playing” says, and is 100% only for her whole message with no stray word. (`comparison`)
- **Picking a word chooses its whiff,** even if that's the one already chosen, unless it's a second press in a row on the same place. That each word on the page has its own place, and that the map then shows that moment, are only tested. (`replay`)
- **A new wind** keeps the night, and has a different garden number. (`garden`)
- **A night's best is from 0 to 100.** Any other number counts as no best. (`bests`)
- **Adding a flight to the bests** keeps the higher of its score and that night's best. It changes no other night, and nothing at all unless the moth arrived. (`bests`)

### Answers and letters

- **The words on offer are just that flight's transcript,** in order, each with its own speaker. After dawn there are none. The answer has that flight's night, garden and time. (`answer`)
- **Every word of an answer is one that was offered.** None is used more often than it was heard, and there are never more than there was time for. A pick is refused only if it's made already, there's no time left for it, or the answer has gone. (`answer`)
- **Saying an answer again** replaces the picks with its words, in order, and sends nothing. Where a word is on offer twice, it takes the earlier. A word is left out only if this flight didn't hear it that often from the same speaker, or there's no time for it. (`say_again`)
- **Sending needs a word, and works once.** After it, picking and taking back change nothing. (`answer`)
- **The reply comes from whoever has the most words in the answer,** with ties as “Answering” says. (`answer`, `favorite`)
- **The wedding goes to whoever replied on the most nights,** with ties as “Our letters” says. There's none until every night has a reply. Collecting the five replies from the letters is only tested. (`letter`)
- **A stored letter that can be read is believed** if it's a sent answer of that night, and every word heard in it is one that its speaker says that night. No other is. (`letter`)

### The page

- **The flying screen looks up where puffs are only to lay out a garden or to fly in one.** That it paints only scent that your moth has felt is tested, and not proved. (`screens/flying`, `draw/dark`)
- **Only saving an arrival, the mute button and keeping a letter write to storage.** A letter is kept only when an answer has just been sent. What each of them writes, and where, is only tested. (`app`)
- **A puff's word is written on the map only where a check finds it clear of your moth.** The check itself, and the square that it keeps clear, are only tested. (`draw/labels`)
- **Luna's name is given a place whenever she's in the picture,** and no name's place lies on another's. Anyone else in the picture goes without only if other names have taken every spot around them. Where those spots are, what counts as in the picture or as lying on, and writing the names there are only tested. (`draw/names`)
- **The map looks for plants only in the garden,** however far out it's zoomed. (`draw/foliage`)

### Where the proofs stop

The proofs assume that working out the air, the comparison, the score and the reply doesn't panic or hang. They're about what the game works out, and not about what the page then shows or copies.

These are only tested:

- Where the antennae are, how distance is measured, how the moth answers its steering, and how near is an arrival.
- Where the wind puts each puff. Tests follow the puffs of generated gardens by their places, to see that none jumps and that each strays farther as it ages.
- That the scripts are split into the right words, and that each flower and rival says its own part.
- The numbers that the claims share with the code, such as a whiff's length, the wait for a hint, the time of dawn and each speaker's strength.
- When the hint about the far hedge takes the place of the other two.
- Where the received lines break, which of them is taken as the question, and each speaker's count of words.
- That Luna can be found by the antennae alone, which a simple pilot does in eight gardens of each night.
- That the address names the flight, which is a claim that the page's tests check as they run. They also take each way into a flight, and compare its words with those of the garden in the address.
- That Back leaves the game. The compiler checks only that the page never asks its router to add a step.
- That the page saves the flight that was just flown, that two tabs keep each other's bests, and that reading them from storage loses no real one, whatever another night holds.
- That the page answers the flight that was just flown, and keeps the answer that was just sent. That this changes only its own night's letter is tested on each of the five nights.
- That “Last time” shows this night's answer from “Our letters”, and says rightly how many of its words can be said. That the “Say it again” button uses those words, and does nothing else.
- That a real letter is believed and unchanged when it's read back, that two tabs keep each other's letters, and that a damaged one costs nothing else.
- That a reply's words are its speaker's own for that night.
- That words on the map really miss the moth. Tests look for words on its wings through a replay and in close-ups, and for the six names on the last night's map.
- That every name is beside its own speaker and inside the picture, which is tried in generated gardens on five sizes of map, whole and in close-ups. A script reads back the names that two gardens really show, one of them all through its replay.
- That “Send” and two rows of words are in view, and that picking doesn't move the words on offer. Both are tried in 26 windows, with and without “Last time”.
- That a pinch zooms out of every screen, and that a second finger doesn't disturb a flight at its normal size. A script tries those on the built site.
- The controls, and what the page shows and copies. Page tests read back the words, the figures and samples of the canvas's pixels.

Generated flights are also compared with plain models of the touches, the transcript and the comparison. Picking and the wedding have plain models too, and saying an answer again is compared with picking it by hand.

One rule is checked as each garden is laid out: Luna's first word has to reach a moth that hovers at the start, or another wind is chosen. That it also reaches one that surges is only tested.

An answer's rules are checked again whenever a stored letter is read, against the words and the time that are stored with it. The flight itself isn't kept, so a letter that's forged to keep all the rules is believed.

Apart from the tests above, the puffs' words on the map were checked only by eye. Of the sound, the tests cover only some pitches, the mute button's setting, and that it's been asked for by the time that the moth takes off. Nobody has listened to it. A browser allows no sound until a finger is lifted, so the first drag after opening a link is silent.

## Where the brief was open

- “Together” means first touching either antenna within the same *whiff*, which is the quarter of a second that begins when a new puff touches. Strength is taken at each puff's first touch.
- A tie goes to the puff that touched first, or to Luna if they touched at the same instant.
- Only puffs that first touch in the same whiff have arrived together. One that has had its turn still lights an antenna, but drowns out nothing.
- Picking a drowned word shows the touch of the word that won.
- Each scent has its own color on the antennae, and leaves a little dust on the wind. The dust may drift from a touch, since it tells only of scent that was really felt.
- A speaker can be seen only from about a wingspan and a half away.
- A line whose ending was missed is shown with “…”.
- If the browser won't store a letter, the page says so, and has it until it's reloaded.
- A letter's reply is worked out from its answer each time that it's shown, so rewording one in `scripts.stet` rewords it in old letters too. Taking a word out of a part costs the letters that heard it.
- A flight that you don't answer leaves only its score. What you heard is gone once you leave it or reload, unless you copied it.

## The code

- site/src/rules has the game, with no vars or views. The air is a function of the time alone, which is why any moment can be shown again. What everyone says and replies is in `scripts.stet`.
- site/src/draw paints the canvas. `dark.stet` is what the moth sees, and `lit.stet` is what's really there.
- site/src/screens has the views, and `game.stet` has the flight that's under way, and keeps the address in step with it. `records.stet` stores the bests, and `letters.stet` the letters.
- test has scripts that drive the built site in Chromium, for what a page test can't do: keep a zoom from one screen to the next, and read the text on a canvas.

The page uses Stet's look, icons, dialog and toasts. It leaves out widgets/shortcuts, which hears presses and not held keys, and extra/zoomable, since the map redraws itself at each scale and moves to the word that you pick. An answer is picked with plain buttons and not with combobox's MultiSelect, which is for typing, and hides its options in a list that drops each one as it's chosen. Nor does it use widgets/list_keys, since Tab reaches each word, as it does in “What you heard”.
