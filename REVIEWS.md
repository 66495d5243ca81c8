# Reviews

## 2027-01-08, at 46f7b42

One small bug, in the layout. No wrong word, score, reply or wedding was found, and no panic.

“The link” is `/?night=hello&garden=1`. “The route” is to hold ↑ for 23 seconds, adding → from 13 to 14 seconds and from 18 to 19.

### Bug: on a short phone, the words on offer slide when there's no “Last time”

- **Input:** With nothing stored, use touch in a window of 390 by 600. Open the link, fly the route, and press “Answer her”. Pick “Dearest stranger, moonlight. expires whenever beautiful forehead hopefully,”. Scroll the words on offer to their end. There, tap “hopefully,” and then “forehead”, to take them back.
- **Right:** The words stay where they are. TICKET.md asks that at 390 pixels wide “the words on offer don't move as I pick”, and they don't if the night has a letter. It asks that of the shortcut, but a night's first answer is picked in just the same way.
- **Seen:** On the second tap, every word drops by 34 pixels, which is most of a row. “you” is then under the finger, where “forehead” was. It didn't happen at heights of 640, 664 or 700.

### For the owner to decide

README.md names or allows each of these, so they aren't counted as bugs.

1. **A shortened answer can replace the one that you were proud of.** Send “I have dreamed about this beautiful forehead” from the link. Fly the route in garden 3, and press “Say it again” and “Send”. The kept answer is now “I forehead”, and the old one can't be had back. A line under “Last time” does warn that only 2 words were caught. Should “Send” ask first?
2. **A shortened answer can go to someone else.** “forehead with I have dreamed” gets Luna's reply. Fly the route again, hovering for 53 seconds at 20, and say it again. It's cut to “forehead with”, and Gerald replies, which counts toward the wedding. Is it right to keep the first words, whoever said them?
3. **“Say it again” can do nothing but clear your picks.** Send “moonlight. have” from the link, fly the route in garden 3, and pick “Dearest stranger,”. The page says that none of last time's words were caught, but the button still works, and empties the answer. Should it be disabled then?
4. **One word that's no longer in the script costs a whole letter, with no notice.** With “Dearest” changed to “Darling” in a stored letter, the night was “Not yet answered”, though that word wasn't in the answer. Mending a word or a comma in `scripts.stet` would do that to every player who had heard it. Is that acceptable once the game is out?
5. **The bests are stored together, so they can be lost together.** With `{"percents":{"poem":100,"plan":12` stored (cut short), neither best shows, and nothing is said. The next arrival begins a new list, and leaves the old text under `records.unread`. Should each night's be kept apart, as its letter is?

### What was tried

The built site was driven in Chromium, by keys, mouse and simulated touch. Most flights ran on a stepped clock. Sound wasn't checked.

- **The rules, proved ones included:** 107 randomly steered flights, over all five nights, with random picks, 271 presses of “Say it again”, and reloads. The scores, bests, offers, picks, replies, Copy's last line, letters and weddings all matched a separate model. Which puffs touched wasn't worked out again.
- **Gaps that README.md names:** The first word reached a surging moth in all of 20,000 gardens, and the simple pilot found Luna in all of 1,000. A well-forged letter is believed, as the ticket allows.
- **Doing it twice:** Double clicks and taps on “Send”, “Close” and the words, Enter held down, and Escape again and again.
- **Storage:** Sixteen edited letters (cut short, doubled, impossible picks or times, huge), damaged bests, full and blocked storage, two tabs, and going Back to a page after another tab had replaced its letter.
- **Links and limits:** Garden numbers up to and past the ends of an Int, and malformed ones. A flight until dawn took about 6 ms a frame throughout.
- **Small windows:** From 320 to 844 pixels wide. At 320 by 568 and 667 by 320, “Answer her” is behind the row of buttons until you scroll. In a window 340 or less high, “Send” needs a scroll too.

## 2027-01-08, second review, at efcaaef

This looked where the first didn't: at which puffs touch, the map, the controls and the sound. There are two bugs, both on a phone. No wrong word, lost data or panic was found. “The link” and “the route” are as above.

### Bug 1: a flight that's begun while zoomed in can't be zoomed out, or paused

- **Input:** Use touch in a window of 390 by 700. Open the link and fly the route. Spread two fingers on the ending's text until it's twice the size. Scroll down, and tap “Fly again”. Pinch to zoom back out.
- **Right:** The player can get the whole flying screen back, as the same pinch does on the ending. The antennae are all that there is to steer by, and “Pause” is a finger's only way to leave a flight.
- **Seen:** The screen stays at twice the size, showing the moth's tail and the ground behind it. The antennae, the clock and “Pause” are all out of view. Pinching at five heights, dragging, a double tap and a reload all left it zoomed. Pinching worked again only once dawn had ended the flight.

### Bug 2: on a phone, the map can leave Luna unnamed, with a rival's name beside her

- **Input:** In a window of 390 by 700, open `/?night=hello&garden=19`. Hold ↑ for 23 seconds, adding → for the first 2.
- **Right:** The map names Luna, as it does at 390 by 844 and at 1280 by 800. It's there to show whose plume was whose, and README.md lets only a puff's word be left out.
- **Seen:** Above “You found Luna”, the golden moth has “Gerald” beside her, and “Luna” is nowhere on the map, though there's empty space on her left. In The Question's garden 13 the name beside her is “Lavender”. Of gardens 1 to 20 on all five nights, her name was missing on arrival in 5 at 390 by 700, in 3 at 844 by 390, and in none at 1280 by 800.

### For the owner to decide

1. **A friend's first flight on a phone can be silent from start to finish.** README.md says that the first drag after opening a link is silent, but one drag can be the whole flight. Flown that way, bug 2's flight played no note, not even the arrival's. A night that's chosen on the title has sound. Should a link ask for a tap first?
2. **Picking a drowned word can close the close-up that it should show.** Fly the route from the link. Pick “forehead” in “What you heard”, and then “night”, which it drowned out, in “What she meant”. That counts as pressing the same word twice, so the caption goes. Should it stay?
3. **On a phone, a long caption hides the touch that it describes.** At 390 by 700, open `/?night=question&garden=139`, hold ↑ for 23 seconds, adding ← for the first 2, and pick the fourth word, “have”. It drowned out three others, and its caption covers the moth's lower half. In another flight, a caption with four hid the whole moth. Should the caption be shorter, or the moth higher?
4. **With a light high-contrast theme (forced colors), a picked word can hardly be read.** Among the words on offer it's pale gold or green on white. The others are all black, so nothing says which of the stray words is whose, though that decides the reply. Should that theme be supported?

### What was tried

The built site was driven in Chromium, mostly on a stepped clock. Touch and pinching were simulated, so bug 1 hasn't been seen on a real phone. Sound was measured, and not listened to.

- **The air and the touches:** 147 flights over all five nights, 31 of them until dawn, were compared with a copy of the wind, the moth and the hearing that was rewritten in JavaScript. All 7,260 words matched, with their captions, sides and moments, and so did the 2,149 drowned puffs, the marks on her message, the question and each speaker's count. So did the hint and each antenna's glow, on about 26,000 frames.
- **Sound:** Each word in those flights asked for one note, in the right ear and voice. In a flight on the real clock, the output was neither silent nor clipped, and it was silent after “Mute”.
- **Controls:** Keys after each way of resuming or restarting, and keys or the mouse held through an arrival. A drag that's let go outside the window, over “Pause”, with the right button down or in a pause. Double presses on “Answer her”, “Our letters”, “All nights”, “Pause” and “Choose a night”. Leaving in mid-flight and coming Back, which finds it paused.
- **Screens:** The route gave the same figures at six rates from 24 to 240 frames a second. A light theme and text half as large again were looked at too.
- **Long use and storage:** Memory stayed level over 41 flights without a reload, and the title ran for ten minutes. Letters from the largest and smallest garden numbers flew the same wind after a reload. A damaged mute setting counts as not muted.
