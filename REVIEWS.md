# Reviews

## 2027-01-08, at 46f7b42

One small bug, in the layout. No wrong word, score, reply or wedding was found, and no panic.

“The link” is `/?night=hello&garden=1`. “The route” is to hold ↑ for 23 seconds, adding → from 13 to 14 seconds and from 18 to 19.

### Bug: on a short phone, the words on offer slide when there's no “Last time”

- **Input:** With nothing stored, use touch in a window of 390 by 600. Open the link, fly the route, and press “Answer her”. Pick “Dearest stranger, moonlight. expires whenever beautiful forehead hopefully,”. Scroll the words on offer to their end. There, tap “hopefully,” and then “forehead”, to take them back.
- **Right:** The words stay where they are. TICKET.md asks that at 390 pixels wide “the words on offer don't move as I pick”, and they don't if the night has a letter. It asks that of the shortcut, but a night's first answer is picked in just the same way.
- **Seen:** On the second tap, every word drops by 34 pixels, which is most of a row. “you” is then under the finger, where “forehead” was. It didn't happen at heights of 640, 664 or 700.

### For the owner to decide

README.md names or allows each of these, so they aren't counted as bugs.

1. **A shortened answer can replace the one that you were proud of.** Send “I have dreamed about this beautiful forehead” from the link. Fly the route in garden 3, and press “Say it again” and “Send”. The kept answer is now “I forehead”, and the old one can't be had back. A line under “Last time” does warn that only 2 words were caught. Should “Send” ask first?
2. **A shortened answer can go to someone else.** “forehead with I have dreamed” gets Luna's reply. Fly the route again, hovering for 53 seconds at 20, and say it again. It's cut to “forehead with”, and Gerald replies, which counts toward the wedding. Is it right to keep the first words, whoever said them?
3. **“Say it again” can do nothing but clear your picks.** Send “moonlight. have” from the link, fly the route in garden 3, and pick “Dearest stranger,”. The page says that none of last time's words were caught, but the button still works, and empties the answer. Should it be disabled then?
4. **One word that's no longer in the script costs a whole letter, with no notice.** With “Dearest” changed to “Darling” in a stored letter, the night was “Not yet answered”, though that word wasn't in the answer. Mending a word or a comma in `scripts.stet` would do that to every player who had heard it. Is that acceptable once the game is out?
5. **The bests are stored together, so they can be lost together.** With `{"percents":{"poem":100,"plan":12` stored (cut short), neither best shows, and nothing is said. The next arrival begins a new list, and leaves the old text under `records.unread`. Should each night's be kept apart, as its letter is?

### What was tried

The built site was driven in Chromium, by keys, mouse and simulated touch. Most flights ran on a stepped clock. Sound wasn't checked.

- **The rules, proved ones included:** 107 randomly steered flights, over all five nights, with random picks, 271 presses of “Say it again”, and reloads. The scores, bests, offers, picks, replies, Copy's last line, letters and weddings all matched a separate model. Which puffs touched wasn't worked out again.
- **Gaps that README.md names:** The first word reached a surging moth in all of 20,000 gardens, and the simple pilot found Luna in all of 1,000. A well-forged letter is believed, as the ticket allows.
- **Doing it twice:** Double clicks and taps on “Send”, “Close” and the words, Enter held down, and Escape again and again.
- **Storage:** Sixteen edited letters (cut short, doubled, impossible picks or times, huge), damaged bests, full and blocked storage, two tabs, and going Back to a page after another tab had replaced its letter.
- **Links and limits:** Garden numbers up to and past the ends of an Int, and malformed ones. A flight until dawn took about 6 ms a frame throughout.
- **Small windows:** From 320 to 844 pixels wide. At 320 by 568 and 667 by 320, “Answer her” is behind the row of buttons until you scroll. In a window 340 or less high, “Send” needs a scroll too.
