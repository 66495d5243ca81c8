# An Answer on the Wind

A small game on a 2D canvas. Somewhere upwind in a dark garden, a moth named Luna is saying something, one puff of scent to a word. You fly up her plume, and see scent only where it brushes your antennae. Flowers and rival suitors are talking too, so what you hear may be “Will you share this beautiful forehead with…”

It's written in Stet, whose pages are experimental. It has been tried only in Chromium.

    stet run --watch    # serves it on port 8080 (needs Node 22.15 or later)
    stet test           # the page's tests also need Chromium
    stet prove
    stet release        # writes the site to site/dist

## Playing

Choose one of five nights. Hold **↑** to surge, **←** or **→** to cast, and **↓** to drop back. WASD works too, and so does dragging anywhere. **Escape** pauses.

Follow the gold. When only one antenna glows, lean that way, and when neither does, cast from side to side. Luna starts again when she reaches her signature, and dawn comes after 90 seconds.

Afterward the page shows the real plumes, what you heard and what she meant. You can replay the flight, or pick a word to see its puff touch your antenna. **Copy** gives you what you heard, with a link that lets a friend fly in the same wind.

“Understood” is the number of her words that you caught, out of all her words plus the stray ones. Your best arrival on each night is kept in the browser.

## The rules, and what's proved

These are proved for every flight, however it's steered. The claims are in `hearing`, `touch` and `flight`, in site/src/rules.

- **Every word heard comes from a puff that touched an antenna.** That puff was in the garden's air, and within the antenna's reach, at the moment that's recorded for it. No puff comes within reach without being felt.
- **The transcript keeps the order of the touches.** Breaking it into lines adds, drops and moves no word.
- **No puff is read twice,** and one that was drowned out gets no second chance.
- **When several scents arrive together, the strongest supplies the word.**

It's also proved that the formulas for a puff's strength and scatter never make an older puff stronger or less scattered, and that adding a result never lowers a best score.

These are only tested:

- What those proofs build on: where the antennae are, how distance is measured, and how the wind carries, numbers and ages the puffs. The proofs assume that working out the air doesn't panic. Whole flights are also compared with a plain model.
- That a word never changes once it's shown.
- That Luna can be found by the antennae alone, which a simple pilot does in eight gardens of each night.
- The score, the controls and what the page shows, including that scent appears only at the antennae. Page tests read back the words, the figures and samples of the canvas's pixels.

The words written on the map were checked only by eye. Of the sound, only some pitches and the mute button's setting are tested, and nobody has listened to it.

## Where the brief was open

- “Together” means first touching either antenna within the same *whiff*, which is the quarter of a second that begins when a new puff touches. Strength is taken at each puff's first touch.
- A tie goes to the puff that touched first, or to Luna if they touched at the same instant.
- A puff that has already been felt still lights an antenna, but can't drown out a later one.
- Each scent has its own color on the antennae, and leaves a little dust behind the moth. A speaker can be seen only from about a wingspan and a half away.
- A line whose ending was missed is shown with “…”.

## The code

- site/src/rules has the game, with no vars or views. The air is a function of the time alone, which is why any moment can be shown again. What everyone says is in `scripts.stet`.
- site/src/draw paints the canvas. `dark.stet` is what the moth sees, and `lit.stet` is what's really there.
- site/src/screens has the views, and `game.stet` has the flight that's under way.

The page uses Stet's look, icons, dialog and toasts. It leaves out widgets/shortcuts, which hears presses and not held keys, and extra/zoomable, since the map redraws itself at each scale and moves to the word that you pick.
