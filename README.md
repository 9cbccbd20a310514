# Magnetic Liquid Eyebrows

Gerald's eyebrows and mustache are ferrofluid. Lead them around with four magnets, raise them into spikes, or pull them clean off his head, and see what he makes of it.

    stet run --watch    # serves the page
    stet test           # runs the tests, some of them in Chromium
    stet prove          # proves the claims
    stet release        # writes the site to site/dist

It's written in Stet, whose pages are experimental. It has only been tried in Chromium.

## Playing

- **Drag a magnet,** with a mouse or several fingers, or focus it and use the arrow keys.
- **Move it closer or farther** with its slider, the wheel, or `+` and `-`. A tap or Enter lifts it away or lowers it. A distant magnet bends a brow, and a near one tears it off.
- Dropped liquid creeps home, unless you switch on **Liquid stays where you drop it**.
- **Show me how** leads the magnets to nine of his fourteen moods. The rest are yours to find.
- **Save pose** keeps the face and its caption in this browser. **Photo** downloads it, and **Copy link** puts the whole pose in an address for a friend.

## The rules

**The liquid always adds up to 600 drops.**
- Proved: there are always 600 drops, all on the stage, even in a pose that's read from a forged code. The pools' sizes add up to the number of drops, and so do the four counts that the page is given.
- Only tested: how the drops move, which pool and count each belongs to, and that a saved pose reads back.

**Spikes rise only where the local field beats surface tension and gravity.**
- Proved: at every spike's base there is liquid, and the field's pressure is above that of surface tension and gravity. The field is too weak for that wherever all four magnets are a quarter of the stage away.
- Only tested: the field's formula, the threshold of about 15 mT, that the rows do appear, and their height.

**The face takes its expression from the pools' actual height and slant.** The code that measures them is given the drops, and nothing else.
- Proved, from the measurements on: an eye widens exactly when its brow is up and narrows when it's down, and its lid tilts the brow's way. He's astonished or weary only with both brows up or down, and worried, furious or scheming only with both slanted that way. He's never deadpan with a brow missing, or 12 mm or 12° out of place. Swapping the sides doesn't change his mood.
- Only tested: the measuring itself, the other moods, and where he looks.

Nothing is proved about the drawing or the controls. Page tests use the controls, and read back the figures and some pixels of the brows and eyes.

The physics is a toy's. Magnets' strengths add, and never cancel. Gravity presses the liquid onto the face, so nothing drips. Spikes are placed in rings around each magnet, and don't emerge from the flow.

## The code

In site/src, rules/ has the liquid, the field and the face, with no page in them. paint/ draws on the 2D canvas, and shades the liquid in Wasm. play.stet has the scene's state, and views/ has the controls.

The page uses Stet's look, icons, toasts and gestures. It leaves out widgets/shortcuts, since its keys belong to the focused magnet, and extra/sortable, since the album is simply newest first.
