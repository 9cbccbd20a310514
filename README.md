# Magnetic Liquid Eyebrows

This page is a toy for making a friend laugh. Gerald's eyebrows and mustache are ferrofluid. You lead them around with four magnets, raise them into spikes or pull them clean off his head, and he reacts. You can send a friend the face, or a short skit of it.

## Running it

You need Stet 56, node 22.15 or later, and a browser. Stet's pages are experimental, and this one has only been tried in Chromium.

1. In this folder, run `stet run`, and open http://127.0.0.1:8080.
2. Under **Show me how**, press **Astonished**. Two magnets lift his brows, and he says “Well. I never.”
3. In the Caption box, under **Keep this face**, type `You did what?`, and press **Copy link**.
4. Paste the link into another tab. It opens on the same face, with your words under it.

That link works only on your computer. For a friend elsewhere, run `stet release`, put site/dist on a static host, and copy the link from there.

`stet prove` proves the claims, and `stet test --scripts` runs all the tests, which need Chromium.

## The rules

### Magnets and the face

- Drag a magnet with a mouse or several fingers, or focus it and use the arrow keys.
- Move it closer or farther with its slider, the wheel, or `+` and `-`. A tap or Enter lifts it away or lowers it. A distant magnet bends a brow, and a near one tears it off.
- Dropped liquid creeps home, unless you switch on **Liquid stays where you drop it**. The page goes to rest once the liquid has lain still for 20 seconds.
- A brow takes 90 drops, half of what it starts with, and with fewer it's missing. It takes 30 to make half a mustache, or a runaway pool for him to watch, and 30 on each side for the brows to meet.
- His mouth follows his mustache, but he doesn't smile while he's furious, worried or weary. A corner that would have risen then stays at rest.
- **Show me how** has tricks that lead the magnets to nine of his fourteen moods. The rest are yours to find.
- Where the controls stand beside the picture, notices keep off it and the words under it.
- If the browser's graphics restart, the picture and the album's pictures are drawn again, and nothing is woken.

### Poses

- A pose is a face and its caption. **Save pose** keeps it in this browser's album, **Photo** downloads it, and **Copy link** puts all of it in an address. During a skit, each takes the present moment and interrupts nothing.
- A pose that's restored, or opened from a link, holds still until you touch a magnet, a distance, the switch or a trick. A line under the face says so. You can caption, save, photograph and send it without waking it.
- A pose that was saved when 30 drops made a brow has the same liquid, and is read by today's rules.

### Skits

- **Record** starts from the face as it stands, and takes in all that the magnets, their distances and the switch do, until **Stop** or for 15 seconds. Time in a hidden tab doesn't count. Opening a pose or a skit, from the album or a link, drops an unfinished recording. The page keeps its skit until another is finished or opened.
- **Play** runs the skit once and holds its last moment. **Pause** holds the present one, and the slider holds any tenth of a second. Play goes on from a held moment, and otherwise starts again. Whatever wakes a pose takes over from a skit, and doesn't change it.
- **Start here** cuts off all that comes before the held moment, and **End here** all that comes after it. That moment stays held, the slider and the length count from the new start, and the focus goes to Play. A cut changes neither the caption nor the album.
- Those two work only on a held moment that has been found. Each is disabled where it would cut nothing, or leave less than a tenth of a second. The slider's last step counts as a tenth, though rounding can make it as short as half of one.
- The caption is the punchline. While a skit plays he makes his own remarks, and the caption shows once it's paused or over. Meanwhile the Caption box hides its words too, unless it has the focus. Typing, undo and redo work there just as they do when it's paused.
- **Save skit** puts the skit in the album at once, and **Copy skit link** puts it in an address. Both take the caption that's in the box. A skit that's opened shows its first moment for a second, and then plays.

### The album

- A skit's picture is its last face. If that hasn't been worked out yet, the picture is blank for a few seconds, in this visit or the next, and a skit with no caption has “…” under it meanwhile.
- If the browser refuses a save, the album shows it with a warning, and it goes in with the next change that there's room for. Meanwhile what other tabs save and delete still shows, and stands.

### Broken links

A link that's cut short, altered or otherwise unreadable gets a warning, and changes nothing. So does a skit's link of over 15 seconds. The exception is a pose's link from before they began with `#pose.`. Such a link still opens, and if its caption has been cut, it may open with part of the caption and no warning.

## What's proved

These hold for every input, even a forged link.

- **The liquid.** There are always 600 drops, all on the stage and each in exactly one pool, and the four counts add up to 600. A brow's or the mustache's count is the drops in its zone, less specks of under six drops.
- **The spikes.** Each has a drop within 2 mm of its base, and a field of over 15 mT there, enough to beat surface tension and gravity. One does rise at each wet place in the strongest magnet's rings where the field is over 15.01 mT. None can where all four magnets are a quarter of the stage away or more. The drawing is given just those spikes, and the scene's own drops.
- **The measuring.** It's given only the drops, rounded to a twelfth of a millimeter as in a saved pose. Each brow or half of the mustache is measured from the drops in its own zone, and from how tall the pools are that reach into it. A brow is missing exactly when its count is too low.
- **His mood.** No mood shows without its cause, so he's astonished only with both brows up. Each shows in its plain case, such as worried when both slant up by 6°. He's never deadpan with a brow missing, or measured as 12 mm high or low, or as slanting by 12°. Swapping the sides doesn't change his mood.
- **The look that he settles into.** An eye widens exactly when its brow is up or gone, and narrows when it's down. Its lid tilts the brow's way, and is drawn so, except in a blink or for less than a degree. His jaw drops exactly when each brow is 10 mm up or gone.
- **His mouth.** A corner rises only with its own tip of the mustache, and always falls with it. When he's delighted one corner is up, by at least as much as the other is down, and when he's glum it's the reverse. Neither is up in a mood that forbids smiling, even as one look melts into the next.
- **The magnets.** Each one's spot and the middle of its horseshoe stay on the stage, so it can always be got back.
- **Poses.** One that reads back has the counts, heights, slants and mood that it was saved with. A whole link reads just as the pose does in the album.
- **Skits.** The liquid, magnets and switch at a moment are the same whether it's recorded, played or jumped to, and recording on changes no earlier moment. No skit is over 15 seconds, counting what Start here has cut off, and no skit's link has over 16,000 characters after the #.
- **Cuts.** The held moment becomes the first or the last, the other end stays, and every moment that's left is as it was. A cut takes something off, and leaves at least the length given above. It's allowed at every stop between the slider's ends, and at every moment a tenth or more from both.
- **The album.** Both Save buttons try to write it before the press is over. Saving or deleting adds or removes just that entry. When a tab takes in the stored album, other tabs' saves and deletions stand, and nothing else comes or goes.
- **The photo.** Its one line of writing is the trimmed caption in quotation marks, or his remark if that's blank.
- **Unreadable links.** One doesn't wake the face, set the caption, or put a pose or a skit on the stage. A `#pose.` link that has lost any of its end can't be read as a pose.

That a measured height or slant is in the range that the proofs cover is checked on every call.

## What's only tested

Everything else is only tested. That includes the controls, the rest of the drawing, and that the page gives the rules the right scene and shows their answers. It also includes:

- how the drops move, that none jumps, which share a pool, and where the zones' edges are;
- where the spikes' rings lie, their height and lean, and that a pool bristles in a strong field, ripples just above the threshold and lies flat just below it;
- the arithmetic of height and slant, whether the brows meet, where he looks, that the magnets can reach every mood, and that the moving face settles into its look;
- that a skit takes in what the player did, and that a link or the album gives back the same pose or skit, with its magnets and caption;
- all the holding, waking, playing and cutting that the page does, at any frame rate;
- the album's order, its last faces, its warning, and that it reaches the storage, even with two tabs;
- that the downloaded photo matches the page, is named for the mood, and has writing on its foot, though no test reads the letters;
- which other links can't be read, their warning, and that the face, a skit and a recording are left alone.

## Limits

### While you play

- An unsaved face, an unsaved skit and a cut have no Undo. A trick, a restored pose, a friend's link or a reload replaces the face.
- Notices lie over controls for their few seconds. Beside the picture that's the distance sliders, or the tricks or the album once scrolled. On a phone it can be Save skit and the album, and on an upright tablet Record, Stop and the skit's slider.
- His eyes follow only a magnet that a pointer holds, and not one that the keys move.
- Only the mustache's slant counts, so he ignores its height, and can be deadpan with half of it gone. A half that's rolled into a ball is level, which counts as curling up.
- Each brow is measured in its own zone, so a round ball between his eyes can read as two slanting brows.
- Four magnets at 10 mm on one spot make the pool throb without end, which can make his mood flicker.
- The liquid slows down below 20 frames a second, though a skit keeps time down to 4, in recording and in playing.
- The physics is a toy's. Magnets' strengths add, and never cancel. A millimeter of a magnet's distance from the skin counts for a third of one across the face. Gravity presses the liquid onto the face, so nothing drips. Spikes are placed in rings, out to 55 mm from each magnet, and don't emerge from the flow.

### When you make a skit

- The album shows each entry's words even while that skit plays. The Caption box hides them only from sight, so a screen reader can read them there too.
- A skit's length is shown to the nearest tenth, and the slider's last stop is its very end.
- A second finger can't press Stop while the first holds a magnet.
- On a phone, a scroll that starts on a distance slider moves it, and so takes over from a held skit.
- A skit takes in the magnets 60 times a second. If three or four keep moving at once, that can fall to 30, so that the link fits. Blinks aren't recorded.
- What End here cuts off is gone. What Start here cuts off stays in the link as a lead-in that's never shown, since that's the only way to get the very same liquid, so the link is no shorter.

### When you open a skit or a link

- A skit that has just been opened takes a few seconds to work through, and until then a move of the slider may say “Finding that moment…”. A still that's asked for during that search holds up the page until the moment is found.
- The page says the same, and keeps the face that it had, while it works through a lead-in. The longest one took 1.5 s, or 5 s on a CPU slowed four times.
- A link that's opened in a tab that's scrolled down doesn't bring the face into view, so a skit can play out of sight.
- Going to the link that's already in the address bar does nothing. A reload opens it again.
- A skit should play the same in any make of browser, but that hasn't been tried. Each browser works out the liquid again, so a difference in the last digit of one sum could grow into another ending, with no warning. Against that, the liquid uses only IEEE 754 arithmetic, square roots, and Stet's own sine and cosine, and takes nothing from the clock, the frame rate or the window.

### In the album

- Undoing two deletions, the earlier one first, can swap the two entries.
- The album is in the browser's local storage, so a browser that's killed can lose its last minute of saves.
- That storage has no lock, so if two tabs save within a few milliseconds, one save may be lost.
- An album that can't be read looks like a new one. The next save keeps its text under `poses.unread`, but the page doesn't say so.
- After a restart of the graphics, the far pictures in an album of hundreds take longer than two seconds to come back.

## The code

The program is in site/src.

- rules/ has the liquid, the field, the face, skits and the album, with no page in them. The codes that links and the album hold are laid out by poses.stet, pose_links.stet, cues.stet and skit_codes.stet, from the parts in packing.stet.
- play.stet has what's on the stage, and the player's touches, tricks and recording. playback.stet plays, seeks and cuts the page's skit.
- album_storage.stet reads and writes the stored album, and last_faces.stet works out its skits' pictures in the background. saving.stet saves and deletes, and sharing.stet has the links and the photo.
- views/ has the controls. paint/ draws on the 2D canvas, and shades the liquid in Wasm.

Tests lie beside the code that they test. helpers.tests has the page tests' shared steps, and rules/fixtures.tests has the shared scenes, skits and samples. png_reading.tests decodes the photo, since this copy of Stet has no PNG library. The scripts in the project's test/ drive the built page, to try a restart of the graphics, a storage that's really full, the hidden caption's pixels and a tab without the focus.

Any change to how the liquid flows would change the skits that have been saved and sent. To notice that, a test replays rules/sample_skit.txt, which Chromium recorded, as native code, and expects the same last moment.

The page uses Stet's look, icons, toasts and gestures. It leaves out widgets/shortcuts, since its keys belong to the focused magnet, and extra/sortable, since the album is simply newest first. The skit's slider has one thumb, so it's the browser's own.
