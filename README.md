# Pan and Zoom Planner

Plan a camera move across a large still drawing, and get a rectangle for every frame of a wide
(16:9) and a tall (9:16) video. It's a web page with no server, written in Stet. Stet's pages are
experimental, and this one has only been tried in Chromium.

    stet run --watch    # serves it, with Node 22.15 or later
    stet test           # many of the tests need Chromium
    stet prove
    stet release        # writes the site to site/dist

## Using it

It opens on a sample, so press **Watch** to see the idea. Then press **New**, and enter your
drawing's real size in pixels.

1. **Artwork.** Sketch roughly where things are, or drop in a picture. A small copy will do.
2. **Subjects.** Drag a box round each thing that mustn't be cropped. **Tour them all** makes a
   first draft of the move.
3. **Camera.** Pick a moment on the timeline, and drag the frame or draw a new one. That sets a
   keyframe, which can keep one subject in view. Drag it along the timeline to retime it, or drag
   its right edge to hold it for longer.
4. **Warnings** say which subjects are too large or under the captions, where the picture would look
   soft, and which moves are too fast (see Pacing). Click one to go there. **Widen** backs a soft
   stretch off until it's sharp.
5. **Export** the values as CSV, as JSON, or as keyframes to paste into After Effects.

The plan is kept in the browser, and **File** saves or opens a copy, without its picture. Undo keeps
the last 5,000 steps, until the page is reloaded or another tab changes the plan. A drag is one step,
and so is one hold of a key on a slider. Moving either Tall slider pauses the video, and letting go
saves it. A shortcut in the middle of any drag takes that drag back.

The keyboard button lists the shortcuts. Space plays even from a button, so press one with Enter, but
it works the switch by the timeline while that has the focus. Sketching needs a pointer.
Shortcuts also work behind the video's settings while one of their buttons has the focus, so
Backspace or Delete there deletes the keyframe under the playhead, or in Subjects the chosen subject.

A valid entry in a field is kept, as one step of Undo, on Enter or before whatever you click or tap
next acts. In the video's settings, Escape drops it. "Fit to (s)" and the artwork's size wait for
Enter or their own button.

A warning, its Widen and its Slow down act on the warning that you pressed. If that has just moved
or gone, as it can when the press enters what you'd typed, nothing acts. A double click or a double
tap acts once.

## Pacing

A **move** runs from the frame where one keyframe leaves to the frame where the next arrives. One
that's a single frame long is a **cut**, and has no speed. Any other has a **speed** in each version:
the furthest that an edge travels between two consecutive exported rectangles, as a percentage of
their average longer side, times the frame rate, at its greatest and to the nearest whole number.

- **A move is too fast** if either speed is over "Fast above (%)" in the video's settings, which is
  from 10 to 1000, is saved with the plan, and starts at 120, in older plans too. It's marked on the
  timeline and gets one warning, which names the faster version, or wide in a tie.
- **Slow down** lengthens it until it isn't too fast, and shifts all that's later by as much.
- **Push later keyframes** makes "At (s)", "Hold (s)" and both timeline drags shift every later
  keyframe and the video's end too. They stop at the previous keyframe, frame 0, a hold of 0 or 300
  seconds. A drag counts frames at the scale that it began with. It's off whenever the page opens.
- **Fit** and **Even out** share time among the moves, and keep each hold's length, each cut and the
  first keyframe's moment. Each move starts at a least length, and each remaining frame goes to the
  one with the greatest weight for its length so far, or the earliest in a tie.

  | | Least length | Weight | Afterward |
  |-|-|-|-|
  | Fit | 2 frames | Its present length | The video is as long as you asked, and ends with the last hold |
  | Even out | A second, or its present length if that's less | Its greater speed if it lasted a second. At 0 it keeps its length | The video's length and the last keyframe's moment are unchanged |

Slow down and Fit refuse to pass 300 seconds. Fit also refuses a time that's too short, and gives
the shortest, and a plan with no moves but cuts. A refusal says why and changes nothing. Each
retiming is one step of Undo, and leaves the playhead inside the video.

## Room for captions

Phones lay captions and buttons over the bottom of a tall video. "Tall: captions (%)" in the video's
settings is from 0 to 40, is saved with the plan, and starts at 0, in older plans too. The **band**
is that percentage of the tall frame's height, along its bottom, and the tall preview shades it. A
subject is **clear** if its bottom is at or above the band's top.

Wherever a subject is kept and isn't clear, the tall frame goes down by just enough to clear it.
Moves run between the lowered frames, so their speeds, and how far they pull back, can change. The
wide version never does, and nor does the size of a keyframe's tall frame, or its place from left to
right.

**A subject can't always be cleared,** since the frame has to stay on the artwork and mustn't crop
it. The frame then goes as far as it can.

- It stops at the artwork's bottom edge. A subject near that needs a tighter frame, or more artwork.
- It stops when its top meets the subject's. Raise "Tall: more room" to make space for both.
- It stays put if the subject is too large and its top is cut off already.

If that happens at one end of a move that keeps the subject, each frame of the move is still cleared
as far as it can be. That can bend its route, so a Steady one may not pan quite evenly.

**A subject that isn't clear in some frame where it's kept gets one warning,** which says that it's
under the captions. That gives the greatest share of its height that's below the band's top in those
frames, rounded up to a whole percent. A click goes to the first frame with that share, as it is
before the rounding. These warnings follow the too-large ones, in the subjects' order. There's none
at 0, or for a subject that's listed as too large for tall.

## The rules

These are proved for every plan, except where a rule says otherwise. The claims are in
`site/src/rules`, apart from one in `views/camera_panel.stet`.

**The proofs cover the calculations, and not the page.** It's only tested that each control makes
the right edit, that an edit is saved, and that the previews, the warnings and the downloads all use
the same frames. Nor do the proofs rule out a panic, so generated runs of edits look for those.

A keyframe **holds** the subject in its "Keep in view". That subject is **kept** through the
keyframe's hold, and through a move between two keyframes that both hold it. The first keyframe's is
also kept before it, and the last one's after it. A frame is **soft** if it enlarges the artwork past
"Soft above (%)", and otherwise it's **sharp**.

### Frames and subjects

- **No frame shows anything beyond the artwork's edge,** at a keyframe or between two. Each is
  exactly 16:9 or 9:16, except that the largest may be off by less than a thousandth of a pixel.
- **A kept subject is wholly inside each version's frame, or is listed as too large for that
  version.** Touching the edge counts as inside. It's listed only if it's held, and no 16:9 or 9:16
  rectangle inside the artwork contains it. A subject of the size that the warning gives as the
  largest does fit, and one that's a pixel broader or higher doesn't.
- **The camera is still throughout a hold.** A wide framing is left exactly as it was set, if it's
  16:9, is on the artwork, contains its subject and is at least 16 pixels across.

### The band

- **With a band, a kept subject is clear of it, or the tall frame can go no lower** without passing
  the artwork's edge or cutting into the subject's top. So a subject may still be covered.
- **A kept subject is clear of the band, or is listed as under the captions or too large for tall.**
  None that's clear wherever it's kept is listed as under them. Each is there once, with the order,
  the share and the frame that Room for captions gives.
- **The band only takes a keyframe's tall frame straight down,** and no further than it has to, to a
  thousandth of a pixel. No part of the subject that was in view is lost. A keyframe that holds
  nothing isn't lowered.
- **A move runs between the lowered frames,** so its tall frames can change in place and size even
  if it keeps nothing. It's taken lower than that route only for a kept subject, and by just enough.
- **The band changes no wide frame, and at 0 it lowers nothing.** That the exports at 0 are what they
  were before there was a band is only tested, on three plans.

### Editing

- **A keyframe goes on holding its subject** when you change the rate, the length, a keyframe's
  timing or framing, a move's settings, a subject's box or the artwork's size. The same goes for
  making, changing or deleting another keyframe, and deleting another subject. Each of those is
  proved by itself, so a new kind of edit needs its own claim. The two Tall sliders are only tested.
- **After "Add a keyframe here" or its key, every frame keeps the subject that it kept before.** The
  wide frame at that moment is unchanged, as is every other keyframe. The tall frame there can
  change, and the moves on either side are worked out afresh.
- **A new keyframe in a move leaves both parts with that move's settings,** which are "Move to here"
  and "Pull back if it's far". That holds for the button, its key, dragging, drawing and "Hold it
  at". The keyframe that ends the move is unchanged.
- **No keyframe goes on holding a deleted subject,** and a new subject starts out held by none.
  Marking or deleting a subject, or resizing the artwork, loses no other subject.
- **A box that's drawn is the part of the artwork between the two ends of the drag,** to within a
  pixel in position and size. Finding where the pointer is on the artwork is only tested.
- **Keyframes stay in order and within the video, and subjects stay on the artwork.** A plan that's
  read from storage or a file is checked for this, and is refused if it fails.

### Softness

- **The soft stretches cover every soft frame, and no other.** Each is one whole run, and names its
  softest frame. An enlargement is rounded up to a whole percent.
- **A move never zooms in further than its tighter end,** so one between two sharp keyframes is
  sharp. The code stops the zoom there, and it's only tested that the route never runs into that
  stop.
- **Wherever Widen is offered, it makes each keyframe in its stretch sharp.** It changes only their
  framing and "Tall: more room", makes no soft one tighter in either version, and touches no other
  keyframe. A move to a keyframe in another soft stretch may be soft until that one is widened too.
  It's only tested that widening each stretch in turn clears them all, and that Widen goes no further
  than it has to.
- **"Needs larger artwork" is said only when no frame of that version inside the artwork is sharp.**
  Otherwise Widen is offered. See Limits for an exact tie.
- **A close-up's wide frame is sharp, or is at least two thirds as wide as the largest frame.** A
  close-up is the framing that the page chooses for a subject, as in a tour. It backs off no further
  than that takes, except to leave some space round its subject. That it does leave space is only
  tested.

### Timing

- **Every move that's too fast in either version is listed, and no other is.** Each is there once, in
  time order, with its faster version and that one's speed, exactly as Pacing defines it.
- **Slow down leaves its move not too fast in either version, or refuses and changes nothing.** It
  takes the first length that will do, and refuses only if none fits in 300 seconds. Every later
  keyframe and the video's end shift by as much, and no earlier one moves.
- **Retiming never loses or reorders a keyframe, or changes its framing, subject or settings.** That
  covers a moment or a hold, with pushing on or off, Slow down, Fit, Even out, the length and the
  rate. A change of rate can turn a cut into a very short move, though.
- **Pushing shifts every later keyframe and the video's end by as much as the one that's retimed.**
  It goes as far as it's asked to, unless it reaches the previous keyframe, frame 0, a hold of 0 or
  300 seconds. Turning a drag into frames is only tested.
- **After Fit, the video has exactly the frames that were asked for,** and so has each export. The
  last hold ends on the last frame, and Fit refuses only in the three cases under Pacing. Turning
  seconds into frames is only tested, as are the reason and the shortest time that a refusal gives.
- **Neither Fit nor Even out changes a hold's length or the first keyframe's moment, or makes or
  removes a cut.** Even out also keeps the video's length and the last keyframe, and takes no move
  below its least length. How many frames each move gets is only tested.

### Exports

- **Each version has exactly one row for each frame,** in order, with that frame's rectangle, and its
  time at the video's rate to the nearest millisecond.
- **A row's center and scale show its rectangle** at the video's resolution: each of the four edges
  lands less than half a video pixel from the video's own. The center is right to a thousandth of a
  pixel, and the scale to four decimal places.

Writing the rows and their headers as CSV, JSON or After Effects text is only tested, as are the
numbers that "29.97" or "4K" stand for.

### What else is only tested

- **On generated plans:** that a zoom is even, that a steady move feels as fast all the way unless
  the band bends it, and when and how far a journey pulls back, all in both versions. Also that a
  move's route curves away from an edge without bumping into it, what a dragged or drawn keyframe
  holds, that a close-up's tall frame is sharp if it can be, that another rate keeps the moments,
  that a subject that's clear at both ends of a move is clear all through it, and that the exported
  text reads back as the right frames. Fit and Even out are compared with a plain model.
- **On chosen examples:** the exports at each rate and each resolution, where the tall frame is put,
  and all that the page draws and does. That includes showing the warnings that the rules find, and
  shading the band.
- **On the page, over many cases each:** that just the covered subjects are listed, that an entry
  is kept before the next click acts, that Undo has one step for each hold of a key and reaches back
  5,000, that no drag leaves an unsaved plan on show, and that a press acts on no other warning.

The After Effects text has never been pasted into After Effects.

## Choices that the brief left open

The owner has accepted those about pacing, including that Slow down takes the first length that will
do.

- **Even zoom** means an equal ratio in equal time. A move eases in and out of that, unless it's set
  to Steady.
- **A long journey** is one whose centers are further apart than the larger frame is wide, or high.
  Each version decides for itself, so the tall one pulls back more for a sideways trip. Between
  frames of one size, it widens until it spans their centers, but at most three quarters of the way
  to the largest frame.
- **The tall frame** is as high as the wide one and is centered across on the held subject. It grows
  if the subject is too broad, and two sliders adjust it. "Tall: more room" is its height as a
  percentage of the wide frame's, from 100 to 317, where it's as broad as the wide frame. The
  band may then lower it (see Room for captions).
- **A keyframe from the button or its key** starts with the sliders that come nearest to the tall
  frame that was showing: first in size, and then from left to right. If several settings give the
  same frame, it gets the least. So the tall frame can jump at an added keyframe, as when one that
  holds nothing isn't lowered for the band, and a jump from one frame to the next is a cut, which has
  no warning.
- **A keyframe that's made by dragging or drawing** holds the kept subject if its wide frame contains
  all of it, and otherwise nothing. Its sliders start at 0 and 100.
- **A keyframe that's made before the first or after the last** starts with "Ease in and out" and
  "Fully".
- **Tour them all**, **Hold it at**, and **Keep in view** of a subject that's out of view all make a
  close-up. They raise "Tall: more room" to the least setting that's sharp, if the tall frame would
  be soft and some setting isn't. That includes a tour's last stop, on the whole artwork. They never
  lower a keyframe's own setting. A close-up that's still soft keeps its warning.
- **Any change of "Keep in view",** even to "Nothing", puts "Tall: left or right" back to 0.
- **After a resize to another shape,** a framing still covers all that it showed, as far as the
  largest frame can. So it doesn't shrink when the old size is entered again, but Undo restores it.
  A framing that its subject had pushed out is resized as it was set, and not as it was shown, so it
  can lose some of what it showed, though it still holds its subject.
- **New** keeps the stage's magnification, so press "Show all" to see the whole of the new artwork.
- **A subject that's too large** gets the largest frame there is.
- **Soft** means that a pixel of the artwork fills more than one of the video. That tolerance is in
  the video's settings, above the timeline.
- **A speed** of exactly a half rounds up. Its warning leads to the middle of the move.
- **A longer move can be slightly faster,** since its frames fall elsewhere on the route. So Slow
  down tries each length in turn, and one more frame may bring the warning back.
- **A second,** for Even out, is 24 frames at 23.976 and 30 at 29.97.
- **Slow down, Fit and Even out** leave the playhead at its frame, or at the last if that's gone.
  If a second Fit brings that frame back before you've moved the playhead, it jumps back there.
- **The route** is dark with a light edge, to show on paper and on any picture. Its colors have only
  been checked by eye.
- **Notices** are at the bottom left, or near the top of a narrow window, away from the warnings.
- Frames count from 0, and positions are exact to a thousandth of a pixel. The artwork's sides are
  from 100 to 1,000,000 pixels, and a video lasts up to five minutes. A file that's edited by hand
  is only held to 18,000 frames, which is longer at a rate under 60. Such a video has to be
  shortened before a tour, a change of rate or Slow down. Fit and pushing can shorten it, and nothing
  lengthens it. A keyframe that names a missing subject holds nothing.

## Limits

- **Scales have four decimal places.** The exported rectangles are exact, but a program that goes by
  center and scale, as After Effects does, can show a sliver past the artwork: under a thousandth of
  a video pixel in the sample, and a quarter of one on artwork of a million pixels.
- **A browser that's killed may lose the last minute of edits.**
- **If the browser's storage is full,** a notice says that your changes couldn't be saved, and
  they're still shown and exported. Otherwise, outside an edit, the plan on show is the one that's
  saved.
- **On a phone that's held sideways,** the stage can fill the window, and a swipe then edits the plan
  and doesn't scroll, so turn the phone upright.
- **The largest wide frame's width is rounded down** to a thousandth of a pixel, which can make it
  soft in an exact tie with the tolerance. So artwork of 4000 × 1000 at 1080p needs a tolerance of
  109%, and not 108%. There's no such tie at 100%.

## The code

`site/src/rules` has plain values and functions, `state` has the page's vars, and `views` draws them.
The longer proofs are in `rules/lemmas`.

The page uses Stet's look, icons, dialog, toasts, tabs, menus, tooltips, shortcuts, uploads,
data_table, undo and gestures. It leaves out three parts that might have fitted.

- **The `Zoomable` view** pans on a drag, which here has to draw. The stage uses that package's zoom
  rules and buttons under its own markup.
- **extra/panes** divides a row or a column. This layout is a grid whose areas go in another order
  on a phone, and Watch is there for a larger preview.
- **extra/sortable** orders a list, but keyframes are ordered by their moments.
