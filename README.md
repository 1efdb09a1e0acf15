# Pan and Zoom Planner

This page is for a video editor who wants to travel across a large still drawing. You mark what
matters in the drawing and frame it at a few moments. The page joins those with moves, and gives you
a rectangle for every frame of a wide (16:9) and a tall (9:16) video. It keeps each frame inside the
artwork and each subject in view, and it warns you of what would look wrong. It has no server, and
is written in Stet, whose pages are experimental. It has only been tried in Chromium.

## Starting it

Run the first of these commands, which needs Node 22.15 or later, and open the address that it
prints. The page opens on a sample, and **Watch** plays that.

    stet run --watch    # serves the page
    stet test           # runs the tests, many of which need Chromium
    stet prove          # proves the claims
    stet release        # writes the site to site/dist

## A first export

1. Press **New**, leave the size at 12000 × 8000, and press **Start**.
2. Choose **Subjects** and press **Add**, which marks a square in the middle of the artwork.
3. Press **Tour them all**. The camera goes from the square to the whole artwork, with no warnings.
4. Press **Export** and **Wide as CSV**, and then **Tall, 1080 × 1920** and **Tall as CSV**.

Each file has 600 rows, for 20 seconds at 30 frames a second. Here is their header, followed by the
first row of `wide.csv` and the first row of `tall.csv`.

    frame,seconds,x,y,width,height,center_x,center_y,scale_percent
    0,0,4008.888,2880.000,3982.224,2240.001,6000.000,4000.000,48.2143
    0,0,5119.998,2435.552,1760.004,3128.896,6000.000,4000.000,61.3635

`x` and `y` are the frame's top left corner, in the artwork's pixels. To show that frame, put its
center in the middle of the video, and scale the artwork to `scale_percent`.

## Planning your own move

1. Press **New**, and enter your drawing's real size in pixels. In **Artwork**, sketch roughly where
   things are, or drop in a picture. A small copy will do.
2. In **Subjects**, drag a box round each thing that mustn't be cropped. **Tour them all** makes a
   first draft of the move.
3. In **Camera**, pick a moment on the timeline, and drag the frame or draw a new one. That sets a
   keyframe. Drag it along the timeline to retime it, or drag its right edge to hold it for longer.
4. Read the warnings, and click one to go there. They list the subjects that are too large, then
   those under the captions, then the soft stretches, and last the moves that are too fast.
5. **Export** the values as CSV, as JSON, or as keyframes to paste into After Effects.

The button above the timeline opens the video's settings, and the keyboard button lists the
shortcuts. Sketching needs a pointer.

## The rules

Each rule below is either **proved** for every plan, or **only tested**, on generated plans or on
chosen examples. The proofs cover the calculations, and not the page. So it's only tested that each
control makes the right edit, that the page draws and lists what the rules find, and that the
previews, the warnings and the downloads all use the same frames. Nor do the proofs rule out a
panic, so generated runs of edits look for those.

Frames count from 0, and positions are exact to a thousandth of a pixel. The artwork's sides are
from 100 to 1,000,000 pixels, and a video lasts up to 300 seconds.

### Frames and subjects

A keyframe **holds** the subject in its "Keep in view", or nothing if that subject is missing. The
subject is **kept** through the keyframe's hold, and through a move between two keyframes that both
hold it. The first keyframe's is also kept before it, and the last one's after it. The following
rules are proved.

- No frame shows anything beyond the artwork's edge, at a keyframe or between two. Each is exactly
  16:9 or 9:16, except that the largest may be off by less than a thousandth of a pixel.
- A kept subject is wholly inside each version's frame, or is listed as too large for that version.
  Touching the edge counts as inside. It's listed only if it's held, and no 16:9 or 9:16 rectangle
  inside the artwork contains it. A subject of the size that the warning gives as the largest does
  fit, and one that's a pixel broader or higher doesn't.
- The camera is still throughout a hold. A wide framing is left exactly as it was set, if it's 16:9,
  is on the artwork, contains its subject and is at least 16 pixels across.

The following rules are only tested.

- A subject that's too large gets the largest frame there is.
- The tall frame is as high as the wide one, is centered across on the held subject, and grows if
  the subject is too broad. "Tall: left or right" shifts it. "Tall: more room" is its height as a
  percentage of the wide frame's, from 100 to 317, where it's as broad as the wide frame.
- A move zooms by an equal ratio in equal time, and eases in and out of that unless it's Steady. A
  steady move feels as fast all the way. A route curves away from an edge without bumping into it.
- A move pulls back if it's a **long journey**, whose centers are further apart than the larger
  frame is wide, or high. Each version decides for itself, so the tall one pulls back more for a
  sideways trip. Between frames of one size, it widens until it spans their centers, but at most
  three quarters of the way to the largest frame.

### Editing

The following rules are proved.

- A keyframe goes on holding its subject when you change its framing, a move's settings, a subject's
  box or the artwork's size. The same goes for making, changing or deleting another keyframe, and
  deleting another subject. Each of those is proved by itself, so a new kind of edit needs its own
  claim. The two Tall sliders are only tested.
- After "Add a keyframe here" or its key, every frame keeps the subject that it kept before. The
  wide frame at that moment is unchanged, as is every other keyframe. The moves on either side are
  worked out afresh.
- A new keyframe in a move leaves both parts with that move's settings, which are "Move to here" and
  "Pull back if it's far". That holds for the button, its key, dragging, drawing and "Hold it at".
  The keyframe that ends the move is unchanged.
- No keyframe goes on holding a deleted subject, and a new subject starts out held by none. Marking
  or deleting a subject, or resizing the artwork, loses no other subject.
- A box that's drawn is the part of the artwork between the two ends of the drag, to within a pixel
  in position and size. Finding where the pointer is on the artwork is only tested.
- Keyframes stay in order and within the video, and subjects stay on the artwork. A plan that's read
  from storage or a file is checked for this, and is refused if it fails.

The following rules are only tested.

- A keyframe from the button or its key starts with the sliders that come nearest to the tall frame
  that was showing, first in size and then from left to right. If several settings give the same
  frame, it gets the least.
- A keyframe that's made by dragging or drawing holds the kept subject if its wide frame contains
  all of it, and otherwise nothing. Its sliders start at 0 and 100.
- A new keyframe before the first or after the last starts with "Ease in and out" and "Fully".
- After a resize to another shape, a framing still covers all that it was set to, as far as the
  largest frame can.

### Softness and close-ups

A frame is **soft** if it enlarges the artwork past "Soft above (%)" in the video's settings, and
otherwise it's **sharp**. That starts at 100, where a pixel of the artwork fills one of the video. A
**close-up** is the framing that the page chooses for "Tour them all", "Hold it at", and "Keep in
view" of a subject that's out of view. The following rules are proved.

- The soft stretches cover every soft frame, and no other. Each is one whole run, and names its
  softest frame. An enlargement is rounded up to a whole percent.
- A move never zooms in further than its tighter end, so one between two sharp keyframes is sharp.
  The code stops the zoom there, and it's only tested that the route never runs into that stop.
- A stretch says "Needs larger artwork" only when no frame of that version inside the artwork is
  sharp, and otherwise it offers **Widen**.
- Widen makes each keyframe in its stretch sharp. It changes only their framing and "Tall: more
  room", makes no soft one tighter in either version, and touches no other keyframe.
- A close-up's wide frame is sharp, or is at least two thirds as wide as the largest frame. It backs
  off no further than that takes, except to leave some space round its subject.

The following rules are only tested.

- Widen goes no further than it has to. A move to a keyframe in another soft stretch may be soft
  until that one is widened too, but widening each in turn clears them all.
- A close-up does leave space round its subject. If its tall frame would be soft, it raises "Tall:
  more room" to the least setting that's sharp, if there is one, and so does a tour's last stop on
  the whole artwork. It never lowers a keyframe's own setting. If it's still soft, it's warned of.

### Room for captions

Phones lay captions and buttons over the bottom of a tall video. "Tall: captions (%)" in the video's
settings is from 0 to 40, and starts at 0. The **band** is that percentage of the tall frame's
height, along its bottom, and the tall preview shades it. A subject is **clear** if its bottom is at
or above the band's top. The following rules are proved.

- Wherever a subject is kept, the tall frame goes down by just enough to clear it, to a thousandth
  of a pixel. It stops short only at the artwork's bottom edge, or when its top meets the subject's.
  No part of the subject that was in view is lost, so it stays put if that top is cut off already.
- The band only takes a keyframe's tall frame straight down, and not at all if it holds nothing. It
  changes no wide frame, and at 0 it lowers nothing.
- A move runs between the lowered frames, so its tall frames can change in place and size even if it
  keeps nothing. That can change its speed, and how far it pulls back. It's taken lower than that
  route only for a kept subject.
- A subject that isn't clear in some frame where it's kept gets one warning, in the subjects' order,
  and no other subject does. There's none at 0, or for a subject that's too large for tall. The
  warning gives the greatest share of its height that's below the band's top in those frames,
  rounded up to a whole percent. It leads to the first frame with that share before the rounding.

It's only tested that a subject that's clear at both ends of a move is clear all through it. To
clear a subject that's near the artwork's bottom, use a tighter frame or more artwork. If its own
top stops the frame, raise "Tall: more room".

### Timing

A **move** runs from the frame where one keyframe leaves to the frame where the next arrives. One
that's a single frame long is a **cut**, and has no speed. Any other has a **speed** in each
version. That's the furthest that an edge travels between two consecutive exported rectangles, as a
percentage of their average longer side, times the frame rate. It's taken at its greatest and to the
nearest whole number, with a half rounded up. A move is **too fast** if either speed is over "Fast
above (%)" in the video's settings, which is from 10 to 1000 and starts at 120. The following rules
are proved.

- Every move that's too fast is listed once, in time order, and no other is. Its warning gives the
  faster version, or wide in a tie, and that one's speed.
- **Slow down** gives its move the first length at which it isn't too fast. Every later keyframe and
  the video's end shift by as much, and no earlier one moves. It refuses only if no such length fits
  in 300 seconds, and then changes nothing.
- With **Push later keyframes** on, a new moment or hold shifts every later keyframe and the video's
  end by as much. It goes as far as it's asked to, unless it reaches the previous keyframe, frame 0,
  a hold of 0 or 300 seconds.
- After **Fit**, the video has exactly the frames that were asked for, and the last hold ends on the
  last of them. Fit refuses only a time that's over 300 seconds, a time that's too short, or a plan
  with no moves but cuts.
- **Even out** keeps the video's length and the last keyframe, and takes no move below its least
  length in the table below. Neither it nor Fit changes a hold's length or the first keyframe's
  moment, or makes or removes a cut.
- No retiming loses or reorders a keyframe, or changes its framing, subject or settings. That covers
  all of the above, a moment or a hold without pushing, the length and the rate.

The following rules are only tested.

- A move that's too fast is marked on the timeline, and its warning leads to its middle.
- Pushing applies to "At (s)", "Hold (s)" and both timeline drags, and is off whenever the page
  opens. A drag counts frames at the scale that it began with.
- Seconds are turned into the nearest frame, and another rate keeps the keyframes' moments.
- A refusal says why and changes nothing. If a time is too short for Fit, it gives the shortest.
- Retiming leaves the playhead inside the video. Slow down, Fit and Even out leave it at its frame,
  or at the last if that's gone.
- Fit and Even out share time among the moves, and start each at a least length. Each remaining
  frame goes to the move with the greatest weight for its length so far, or the earliest in a tie.
  That's compared with a plain model. A second here is 24 frames at 23.976, and 30 at 29.97.

  | | Least length | Weight |
  |-|-|-|
  | Fit | 2 frames | Its present length |
  | Even out | A second, or its present length if that's less | Its greater speed if it lasted a second. At 0 it keeps its length |

### Exports

The following rules are proved.

- Each version has exactly one row for each frame, in order, with that frame's rectangle, and its
  time at the video's rate to the nearest millisecond.
- A row's center and scale show its rectangle at the video's resolution, so that each of the four
  edges lands less than half a video pixel from the video's own. The center is right to a thousandth
  of a pixel, and the scale to four decimal places.

Writing the rows and their headers as CSV, JSON or After Effects text is only tested, as are the
numbers that "29.97" or "4K" stand for. The exports of three plans with no band, and of the sample
with two bands, are compared with recorded ones.

### Saving, Undo and the controls

The following rules are all only tested.

- The plan is kept in the browser with the video's settings, and outside an edit the plan on show is
  the saved one. **File** saves or opens a copy, without its picture. A plan that was saved with no
  speed limit or no band opens with 120 or 0.
- Undo keeps the last 5,000 steps, until the page is reloaded or another tab changes the plan. An
  entry in a field, a retiming, a drag and one hold of a key on a slider are each one step.
- Moving either Tall slider pauses the video, and letting go saves it.
- A valid entry in a field is kept on Enter, or before whatever you click or tap next acts. In the
  video's settings, Escape drops it. "Fit to (s)" and the artwork's size wait for Enter or their own
  button.
- A warning, its Widen and its Slow down act on the warning that you pressed. If that has just moved
  or gone, as it can when the press enters what you'd typed, nothing acts. A double click or a
  double tap acts once.
- Notices are at the bottom left, or near the top of a narrow window, away from the warnings.
- The route is dark with a light edge, to show on any picture. Its colors are only checked by eye.

## Known surprises

These can happen while you frame.

- The tall frame can jump at a keyframe that you add, as when that holds nothing and so isn't
  lowered for the band. A jump from one frame to the next is a cut, which has no warning.
- Any change of "Keep in view", even to "Nothing", puts "Tall: left or right" back to 0.
- A framing that grew in a resize doesn't shrink when the old size is entered again, but Undo
  restores it. One that its subject had pushed out is resized as it was set, and not as it was
  shown. So it can lose some of what it showed, though it still holds its subject.
- If a kept subject can't be cleared of the band at one end of a move, each frame is still lowered
  as far as it can be. That can bend the route, so a Steady move may not pan quite evenly.
- The largest wide frame's width is rounded down to a thousandth of a pixel, which can make it soft
  in an exact tie with "Soft above (%)". So artwork of 4000 × 1000 at 1080p needs 109%, and not
  108%. There's no such tie at 100%.
- New keeps the stage's magnification, so press "Show all" to see the whole of the new artwork.

These can happen while you retime.

- A change of rate can turn a cut into a very short move. That flashes a spot between its two ends,
  and may be listed as too fast, but nothing says that the cut was lost.
- A longer move can be slightly faster, since its frames fall elsewhere on the route. So one more
  frame after Slow down may bring the warning back.
- If Fit takes away the playhead's frame, and a second Fit brings it back before you've moved the
  playhead, it jumps back there.
- A file that's edited by hand is only held to 18,000 frames, which is over 300 seconds at a rate
  under 60. Such a video has to be shortened before a tour, a change of rate or Slow down. Fit and
  pushing can shorten it, and nothing lengthens it.

These come from the keyboard and the touch screen.

- Space plays even from a button, so press one with Enter. It does work "Push later keyframes" while
  that has the focus.
- A shortcut in the middle of any drag takes that drag back. Any other key that's repeating as you
  let go of a Tall slider can join that slide to the drag or slide before it, as one step of Undo.
- Shortcuts work behind the video's settings while one of their buttons has the focus. So Backspace
  or Delete there deletes the keyframe under the playhead, or in Subjects the chosen subject.
- On a phone that's held sideways, the stage can fill the window. A swipe then edits the plan and
  doesn't scroll, so turn the phone upright.

These concern what's saved and exported.

- A browser that's killed may lose the last minute of edits.
- If the browser's storage is full, changes are shown and exported but not saved. A notice says so.
- The exported rectangles are exact, but a program that goes by center and scale, as After Effects
  does, can show a sliver past the artwork. That's under a thousandth of a video pixel in the
  sample, and a quarter of one on artwork of a million pixels.
- The After Effects text has never been pasted into After Effects.

## The code

The code is in `site/src`, and each file's tests are beside it.

- `rules` has plain values and functions. It has all the claims too, apart from one in
  `views/camera_panel.stet`, and the longer proofs are in `rules/lemmas`.
- `state` has the page's vars. `editor.stet` says what makes a step of Undo and when it's saved,
  `warnings.stet` finds the warnings, and `retiming.stet` has the edits that can be refused.
- `views` draws the page.

The page uses Stet's look, icons, dialog, toasts, tabs, menus, tooltips, shortcuts, uploads,
data_table, undo and gestures. It leaves out three parts that might have fitted.

- The `Zoomable` view pans on a drag, which here has to draw. The stage uses that package's zoom
  rules and buttons under its own markup.
- extra/panes divides a row or a column. This layout is a grid whose areas go in another order on a
  phone, and Watch is there for a larger preview.
- extra/sortable orders a list, but keyframes are ordered by their moments.
