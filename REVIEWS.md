# Reviews

## 2027-01-08, of 13295bb

I drove the built page in Chromium, with a mouse, keys and touch.

- **The proved rules held** on 120 random plans (28,624 exported rows), checked by a separate script:
  edges, row counts, kept subjects, the band, and the warnings of soft frames and fast moves.
- **Nothing went wrong** with odd text in the number fields, damaged or hand-edited files, pictures
  of 18000 × 9600 and 60000 × 200, two tabs, New and then Undo, or shortcuts behind a dialog.
- **Speed is fine.** With 18,000 frames and 100 keyframes, a drag took about 60 ms a step, and the
  JSON export a second.

### Bugs, worst first

Each starts from the sample.

1. **A typed video setting is dropped without a word if the next click is on Export or Watch.**
   - Input: open the video's settings, type 15 in "Tall: captions (%)", and click Export without
     pressing Enter. Download the JSON.
   - Right: the tall frame's top at frame 0 is 3702.5. It's a valid entry that wasn't canceled, and
     it's kept after Tab, or a click on the stage, the timeline or the settings' own button.
   - Seen: the top is 3600, there's no notice, and the field is back at 0. So the export leaves the
     Lighthouse under the captions. "Length (s)", "Soft above (%)" and "Fast above (%)" are lost in
     the same way, and so is each after a click on Play, a tool's tab, a preview or a warning. A tap
     on Watch loses the band on a phone too. A page test shows it, with or without `--browser`.
2. **A slider that's dragged while the video plays leaves an edit that's shown and exported, but
   isn't saved.**
   - Input: give keyframe 1 a hold of 3 s, drag "Tall: more room" to 138, and press Space. While it
     plays, drag that slider to 255, and let go after the hold has ended. Click Pause, and then
     "Previous keyframe".
   - Right: the drag is either saved or wholly taken back. README.md says that the plan is kept in
     the browser.
   - Seen: the slider says 255 and the tall frame is 4518 × 8033, but the stored plan has 138. The
     right arrow key then puts it back to 138, with no notice. With "Tall: left or right", the export
     had the unsaved frame (left 1500), and a reload lost it (left 726.063).
3. **A resize to another shape crops a framing that its subject had pushed out.**
   - Input: in Subjects, set the Cat's Height to 2700. Keyframe 4's wide frame is now 4800 × 2700,
     from 11500 to 16300 across. In Artwork, set the width to 36000 and press Enter.
   - Right: it reaches from 23000 to 32600 at least. README.md says that a framing "still covers all
     that it showed, as far as the largest frame can", and there's room. A frame that was set to its
     size directly does.
   - Seen: it's 4800 × 2700, from 25400 to 30200, which is half of what it showed.
4. **The playhead jumps on a second Fit.** This one is slight.
   - Input: click keyframe 6, and Fit to 15 s, which puts the playhead at frame 449. Fit to 24 s.
   - Right: it stays at 449. README.md says that Fit leaves the playhead at its frame.
   - Seen: it goes to frame 660.

### For the owner to decide

- **Should a subject that's still under the band get a warning?** README.md says that it gets none.
  A subject 500 high and 100 from the artwork's bottom, in a frame 2160 high at 30%, is wholly
  covered, and the page says "No warnings" and "every held subject fits". The page's own close-ups
  fall short too: after "Tour them all", the Whale is partly covered at 20%, and from 29% so are the
  Lighthouse and the Balloon, which are stopped by their own tops.
- **Should a cut stay a cut at another rate?** Give keyframe 1 a hold of 5 s, which makes a cut, and
  choose 60 frames a second. The cut becomes a move of two frames, and the export's frame 239 flashes
  a spot halfway between the two. It's warned of as too fast (6423%), but not as a lost cut.
- **Should "Add a keyframe here" be able to make the tall frame jump?** At 25%, add one at
  frame 31. It holds nothing, so it isn't lowered, and the tall frame's top now jumps from 3820 to
  3598 in one frame, where it had moved by 2. That's a cut, so there's no warning.
- **Should "Keep in view" reset "Tall: left or right"?** Choosing "Nothing" took it from 10 to 0,
  which README.md doesn't mention.

## 2027-01-08, of 29fef64, a second look

I drove the built page in Chromium, in places that the review above didn't try. The code hasn't
changed since then, so its four bugs are still open.

- **The editing and timing rules held** on 152 random plans, on artwork from 100 to 1,000,000 pixels
  across. A separate script checked Widen, Slow down, Even out, Fit, adding a keyframe, and each
  exported row's edges. A third of the plans were toured first.
- **48 runs of up to 60 random actions** had no panic, even with keys pressed in the middle of a
  drag. After each, Undo led back to the sample, and Redo and a reload to the edited plan.
- **Nothing went wrong** with Back after another tab's edit, full storage, odd names, a browser in
  German, Arabic or Hindi, drawing on a magnified stage, sorting the export's table, a refused rate,
  or a transparent picture on artwork 900,000 pixels wide.

### Bugs, worst first

Each starts from the sample.

1. **Undo forgets all but the last 200 steps without a word, so a replaced plan can be lost.**
   - Input: rename the Cat, click New and Start, and sketch 205 short strokes. Undo until the button
     is disabled.
   - Right: the earlier plan is back. New says "Undo brings back the plan that's open", and README.md
     says that Undo lasts until a reload or another tab's change. Neither gives a limit.
   - Seen: it stops at the blank plan with five strokes, and the earlier plan is gone for good.
   - One held key is enough. Delete the Cat, give "Tall: more room" the focus, and hold the right
     arrow until the slider reaches its end. That's 217 steps, where a drag is one. Undo then stops
     with the slider at 117 and the Cat still deleted.
2. **Widen can change a keyframe other than the one whose warning was clicked.**
   - Input: choose 4K, click keyframe 4, and type 4000 in "Width" without pressing Enter. Click Widen
     beside "Tall: soft from 0.00 s to 1.40 s".
   - Right: keyframe 1's "Tall: more room" goes to 122, as it does if Enter is pressed first.
     README.md says that Widen touches no keyframe outside its stretch.
   - Seen: keyframe 1 stays at 100 and is still soft. Keyframe 2 goes from 100 to 171, with no notice.
     A double click on the first Widen also widens the stretch that's listed after it.
3. **On a phone that's held sideways, the page can get stuck on the stage.**
   - Input: in a touch window of 844 × 390 (I used Chromium's emulation), flick up gently from the
     previews, so that the page stops between 508 and 658 pixels down. Swipe up or down.
   - Right: there's some way to scroll on to the timeline, or back to Undo.
   - Seen: the stage is 540 high and fills the window, so no swipe scrolls, even at the sides. The
     first one changed keyframe 1's width from 5600 to 8038, and that was saved. Slow swipes from the
     top can't pass the stage either: it takes a harder flick.

### For the owner to decide

- **Should Backspace and Delete work behind the video's settings?** Open them, click Fit or Even out,
  and press Backspace, as if to correct the number. The keyframe under the playhead is deleted, with
  no notice. Undo brings it back.
- **Should New keep the stage's magnification?** After zooming in on the sample, a new plan opened on
  a tenth of its blank artwork's width, with no edge in sight.
