// The framing that the page chooses for a subject.
import ./camera { Version }
import ./geometry { Rect }
import ./plan { Plan }
import ./shot { Shot, most_tall_height }

// The wide frame stays where it is, unless the subject is out of view.
pub fn holding(plan: Plan, shot: Shot, subject: Int?) -> Shot {
  kept = Shot { ..shot, subject, framing: plan.frame_of(shot, :wide), tall_shift: 0 }
  area = plan.held_area(kept) else return kept
  if kept.framing.contains(area) { kept } else { close_up(plan, kept, area) }
}

// Leaves some air round a subject. It stays far enough back to be sharp, unless the artwork is so
// small that this would hardly be a close-up.
pub fn close_up(plan: Plan, shot: Shot, area: Rect) -> Shot {
  spec largest = plan.camera(:wide).largest_width()
  claim plan.is_sharp(result, :wide) or plan.frame_of(result, :wide).width * 3 >= largest * 2

  // Only air takes it further back than that. Widths go in steps of 16, from 16 pixels.
  spec with_air = Version.wide.scale_to_cover(area) * 16 * 140 / 100
  spec tighter = result.framing.width - 16
  claim result.framing.width <= max(with_air, 16_000)
    or (tighter < plan.quality.sharp_width(:wide) and tighter * 3 < largest * 2)

  wide = plan.camera(:wide)
  airy = wide.version.scale_to_cover(area) * 140 / 100
  loosest = (wide.largest_width() * 2).ceil_div(3 * wide.version.across)
  framing = wide.fit(area.center(), max(airy, min(plan.quality.sharp_scale(:wide), loosest)))
  with_sharp_tall(plan, Shot { ..shot, framing, tall_shift: 0 })
}

// Gives a soft tall frame just enough more room to be sharp, if the slider goes that far.
pub fn with_sharp_tall(plan: Plan, shot: Shot) -> Shot {
  for tall_height in shot.tall_height..=most_tall_height {
    raised = Shot { ..shot, tall_height }
    if plan.is_sharp(raised, :tall) { return raised }
  }

  shot
}
