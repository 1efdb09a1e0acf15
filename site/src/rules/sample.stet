// The plan that a first visit opens with. It has two warnings on purpose: a subject that's too
// large, and a soft stretch.
import ./geometry { Artwork, Rect }
import ./plan { Plan }
import ./shot { Shot }
import ./timeline { Keyframe, Timeline }

pub fn harbor() -> Plan {
  keyframes: List<Keyframe> = [
    stop(0, 30, Rect.from_pixels(200, 3600, 5600, 3150), 1),
    stop(120, 150, Rect.from_pixels(6300, 420, 4000, 2250), 2),
    stop(225, 255, Rect.from_pixels(4500, 2800, 6880, 3870), 3),
    stop(345, 390, Rect.from_pixels(12_700, 5200, 2400, 1350), 4),
    stop(510, 540, Rect.from_pixels(1600, 7250, 3840, 2160), 5),
    stop(660, 719, Rect.from_pixels(480, 0, 17_040, 9585), none),
  ]

  line = Timeline.of(:fps_30, 720, keyframes) else panic("the sample's keyframes are in order")
  var made = Plan(Artwork { width: 18_000, height: 9600 }, line)
  made.backdrop = :harbor
  made.set_subject(1, "Lighthouse", Rect.from_pixels(1500, 3820, 840, 2560))
  made.set_subject(2, "Balloon", Rect.from_pixels(7840, 740, 1120, 1620))
  made.set_subject(3, "Train", Rect.from_pixels(4980, 4300, 5860, 500))
  made.set_subject(4, "Cat", Rect.from_pixels(13_680, 5670, 400, 400))
  made.set_subject(5, "Whale", Rect.from_pixels(2560, 7920, 2040, 1040))
  made
}

fn stop(arrives: Int, leaves: Int, framing: Rect, subject: Int?) -> Keyframe {
  Keyframe { arrives, leaves, shot: Shot { framing, subject } }
}
