// The carrier from the side. She bounces for as long as she's off a bank, whether or not a key is
// pressed.
import extra/term_ui as ui
import ./palette
import ./trip { Trip }

const width = 9

// A bounce hangs in the air this long for each step of its height.
const hang_time = 160ms

type Pose = standing | crouched | airborne | swimming | cheering

table picture(pose: Pose) -> [Str; 4] {
  :standing => ["", "  o ┬", ` ✉|\│`, `_/ \┴_`]
  :crouched => ["", "   o", " ✉<┬>", " _>┴<_"]
  :airborne => ["   o", ` ✉/┬\`, "  ╰┼╯", " _ ╵ _"]
  :swimming => ["", " ° ✉ °", `  \o/`, " ~~~~~"]
  :cheering => ["", ` \o/┬`, "  | │", `_/ \┴_`]
}

pub fn show(trip: Trip) {
  pose: Pose = match trip.status {
    :splashed => :swimming
    :won => :cheering
    :underway if trip.is_on_bank() => :standing
    :underway => bouncing(hang_time * trip.carrier.height)
  }

  ui.canvas(width: :fixed(width), (edit frame) => {
    for row, line in picture(pose) { frame.put(0, row, line, palette.strong) }
  })
}

fn bouncing(beat: Duration) -> Pose {
  // The timer's only job is to make the view run again.
  _ = ui.every("bouncing", beat)
  if ui.elapsed().ms() / beat.ms() % 2 == 0 { :crouched } else { :airborne }
}
