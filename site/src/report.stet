// What gave way, as the gauge tells it.
import ./sheet { Break, WeakSpots }

// `spots` is how things stood just before.
pub data Report { broken: Break, spots: WeakSpots }

pub fn Report.sentence(self) -> Text {
  count = @broken.flattened.size
  (top, seam) = (@spots.top.stress / 1000, @spots.seam.stress / 1000)
  match @broken.outcome() {
    :burst if count == 1 => "A top burst at {top} kPa."
    :burst => "{count} joined pockets burst at {top} kPa."
    :passed => "A seam opened at {seam} kPa."
    :leaked => "A seam leaked at {seam} kPa."
    :pricked => "Pricked by the needle."
  }
}
