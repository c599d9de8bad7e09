import ./sheet { Part }
import ./strain { Strain }

fn sentence(part: Part, flattened: List<Int>) -> Text {
  spots = WeakSpots {
    pocket: 4,
    top: Strain { stress: 150_900, limit: 150_000 },
    seam_index: 9,
    seam: Strain { stress: 80_200, limit: 80_000 },
  }

  Report { broken: Break { part, pocket: 4, flattened, load: 0 }, spots }.sentence()
}

test "each kind of break is told with the stress on the part that gave way" {
  expect sentence(:top(4), [4]) == "A top burst at 150 kPa."
  expect sentence(:top(4), [4, 5, 6]) == "3 joined pockets burst at 150 kPa."
  expect sentence(:seam(9), []) == "A seam opened at 80 kPa."
  expect sentence(:seam(9), [4]) == "A seam leaked at 80 kPa."
}

test "a prick is told with no stress, however many pockets it lets out" {
  expect sentence(:pinhole(4), [4]) == "Pricked by the needle."
  expect sentence(:pinhole(4), [4, 5]) == "Pricked by the needle."
}
