// Which sheet the player finds on coming to the page, by a link, a reload, Back or Forward, and the
// address that leads back to it.
import browser
import ./address
import ./bench { Bench }
import ./play
import ./saves

// A link gets the number that it asks for. After Back or Forward, the address only says which sheet
// was in play back then, so its roll's kept sheet wins.
pub fn first_bench() -> Bench {
  link = address.current()
  roll = if link.is_bare() { saves.last_roll() else :regular } else { link.roll() }
  asked = link.number()
  if saves.load(roll) is some(kept) {
    if asked is none or asked == kept.number or was_loaded_by_back_or_forward() { return kept }
  }

  Bench(roll, asked else (1 + Random.below(9000)))
}

// The first sheet becomes its roll's kept one before anything has popped. That's how a link
// replaces a kept sheet of another number, and how a bare address later finds this roll.
task keep_first_sheet { saves.save(play.bench) }

// Back and Forward bring a page in one of two ways. The first is to load it afresh.
fn was_loaded_by_back_or_forward() -> Bool {
  window.performance.get_entries_by_type("navigation")
    .any(entry => entry.as<PerformanceNavigationTiming>()?.type == :back_forward)
}

// The second is out of the browser's cache, just as it was left, although later pages may have
// played on. The kept sheet wins here too.
task resume_from_cache {
  loop {
    if (await window.next_pageshow()).persisted {
      play.resume(saves.load_if_newer(play.bench.roll) else play.bench)
    }
  }
}

// The address follows the sheet. It also has to be put right after Back from a fragment, such as
// #top, which brings an old address to the same page.
task keep_address {
  restart on play.bench.roll, play.bench.number, address.current()

  address.show(play.bench.roll, play.bench.number)
}
