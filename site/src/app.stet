import widgets/toasts
import widgets/tooltips
import ./arrival
import ./bench
import ./help { Help }
import ./keys
import ./panels
import ./play
import ./pointers
import ./saves
import ./sheet
import ./shelf
import ./speaker { BrowserSpeaker, Speaker }
import ./stage { Stage }

with Speaker = BrowserSpeaker {}

// Unless it's flat, a sheet is only replaced by N or by the New sheet button. `keys.run_shortcut`
// has the claim that says which key.
claim never uses bench.Bench.new except [
  arrival.first_bench,
  bench.Bench.restored,
  bench.Bench.with_next_sheet,
  shelf.Shelf.swap,
]

claim never uses bench.Bench.with_next_sheet except [play.next_sheet]

claim never uses play.next_sheet except [
  play.finish_sheet,
  keys.run_shortcut,
  panels.NewSheetButton,
]

claim never uses play.finish_sheet except [play.advance]

// Changing rolls goes by way of the shelf, whose claims say that no sheet is lost there.
claim never uses bench.Bench.made_still except [shelf.Shelf.swap, play.resume]
claim never uses shelf.Shelf.replace except [play.choose_roll]

// A saved sheet is only fetched as the page opens or returns, or for the roll that's being chosen.
claim never uses bench.Bench.restored except [saves.load]

claim never uses saves.load except [
  arrival.first_bench,
  play.choose_roll,
  arrival.resume_from_cache,
]

claim never uses play.resume except [arrival.resume_from_cache]

// Nothing pricks but a pointer or Space as it goes down.
claim never uses sheet.Sheet.prick except [bench.Bench.prick]
claim never uses bench.Bench.prick except [play.hold]
claim never uses play.hold except [pointers.pressed, keys.press_space]

view Page() {
  <main class="bench dark" on.keydown={keys.pressed(event)}>
    <header>
      <hgroup>
        <h1>"A Sheet of Packing Bubbles"</h1>
        <p>
          <span>"Sheet no. {play.bench.number}"</span>
          if play.popped_in_all > 0 {
            " · "

            <span>"{play.popped_in_all.with_commas()} popped in all"</span>
          }
        </p>
      </hgroup>
      <panels.Tally/>
    </header>
    <Stage/>
    <footer>
      <panels.Advice/>
      <panels.Gauge/>
      <panels.Rolls/>
      <panels.Tools/>
      <panels.Actions/>
    </footer>
    if keys.is_help_open { <Help on.close={keys.show_help(false)}/> }
    <toasts.ToastList/>
    <tooltips.Tooltips/>
  </main>
}
