// The figures and the controls that surround the sheet.
import ./play

pub view Tally() {
  <dl class="tally">
    <div class="whole"><dt>"Whole"</dt><dd>{play.tally.whole}</dd></div>
    <div class="joined"><dt>"Joined"</dt><dd>{play.tally.joined}</dd></div>
    <div class="popped"><dt>"Popped"</dt><dd>{play.tally.popped}</dd></div>
  </dl>
}
