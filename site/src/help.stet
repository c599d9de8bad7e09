// The dialog that explains the sheet and lists the keys.
import widgets/dialog
import widgets/shortcuts
import ./focus
import ./keys

pub view Help(on.close) {
  var was_pointer_used = false

  fn close() {
    on.close()
    focus.after_dialog(@was_pointer_used)
  }

  <dialog.Dialog
    class="help"
    aria-label="How it works"
    on.close={close()}
    on.pointerdown={@was_pointer_used = true}
  >
    <h2 tabindex="-1" autofocus>"How it works"</h2>
    <p>
      "Each pocket has a film of its own strength, and its air pushes back harder the more it's "
      "squeezed. Film shows a rainbow as it nears its limit."
    </p>
    <p>
      "The top and the seams race to their limits. If the top gets there first it bursts, and its "
      "load lands on the neighbors. If a seam does, the air passes next door. The two pockets turn "
      "amber, take twice the load, and go flat together. Beside a popped pocket, the air just leaks "
      "away."
    </p>
    <p>
      "For one quick pop, tap a pocket with the needle. It goes flat at once, however strong its "
      "film. The needle doesn't squeeze, so it leaves the neighbors alone."
    </p>
    <p>
      "There are three rolls, and each keeps its sheet as you left it. Pick one by its button, or by "
      "R, which goes Fine, Regular, Jumbo and round again."
    </p>
    <p>
      "A sheet's roll and number set all of its strengths, so a link to this page gives a friend the "
      "same one."
    </p>
    <h3>"Keys"</h3>
    <p>"The arrow keys aim, and Space presses. To roll or wring, hold Space and use the arrows."</p>
    <shortcuts.Sheet commands={keys.commands}/>
    <button class="primary" on.click={close()}>"Back to the bubbles"</button>
  </dialog.Dialog>
}
