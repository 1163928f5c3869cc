// The dialog that explains the game.
import widgets/dialog
import widgets/shortcuts
import ./keys

pub view Help(on.close) {
  <dialog.Dialog class="help" aria-label="How to play" on.close={on.close()}>
    <header class="row">
      <h2>"How to play"</h2>
      <button class="end" on.click={on.close()}>"Close"</button>
    </header>
    <p
      class="example"
      role="img"
      aria-label="CART sends its R away, takes in an O, and becomes COAT."
    >
      <b>"C"</b><b>"A"</b><b class="tint-0">"R"</b><b>"T"</b>
      <span>"→"</span>
      <b>"C"</b><b class="tint-1">"O"</b><b>"A"</b><b>"T"</b>
    </p>
    <ol>
      <li>"Pick a letter, and then a gap in another house. Or just drag it there."</li>
      <li>"Every house must lose one letter and gain one. Those who stay keep their order."</li>
      <li>
        "Ring the bell. Each house that spells a new word lights up, and you win if they all do."
      </li>
    </ol>
    <p>
      "To change your mind, move the letter again, or pick its van to cancel it. "
      "Any plan that works wins, but every town can be moved in one "
      <strong>"grand loop"</strong>
      " through all its houses."
    </p>
    <p>
      <strong>"Check"</strong>
      " tells you whether your plan can still win, and marks the vans to cancel if it can’t. "
      "It costs nothing, and gives no word away. "
      <strong>"Hint"</strong>
      " shows a word from a win that keeps all your vans. "
      "A few words stay secret, and show as a question mark."
    </p>
    <details class="wide-only">
      <summary>"Playing by keyboard"</summary>
      <p>"Tab and the arrow keys go between letters and gaps, and Enter picks one."</p>
      <shortcuts.Sheet commands={keys.commands}/>
    </details>
  </dialog.Dialog>
}
