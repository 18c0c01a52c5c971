import widgets/dialog
import widgets/shortcuts
import ../state/commands

pub view Help(on.close) {
  <dialog.Dialog aria-label="How it works" on.close={on.close()}>
    <h2>"How it works"</h2>
    <p>
      "Each cargo is tipped along a line, and runs out at its natural slope. It leans on any wall "
      "that it meets, and spills round the ends. Pull its two knobs apart for a ridge, or bring "
      "them together for a cone."
    </p>
    <p>
      "A heap stops growing when more would top a wall, overload the ground, pass the stacker's "
      "height, or reach the apron or the quay's edge. The rest has no room, and a red diamond on "
      "the chosen heap marks what stopped it."
    </p>
    <p>
      "A neighbor never stops a heap, but you're warned if two come within the gap on the same day."
    </p>
    <p>
      "Lorries take a cargo's daily rate on each collection day, and all that's left on its last. A "
      "heap counts at its morning stock all day, as if the crew had trimmed it evenly round its crest."
    </p>
    <p>
      "With a lorry load set, a day takes only as many full lorries as fit within the rate. Leave it "
      "at 0 if you don't count lorries."
    </p>
    <p>
      "These are estimates for planning, on squares of one metre. They leave out a wall's own "
      "weight, and whether it can stand the cargo's push."
    </p>
    <p>"The arrow keys move whatever has the focus by a metre, or by five with Shift."</p>
    <shortcuts.Sheet commands={commands.all}/>
    <footer><button on.click={on.close()}>"Close"</button></footer>
  </dialog.Dialog>
}
