import widgets/dialog
import widgets/shortcuts
import ../state/keyboard

pub view Help(on.close) {
  <dialog.Dialog class="help" aria-label="How the family builds" on.close={on.close()}>
    <h2 tabindex="-1" autofocus>"How the family builds"</h2>
    <ul>
      <li>"Wherever you put a tile beside another, you set an example. The card tallies them."</li>
      <li>
        "Builders only put two tiles side by side if that pairing is on the card, and isn’t struck. The longer its tally, the more they favor it."
      </li>
      <li>
        "When nothing fits, they leave a green and ask for help. You can fill it, or let it be."
      </li>
      <li>
        "Each correction is an amendment, which the next generation inherits. It can even teach them a new kind of tile. Hold a tile over a plot first, to see the pairings that it would make."
      </li>
      <li>
        "To say “never”, press Strike beside a line of the card, whenever you may correct. Later builders won’t make that pairing until you press Restore. Each is an amendment, and what already stands is left alone."
      </li>
      <li>
        "If a district comes out dull, press Try again, whenever you may correct. The same builders clear their work and lay it afresh, by the card that they inherited. Your own tiles stay, and your new amendments wait for the next generation."
      </li>
      <li>
        "Your tiles are stitched down in blue, and nobody changes them. Undo takes back a slip."
      </li>
      <li>
        "Use Trace on a tile, or click a line of the card, to follow the red thread between an example and its copies."
      </li>
    </ul>
    <details>
      <summary>"Keys"</summary>
      <p>"On the map, the arrows move from plot to plot, and Enter uses your tool."</p>
      <p>"On the card, Tab moves to a line’s Strike or Restore, and Enter presses it."</p>
      <shortcuts.Sheet commands={keyboard.commands}/>
    </details>
    <button class="primary" on.click={on.close()}>"Back to the town"</button>
  </dialog.Dialog>
}
