// How to play.
import widgets/dialog
import widgets/shortcuts
import ./keys
import ./pictures/utensils { UtensilPicture }
import ./planning/drawer { purpose }
import ./rules/book { max_entries }
import ./rules/coins { minutes_per_coin }
import ./rules/dough { faintest_knock, minutes_to_stir, peak_margin }
import ./rules/nights { Utensil }

pub view Help(on.close) {
  <dialog.Dialog aria-label="The laws of the game" on.close={on.close()}>
    <h2 tabindex="-1" autofocus>"The laws of the game"</h2>
    <ol>
      <li>
        <b>"Stack coins. "</b>
        "Each holds the lid down {minutes_per_coin} minutes longer, and makes it curl harder to its right. It topples toward its heavy side."
      </li>
      <li>
        <b>"Lay out a route "</b>
        "to the copper pan. The dotted line shows the way, to a little past the last utensil that it touches."
      </li>
      <li>
        <b>"Wake her within {peak_margin} minutes of the peak. "</b>
        "A crash has her up at once, but the faintest tap takes {minutes_to_stir(faintest_knock)} minutes. The gold bar on the chart shows that range."
      </li>
      <li>
        <b>"Study the Scorebook. "</b>
        "It keeps {max_entries} tries a night, with how near each miss came, and never drops the best or your own best. Choose one to put its track in the flour, set it up again, or watch it. “Rub out misses” takes out the tries that left the pan silent, apart from those two bests. A try with Hint’s whole solution still wins, but it’s marked as Desmond’s."
      </li>
    </ol>
    <ul>
      for utensil in Utensil.all {
        <li>
          <svg viewBox="-70 -34 140 68" role="img" aria-label={utensil.label}>
            <UtensilPicture utensil={utensil}/>
          </svg>
          {purpose(utensil)}
        </li>
      }
    </ul>
    <details>
      <summary>"Keys"</summary>
      <p>"Tab to a utensil, and move it with the arrows. Hold Shift for longer steps."</p>
      <shortcuts.Sheet commands={keys.while_planning}/>
    </details>
    <div class="controls">
      <button class="primary" on.click={on.close()}>"Quiet, please"</button>
    </div>
  </dialog.Dialog>
}
