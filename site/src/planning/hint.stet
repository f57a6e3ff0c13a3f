// Help for a player who's stuck: a tip, then the coins, and then a whole solution.
import widgets/dialog
import ../rules/arrangement { Arrangement, Plan }
import ../rules/nights { Night }
import ../rules/solutions { solution }
import ./setup

table tip(night: Night) -> Str {
  :monday    => "Get the time right first, which is three coins or four. The curl will carry it wide, so either aim higher up the room or have a spoon waiting."
  :tuesday   => "Four coins, over the top of the boxes. Have a spoon waiting on the far side, and mind it doesn’t arrive too hard."
  :wednesday => "Five coins, down past the end of the boxes. A spoon to turn it across the room, and a board to flick it up."
  :thursday  => "Six coins. Set off up the room, bank it left off a board, and spoon it down through the gap."
  :friday    => "Seven coins, straight out of the open side. Tighten the first turn with a board, and ride the curl over the top."
  :saturday  => "I’d risk nine coins, and an early pin to straighten it and keep the knock firm. Then the board, then the spoon."
  :sunday    => "Nine coins, away from her. Spoon it up the room, and let the pin carry it wide of the boxes. Give it its lap."
}

pub view Hint(on.close) {
  live night = setup.current.night

  fn follow(plan: Plan) {
    setup.change_to(Arrangement(@night, plan: plan))
    on.close()
  }

  <dialog.Dialog aria-label="A word from Desmond" on.close={on.close()}>
    <h2>"A word from Desmond"</h2>
    <p class="quote">"“{tip(@night)}”"</p>
    <div class="controls wrapping">
      <button
        on.click={follow(Plan { coins: solution(@night).coins, pieces: setup.current.pieces })}
      >
        "Stack my coins"
      </button>
      <button on.click={follow(solution(@night).plan())}>"Set it all up"</button>
      <button class="primary" autofocus on.click={on.close()}>"I’ll manage"</button>
    </div>
  </dialog.Dialog>
}
