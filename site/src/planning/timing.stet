// When the lid will lift, set against when the dough will peak.
import ../pictures/rise_chart { RiseChart }
import ../rules/coins { CoinCount, lift_time }
import ../rules/dough { Peak, clock_text, faintest_knock, wake_time }
import ../rules/forecast { Outlook, outlook, winning_knocks }

table advice(prospect: Outlook) -> Str {
  :too_soon => "Too soon. Each coin holds it 20 minutes longer."
  :faint    => "Only the faintest tap would let her doze long enough."
  :gentle   => "A gentle knock would let her doze until the peak."
  :firm     => "No time to doze. It will take a firm knock."
  :too_late => "Too late, however hard it lands. Take a coin off."
}

pub view Timing(peak: Peak, coins: CoinCount) {
  <dl class="figures">
    <div><dt>"Lid lifts"</dt><dd class="lit">{clock_text(lift_time(coins))}</dd></div>
    <div><dt>"Dough peaks"</dt><dd class="peak">{clock_text(peak)}</dd></div>
  </dl>
  <RiseChart peak={peak} from={wake_time(coins, 100)} to={wake_time(coins, faintest_knock)}/>
  <div role="status">
    <p class="advice">{advice(outlook(peak, coins))}</p>
    if winning_knocks(peak, coins) is some((softest, hardest)) {
      <p class="knocks lit">"Any knock from {softest}% to {hardest}% wins."</p>
    }
  </div>
}
