import widgets/tabs
import widgets/toasts
import widgets/tooltips
import ./keys
import ./planning/planning { Planning }
import ./planning/setup
import ./rules/arrangement { Arrangement }
import ./rules/nights { Night }

view Page() {
  <div class="studio dark" on.keydown={keys.press(event)}>
    <header>
      <h1>"The Old Starter’s " <em>"Last Season"</em></h1>
      <tabs.Tabs
        id="week"
        aria-label="Nights"
        items={Night.all}
        selected={setup.current.night}
        on.select={setup.open(Arrangement(value))}
      >
        view label(choice) { {choice.day[..3]} }
      </tabs.Tabs>
    </header>
    <main>
      <tabs.Panel id="week" class="set"><Planning/></tabs.Panel>
    </main>
    <tooltips.Tooltips/>
    <toasts.ToastList/>
  </div>
}
