import widgets/tabs
import widgets/toasts
import widgets/tooltips
import ./coverage/broadcast { Broadcast }
import ./game
import ./keys
import ./planning/planning { Planning }
import ./planning/setup
import ./rules/nights { Night }

view Page() {
  <div class="studio dark" on.keydown={if game.stage is :planning { keys.press(event) }}>
    <header>
      <h1>"The Old Starter’s " <em>"Last Season"</em></h1>
      <tabs.Tabs
        id="week"
        aria-label="Nights"
        items={Night.all}
        selected={setup.current.night}
        on.select={game.open(value)}
      >
        view label(choice) { {choice.day[..3]} }
      </tabs.Tabs>
    </header>
    <main>
      <tabs.Panel id="week" class="set">
        match game.stage {
          :planning => <Planning on.play={game.play()}/>
          :on_air(programme) => <Broadcast
            programme={programme}
            on.finish={game.rearrange()}
            on.stop={game.rearrange()}
          />
        }
      </tabs.Panel>
    </main>
    <tooltips.Tooltips/>
    <toasts.ToastList/>
  </div>
}
