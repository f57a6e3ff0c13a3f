import widgets/tabs
import ./pictures/cast { Baker, Bowl, Pan }
import ./pictures/room { Room }
import ./rules/kitchen
import ./rules/nights { Night }

var night = Night.monday

view Page() {
  live room = kitchen.on(@night)

  <div class="studio dark">
    <header>
      <h1>"The Old Starter’s " <em>"Last Season"</em></h1>
      <tabs.Tabs
        id="week"
        aria-label="Nights"
        items={Night.all}
        selected={@night}
        on.select={@night = value}
      >
        view label(choice) { {choice.day[..3]} }
      </tabs.Tabs>
    </header>
    <main>
      <tabs.Panel id="week" class="set">
        <div class="screen">
          <svg viewBox="0 0 {kitchen.width} {kitchen.height}" role="img" aria-label="The kitchen">
            <Room night={@night}/>
            <Pan at={@room.pan}/>
            <Baker at={@room.chair}/>
            <Bowl at={@room.bowl} coins={[3]}/>
          </svg>
        </div>
      </tabs.Panel>
    </main>
  </div>
}
