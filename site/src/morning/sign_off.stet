// The end of the last broadcast.
import ../commentary/booth { LiveBooth }
import ../commentary/script { Cue }
import ../coverage/voices
import ../pictures/loaf { LoafPicture, Rosette }
import ../rules/nights { Night }
import ../rules/season { Season }
import ./breakfast { Daybreak }

const farewell = [
  Cue {
    at: 0.0,
    speaker: :marjorie,
    words: "And that was the last loaf. The van is outside, and she’s scraping down the bowl.",
  },
  Cue {
    at: 5.0,
    speaker: :desmond,
    words: "Hold on, Marjorie. She’s opening the box marked JARS.",
  },
  Cue {
    at: 9.0,
    speaker: :marjorie,
    words: "A spoonful in each. The postman. The twins. She’s going all the way down the queue.",
  },
  Cue { at: 15.0, speaker: :desmond, words: "It isn’t retiring at all. It’s going into coaching." },
  Cue {
    at: 20.0,
    speaker: :marjorie,
    words: "The big jar rides in the front seat. And the alarm clock… she’s leaving it on the step.",
  },
  Cue {
    at: 26.0,
    speaker: :desmond,
    words: "They’ll talk about this season, you know. The way we talk about the rye.",
  },
  Cue {
    at: 32.0,
    speaker: :marjorie,
    words: "So from Desmond, from me, and from the old starter: keep it somewhere warm. Good night.",
  },
  Cue { at: 38.0, speaker: :desmond, words: "Good morning, Marjorie." },
]

// Each small jar has a place along the counter, and a name on its label.
const heirs: List<(Int, Text)> = [
  (110, "Postman"), (230, "The twins"), (350, "No. 14"), (650, "Dr Rao"), (770, "Marjorie"),
  (890, "Desmond"),
]

pub view SignOff(week: Season, on.revisit) {
  var seconds = 0.0
  live narration = voices.narrate(farewell, @seconds)

  task keep_time {
    while farewell.any(cue => cue.at >= @seconds) {
      await sleep(1s)
      @seconds += 1.0
    }
  }

  <div class="screen">
    <svg
      viewBox="0 0 1000 620"
      role="img"
      aria-label="The week’s loaves on a shelf, and the starter in jars"
    >
      <Daybreak/>
      <Shelf week={week}/>
      <g transform="translate(500 560) scale(1.6)"><Jar label="Front seat"/></g>
      for i, heir in heirs key i {
        if @seconds >= F64(8 + i) {
          <g transform="translate({heir.0} 550)"><Jar label={heir.1}/></g>
        }
      }
    </svg>
  </div>
  <LiveBooth cues={farewell} seconds={@seconds} voiced={@narration.speaking}/>
  <div class="desk">
    <Standings week={week}/>
    <div class="controls"><button on.click={on.revisit()}>"Back to Monday"</button></div>
  </div>
}

view Standings(week: Season) {
  live rosettes = week.best.count((_, loaf) => loaf.has_rosette())
  live own_rosettes = Night.all.count(night => week.own_best(night)?.has_rosette() == true)
  live still_to_win = Night.all.filter(night => week.own_best(night)?.verdict() != :peak)
  live own_wins = Night.all.size - @still_to_win.size

  <section class="report" tabindex="-1" autofocus>
    <small>"Close of play"</small>
    <h2 class="lit">"Forty years, not out"</h2>
    <p>"Seven nights won, with {@rosettes.with_noun("rosette", "rosettes")}."</p>
    <p>
      "Your own: {@own_wins.with_noun("win", "wins")} and {@own_rosettes.with_noun("rosette", "rosettes")}."
    </p>
    <dl class="scorecard">
      for night in Night.all {
        best = week.best.get(night) else continue
        <dt>
          "{night.day} " <small>"· {week.book(night).tries.with_noun("try", "tries")}"</small>
        </dt>
        <dd>
          if best.has_rosette() { <span class="lit">"★ "</span> } "{best.height()} mm"
        </dd>
      }
    </dl>
    if @still_to_win.is_empty() {
      <p class="quote">"“All seven, and all your own work. Congratulations.” — Desmond"</p>
    } else {
      <p>"Still to be won without Desmond: {@still_to_win.map(night => night.day).join(", ")}."</p>
    }
  </section>
}

view Shelf(week: Season) {
  <rect x="275" y="200" width="700" height="26" rx="4" fill="#8d5a2d"/>
  for i, night in Night.all key i {
    best = week.best.get(night) else continue
    <g transform="translate({331 + i * 98} 200)">
      <g transform="scale(0.43)"><LoafPicture loaf={best}/></g>
      <text y="18" text-anchor="middle" font-size="14" fill="#fbefd0">{night.day}</text>
      if best.has_rosette() { <g transform="translate(0 45) scale(0.45)"><Rosette/></g> }
    </g>
  }
}

view Jar(label: Str) {
  <g class="jar">
    <ellipse rx="52" ry="6" fill="#3a1f0c55"/>
    <rect
      x="-46"
      y="-120"
      width="92"
      height="120"
      rx="15"
      fill="#ffffff66"
      stroke="#fffaf0"
      stroke-width="3"
    />
    <path d="M-41-82q20-14 41-7t41 0v74q0 10-10 10h-62q-10 0-10-10z" fill="#fbefd0"/>
    <path
      d="M-26-74h0M-4-70h0M22-76h0M-18-16h0M16-14h0"
      stroke="#dcbd82"
      stroke-width="7"
      stroke-linecap="round"
    />
    <path d="M-40-134h80l12 30-18-5-17 7-17-6-17 6-17-7-18 5z" fill="#c4553f"/>
    <path d="M-44-121h88" stroke="#fbefd0" stroke-width="2.5"/>
    <rect x="-42" y="-57" width="84" height="27" fill="#e6cd94" transform="rotate(-2)"/>
    <text y="-38" text-anchor="middle" font-size="15" font-style="italic" fill="#4a3620">
      {label}
    </text>
  </g>
}
