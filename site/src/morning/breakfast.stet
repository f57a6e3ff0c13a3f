// The morning's loaf on its board, beside a ruler and the outline of the best that it could be.
import ../pictures/loaf { LoafPicture, Rosette, outline }
import ../rules/dough { Loaf }

pub view Breakfast(baked: Loaf) {
  <svg viewBox="0 0 1000 620" role="img" aria-label="The loaf, {baked.height()} millimetres tall">
    <Daybreak/>
    <rect
      x="125"
      y="500"
      width="750"
      height="32"
      rx="12"
      fill="#c9884f"
      stroke="#8d5a2d"
      stroke-width="3"
    />
    <g transform="translate(500 500) scale(2.6)">
      <path
        d={outline(Loaf { minutes_late: 0 })}
        fill="none"
        stroke="#7a5a3a"
        stroke-width="0.7"
        stroke-dasharray="3 3"
      />
      if baked.verdict() != :peak {
        <text y="-145" text-anchor="middle" font-size="7.5" font-style="italic" fill="#5c4128">
          "what it might have been"
        </text>
      } else {
        <path
          class="embers"
          d="M-30-146q-8-9 0-18t0-16M0-150q-8-9 0-18t0-16M30-148q-8-9 0-18t0-16"
          fill="none"
          stroke="#fff9"
          stroke-width="3"
          stroke-linecap="round"
        />
      }
      <g class="loaf"><LoafPicture loaf={baked}/></g>
      <Ruler height={baked.height()}/>
    </g>
    if baked.has_rosette() {
      <g transform="translate(215 470) rotate(-10) scale(1.4)"><Rosette/></g>
    }
  </svg>
}

pub view Daybreak() {
  <rect width="1000" height="620" fill="#ecd0a8"/>
  <rect x="50" y="45" width="190" height="230" fill="#f9b98a"/>
  <circle cx="160" cy="215" r="42" fill="#fff1c2"/>
  <path d="M50 275v-50l30-22 30 22v20h30v-14l26-16 26 16v-24h14v30h34v38z" fill="#b9808a"/>
  <path
    d="M50 45h190v230h-190zM145 45v230M50 160h190"
    fill="none"
    stroke="#fff7e6"
    stroke-width="10"
  />
  <path d="M245 45l755 330v150h-520l-235-250z" fill="#fff3d155"/>
  <rect y="522" width="1000" height="98" fill="#7d5538"/>
  <path d="M0 560h1000M0 598h1000" stroke="#69452c" stroke-width="2"/>
}

view Ruler(height: Int) {
  <g transform="translate(152 0)" font-size="6" fill="#4a3620">
    <rect y="-158" width="22" height="166" rx="2" fill="#fbf3df"/>
    for mark in 0..=150 by 10 {
      <path
        d="M0 {-mark}h{if mark % 50 == 0 { 8 } else { 4 }}"
        stroke="#4a3620"
        stroke-width="0.6"
      />
      if mark % 50 == 0 { <text x="10" y={2 - mark}>"{mark}"</text> }
    }
    <path class="pointer" d="M0 {-height}l-8-4v8z" fill="#bd3b32"/>
  </g>
}
