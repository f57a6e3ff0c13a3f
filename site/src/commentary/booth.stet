// The commentary box, with the last thing that each of the two has said.
import ./phrases { Exchange }
import ./script { Cue, Speaker }

pub view Booth(exchange: Exchange, speaking: Speaker? = none, unfinished: Text? = none) {
  <section class="booth" aria-label="Commentary" aria-live="polite">
    <Seat
      name="Marjorie Pell"
      words={exchange.marjorie}
      is_quiet={speaking == :desmond}
      unfinished={unfinished}
    >
      <Marjorie/>
    </Seat>
    <Seat name="Desmond Oake" words={exchange.desmond} is_quiet={speaking == :marjorie}>
      <Desmond/>
    </Seat>
  </section>
}

// While a line is being `voiced`, later captions wait their turn. Marjorie's calls can't, so they
// go below a line that she's still saying.
pub view LiveBooth(cues: [Cue], seconds: F64, voiced: Cue?) {
  live said =
    cues.filter(cue => cue.at <= if cue.is_call { seconds } else { voiced?.at else seconds })
  live is_overtaken = voiced?.speaker == :marjorie and voiced != @said.last()

  <Booth
    exchange={Exchange(last_words(@said, :marjorie), last_words(@said, :desmond))}
    speaking={(voiced else @said.last())?.speaker}
    unfinished={if @is_overtaken { voiced?.words } else { none }}
  />
}

fn last_words(said: [Cue], speaker: Speaker) -> Text {
  said.last_where(cue => cue.speaker == speaker)?.words else "…"
}

view Seat(name: Str, words: Str, is_quiet: Bool, children: view(), unfinished: Text? = none) {
  <div class="seat" class.quiet={is_quiet}>
    <svg viewBox="-40 -40 80 80" aria-hidden="true" stroke-linecap="round">
      children()
      <g fill="none" stroke="#14172a">
        <path d="M-21-4a21 24 0 0 1 42 0M-21 2q1 14 12 15" stroke-width="2.5"/>
        <path d="M-21-5v7M21-5v7M-9 17h1" stroke-width="7"/>
      </g>
    </svg>
    <div>
      <b>{name}</b>
      if unfinished is some(earlier) { <p>{earlier}</p> }
      <p key={words}>{words}</p>
    </div>
  </div>
}

view Marjorie() {
  <ellipse cy="44" rx="31" ry="24" fill="#b2566a"/>
  <path d="M-24 14q-6-42 24-42t24 42z" fill="#d9dbe6"/>
  <path d="M-17-6q16-2 22-11q4 8 12 11q0 27-17 27t-17-27" fill="#a9714b"/>
  <path
    d="M-12 25q12 12 24 0"
    fill="none"
    stroke="#f6efdf"
    stroke-width="3.5"
    stroke-dasharray="0 5"
  />
  <g fill="none" stroke="#f0b450" stroke-width="1.5">
    <circle cx="-7" r="5.5"/><circle cx="7" r="5.5"/>
  </g>
  <path d="M-7 0h0M7 0h0" stroke="#2b1810" stroke-width="3"/>
  <path d="M-3 12q4 3 8 0" fill="none" stroke="#6b2430" stroke-width="2"/>
}

view Desmond() {
  <ellipse cy="44" rx="33" ry="24" fill="#7b7f4f"/>
  <path d="M-9 24l18 9v-9l-18 9z" fill="#f0b450"/>
  <ellipse cy="-8" rx="22" ry="10" fill="#c9c9d2"/>
  <ellipse cy="-1" rx="18" ry="23" fill="#edbb96"/>
  <path d="M-7-1h0M7-1h0" stroke="#2b1810" stroke-width="3"/>
  <path d="M-12-6l8-2M12-6l-8-2" stroke="#f6f2ea" stroke-width="3.5"/>
  <path d="M-12 13q3-9 12-6q9-3 12 6q-7 1-12-2q-5 3-12 2" fill="#f6f2ea"/>
}
