// What the player reads before a day begins.
import ./clock { ticks_per_second }
import ./desk { Desk }
import ./envelopes { Pile, UrgentLetter }
import ./game
import ./goals { Goals }
import ./plan { Errand }
import ./urgent { Urgent }
import ./week { Day }
import ./worker { Seat, Worker, calming_ticks }

pub view Briefing() {
  <section class="briefing sheet" key={game.day.name}>
    <hgroup>
      <p>"Day {Int(game.day) + 1} of {Day.all.size}"</p>
      <h2>{game.day.headline}</h2>
    </hgroup>
    <p>{game.day.briefing()}</p>
    <button class="primary" autofocus on.click={game.start()}>"Start {game.day.title}"</button>
    <HowToPlay/>
    <Goals day={game.day}/>
  </section>
}

view HowToPlay() {
  <ul aria-label="How to play">
    <li>
      <svg viewBox="-62 -54 124 124" aria-hidden="true">
        <Desk worker={Worker(Seat { person: :kofi, dots: 2 })} is_away={false}/>
      </svg>
      <p>
        <b>"Mug mail fills a dot. "</b>
        "When they're all full, that person replies to everyone on their lists. A dot fades after {calming_ticks / ticks_per_second} quiet seconds."
      </p>
    </li>
    <li>
      <svg viewBox="-30 -46 68 68" aria-hidden="true"><Pile size={4} would_provoke={false}/></svg>
      <p>
        <b>"Hold the button or Space to pause. "</b>
        "A whole bundle fills just one dot. A red bundle will still set someone off, so let them cool."
      </p>
    </li>
    <li>
      <svg viewBox="-34 -40 68 68" aria-hidden="true">
        <UrgentLetter
          urgent={Urgent {
            id: 0,
            errand: Errand(0, 60, :gary, :tom, ""),
            is_delivered: false,
            spare: 40,
          }}
        />
      </svg>
      <p><b>"Let go for urgent mail. "</b> "It waits with the rest, and none of it may be late."</p>
    </li>
  </ul>
}
