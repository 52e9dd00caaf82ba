// The writing on the chalkboard.
import ./clock
import ./game
import ./ledger { Tally, as_drops }

pub view Lesson() {
  <section class="chalk lesson">
    <h1>"Carnations Drinking Dye"</h1>
    <p role="status">{game.lesson}</p>
  </section>
}

pub view Ledger() {
  <section class="chalk ledger">
    <p class="clock" role="timer">
      <time>{clock.as_time(game.reading.seconds)}</time>
      " {game.reading.milliliters} ml drunk"
    </p>
    <h2>"Where is the dye?"</h2>
    <p class="key">"in the jars + in the flower = drops added"</p>
    <ul>
      for tally in game.tallies { <Sum tally={tally}/> }
    </ul>
  </section>
}

view Sum(tally: Tally) {
  <li class="dye-{tally.dye.name}">
    <b>{tally.dye.label}</b>
    <span>"{as_drops(tally.in_jars)} + {as_drops(tally.in_flower)} = {tally.added / 100}"</span>
  </li>
}
