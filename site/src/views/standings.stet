// The player's circles and score, beside those of the other clerks.
import ../session
import ./seal { Seal }

pub view Standings() {
  <section class="sheet">
    <h2>"At the counters" <small>"File {session.file}, to date"</small></h2>
    <ol class="standings">
      for standing in session.standings key standing.clerk?.name else "you" {
        <li class.you={standing.clerk is none}>
          <span class="who">
            <b>{standing.clerk?.title else "You"}</b>
            <small>{standing.clerk?.habit else "new here"}</small>
          </span>
          <span class="seals">
            for index, size in standing.circles key index { <Seal size={size}/> }
          </span>
          <strong>{standing.score.with_commas()}</strong>
        </li>
      }
    </ol>
  </section>
}
