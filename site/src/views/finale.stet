// What's shown when a chart is finished.
import browser
import ../drawing/point { line_through, placed }
import ../drawing/marks { course, position_on }
import ../rules/bird { Bird }
import ../state/play
import ./layers { Layer }
import ./shapes { Godwit }
import ./voyage { Onward }

const ms_a_day = 1100.0
const days_of_rest = 2.0

// The flock sets out together, flies its tracks, rests, and sets out again.
pub view Migration() {
  live last_day = F64(play.birds.map(bird => bird.flight.landfall().day).max() else 0)
  var wants_motion = false
  var days_aloft = 0.0
  live day = if @wants_motion { @days_aloft.floor_mod(@last_day + days_of_rest) } else { @last_day }

  // The streams stop and start as soon as the setting changes, so the flock does too.
  task follow_setting {
    reduced_motion = window.match_media("(prefers-reduced-motion: reduce)")
    loop {
      @wants_motion = not reduced_motion.matches
      _ = await reduced_motion.next_change()
    }
  }

  task fly {
    run while @wants_motion

    start = await Window.next_frame()
    loop { @days_aloft = (await Window.next_frame() - start) / ms_a_day }
  }

  <Layer sea={play.sea} class="migration">
    for bird in play.birds { <Migrant bird={bird} day={@day}/> }
  </Layer>
}

// A bird keeps facing along its heading, wherever the wind carries it.
view Migrant(bird: Bird, day: F64) {
  live stops = course(play.game.chart, bird.flight)

  <g class="bird-{bird.number}" class.followed={bird.number == play.followed}>
    <path class="wake" d={line_through(@stops)}/>
    <g class="migrant" transform={placed(position_on(@stops, day), bird.flight.heading)}>
      <Godwit/>
    </g>
  </g>
}

pub view Congratulations() {
  <section class="finished">
    <h3>"The whole chart streams"</h3>
    <p>
      "You recovered {play.game.winds_to_find()} winds from {play.birds.size} flights, "
      "and every godwit has made landfall."
    </p>
    <Onward/>
  </section>
}
