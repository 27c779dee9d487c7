// The list of birds, and the log of the one that's followed.
import icons { Icon }
import ../rules/bird { Bird, Standing }
import ../rules/compass { Direction }
import ../state/play
import ../words
import ./shapes { Godwit }

pub view Flock() {
  <div class="flock" role="group" aria-label="Birds">
    for bird in play.birds {
      <button
        class="plain bird-{bird.number}"
        aria-label="{bird.name}, heading {bird.flight.heading.label}, {bird.standing().name}"
        aria-pressed={bird.number == play.followed}
        on.click={play.follow(bird.number)}
      >
        <Portrait heading={bird.flight.heading}/>
        <span>{bird.name}</span>
        <StandingIcon standing={bird.standing()}/>
      </button>
    }
  </div>
}

pub view FlightLog(bird: Bird) {
  <section class="flight-log bird-{bird.number}">
    <h3>"{bird.name} heads {bird.flight.heading.label}"</h3>
    <ol>
      <li><b>"Day 0"</b><span>"Sets out from {bird.flight.departure().square.name()}"</span></li>
      for i, flown in bird.legs key i {
        <li class={flown.standing().name}>
          <b>"Day {flown.leg.to.day}"</b>
          <span>{words.fix_report(play.sea, flown.leg.to)}</span>
          <small>{words.leg_report(flown)}</small>
        </li>
      }
    </ol>
  </section>
}

view Portrait(heading: Direction) {
  <svg class="portrait" viewBox="-36 -36 72 72" aria-hidden="true">
    <g transform="rotate({heading.degrees()})"><Godwit/></g>
  </svg>
}

view StandingIcon(standing: Standing) {
  match standing {
    :home => <Icon class="home" name={icons.check}/>
    :astray => <Icon class="astray" name={icons.x}/>
    :flying => {}
  }
}
