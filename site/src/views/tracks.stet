// The birds on the chart: what's known of them, and where the player's winds take them.
import ../drawing/point { center, placed }
import ../drawing/marks { Pin, arrow_between, end_of, pins }
import ../rules/bird { Bird, FlownLeg }
import ../state/play
import ./layers { Layer }
import ./shapes { Godwit, Working }

pub view Tracks() {
  <Layer sea={play.sea} class="tracks">
    for bird in play.birds {
      <g class="bird-{bird.number}" class.followed={bird.number == play.followed}>
        for i, flown in bird.legs key i {
          <LegTrack flown={flown} is_followed={bird.number == play.followed}/>
        }
      </g>
    }
    <Followed bird={play.followed_bird}/>
    for i, pin in pins(play.birds) key i { <FixPin pin={pin}/> }
  </Layer>
}

// Only the followed bird gets arrowheads, since faint ones would be taken for winds.
view LegTrack(flown: FlownLeg, is_followed: Bool) {
  heading = flown.leg.heading

  <g class="leg {flown.standing().name}">
    for i, hop in flown.track.hops key i {
      <path
        class="hop"
        d={arrow_between(center(hop.from), end_of(hop, heading), has_head: is_followed)}
      />
    }
    if flown.standing() == :astray and flown.track.hops.last() is some(hop) {
      <circle class="stray" r="33" transform={placed(end_of(hop, heading))}/>
    }
  </g>
}

// The bird that's followed has its fixes ringed, and is shown wherever it waits for a wind.
view Followed(bird: Bird) {
  heading = bird.flight.heading

  <g class="spotlight bird-{bird.number}">
    for fix in bird.flight.fixes key fix.day {
      <circle class="ring" r="37" transform={placed(center(fix.square))}/>
    }
    if bird.begins_a_day_in(play.selected) {
      <Working
        from={center(play.selected)}
        heading={heading}
        wind={play.shown.wind_at(play.selected)}
      />
    }
    for i, square in bird.waits() key i {
      <g class="waiting" class.later={i > 0} transform={placed(center(square), heading)}>
        <Godwit/>
      </g>
    }
  </g>
}

view FixPin(pin: Pin) {
  <g
    class="pin bird-{pin.bird}"
    class.followed={pin.bird == play.followed}
    transform={placed(pin.at)}
  >
    <g class="pin-face">
      if pin.is_landfall {
        <rect x="-14" y="-14" width="28" height="28" rx="4"/>
      } else {
        <circle r="15"/>
      }
      if pin.fix.day == 0 {
        <g transform="rotate({pin.heading.degrees()}) scale(0.42)"><Godwit/></g>
      } else {
        <text y="7">"{pin.fix.day}"</text>
      }
    </g>
  </g>
}
