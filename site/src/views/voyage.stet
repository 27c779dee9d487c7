// The ways to get from one chart to another.
import icons { Icon }
import ../setting/seas { Sea }
import ../setting/setter { ChartNumber, charts_in_a_sea }
import ../state/finishes
import ../state/logbook
import ../state/play

pub fn address(sea: Sea, number: ChartNumber) -> Href { "?sea={sea.name}&chart={number}" }

pub view Seas() {
  <nav class="seas" aria-label="Seas, from easiest to hardest">
    for sea in Sea.all {
      is_open = sea == play.sea
      <a
        href={address(sea, if is_open { play.number } else { logbook.visits.last_number(sea) })}
        aria-current={if is_open { "page" }}
      >
        {sea.title}
        <ChartsFinished count={finishes.count_in(sea)}/>
      </a>
    }
  </nav>
}

view ChartsFinished(count: Int) {
  if count > 0 {
    <span class="count" aria-hidden="true">
      "{count}/{charts_in_a_sea}"
      if count == charts_in_a_sea { <Icon class="done" name={icons.check}/> }
    </span>
    <span class="sr-only">" {count} of {charts_in_a_sea} charts finished"</span>
  }
}

pub view ChartStepper() {
  <nav class="stepper" aria-label="Charts of this sea">
    if ChartNumber.of(play.number - 1) is some(before) {
      <a href={address(play.sea, before)} aria-label="Previous chart">
        <Icon name={icons.chevron_left}/>
      </a>
    }
    <span>"Chart {play.number}"</span>
    if ChartNumber.of(play.number + 1) is some(after) {
      <a href={address(play.sea, after)} aria-label="Next chart">
        <Icon name={icons.chevron_right}/>
      </a>
    }
  </nav>
}

// Where to go from a finished chart.
pub view Onward() {
  <div class="row">
    if Sea.all.get(Int(play.sea) + 1) is some(next) {
      <a class="button primary" href={address(next, logbook.visits.last_number(next))}>
        "Next: {next.title}"
      </a>
    }
    if finishes.next_unfinished(play.sea, play.number) is some(number) {
      <a class="button" href={address(play.sea, number)}>"New winds here"</a>
    }
  </div>
}
