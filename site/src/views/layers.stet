// The chart is a stack of drawings of the same size. These are the ones with the sea and its winds.
import ../drawing/coast { coast_path }
import ../drawing/labels { labels }
import ../drawing/point { center, line_through, placed, side }
import ../drawing/streams { streams }
import ../rules/chart { Chart }
import ../rules/compass { Direction }
import ../rules/game { Clash }
import ../rules/square { Square }
import ../rules/worksheet { Worksheet }
import ../setting/seas { Sea }
import ./shapes { Arrow, Cross, GivenArrow, GuessArrow, PencilArrow }

pub view Layer(sea: Sea, children: view(), ...svg) {
  <svg viewBox="0 0 {F64(sea.columns()) * side} {F64(sea.rows()) * side}" aria-hidden="true" ...>
    children()
  </svg>
}

// Each square takes a color from its wind, so the sea brightens as the chart is filled.
pub view Water(sea: Sea, chart: Chart) {
  <Layer sea={sea} class="water">
    for square in Square.all() if sea.shows(square) key square.name() {
      corner = center(square).moved(-side / 2.0, -side / 2.0)
      <rect class={tint(chart, square)} x={corner.x} y={corner.y} width={side} height={side}/>
    }
  </Layer>
}

fn tint(chart: Chart, square: Square) -> HtmlName {
  wind = if chart.at(square) == :land { shore_wind(chart, square) } else { chart.wind_at(square) }
  if wind is some(blowing) { "blows-{blowing.name}" } else { "calm" }
}

// The scraps of water in a square of land take a neighbor's color, once all its neighbors have one.
fn shore_wind(chart: Chart, square: Square) -> Direction? {
  neighbors = Direction.all.filter_map(way => square.step(way))
  if neighbors.any(it => chart.at(it) == :blank) { return none }
  neighbors.filter_map(it => chart.wind_at(it)).first()
}

pub view Streams(sea: Sea, chart: Chart) {
  <Layer sea={sea} class="streams">
    for stream in streams(chart) {
      <path d={line_through(stream.points)} style.--phase={stream.phase}/>
    }
  </Layer>
}

pub view Land(sea: Sea) {
  live coast = coast_path(sea)

  <Layer sea={sea} class="land">
    <path class="shallows" d={@coast} stroke-width="34"/>
    <path class="shallows" d={@coast} stroke-width="15"/>
    <path class="ground" d={@coast}/>
    <path class="graticule" d={graticule(sea)}/>
    for label in labels(sea) key label.name {
      <text transform="translate({label.at.written()}) rotate({label.degrees})">{label.name}</text>
    }
  </Layer>
}

fn graticule(sea: Sea) -> Text {
  (width, height) = (F64(sea.columns()) * side, F64(sea.rows()) * side)
  meridians = List.filled_by(sea.columns(), i => "M{F64(i) * side} 0v{height}")
  parallels = List.filled_by(sea.rows(), i => "M0 {F64(i) * side}h{width}")
  (meridians + parallels).join("")
}

pub view Winds(sea: Sea, chart: Chart, sheet: Worksheet) {
  <Layer sea={sea} class="winds">
    for square in chart.sea() key square.name() {
      if chart.wind_at(square) is some(wind) {
        medium = sheet.medium_at(square)
        <g class={medium.name} transform={placed(center(square), wind)}>
          match medium {
            :given => <GivenArrow/>
            :ink => <Arrow/>
            :pencil => <PencilArrow/>
            :guess => <GuessArrow/>
          }
        </g>
      } else {
        <circle class="blank" cx={center(square).x} cy={center(square).y} r="3"/>
      }
    }
  </Layer>
}

// Each cross lies the way that its wind blows from the middle of its square, as on the rose.
// `shown` may have a trial wind, which hides them as ink or pencil does.
pub view CrossedOff(sea: Sea, sheet: Worksheet, shown: Chart) {
  <Layer sea={sea} class="crosses">
    for square in shown.blanks() key square.name() {
      for wind in sheet.crosses_shown(square) {
        <g transform="{placed(center(square), wind)} translate(0 -24) rotate({-wind.degrees()})">
          <Cross reach={6.0}/>
        </g>
      }
    }
  </Layer>
}

pub view Clashes(sea: Sea, clashes: [Clash]) {
  <Layer sea={sea} class="clashes">
    for clash in clashes key clash.first.name() + clash.second.name() {
      <g class="clash" transform={placed(center(clash.first).toward(center(clash.second), 0.5))}>
        <circle r="12"/>
        <path d="M-5-5L5 5M5-5L-5 5"/>
      </g>
    }
  </Layer>
}
