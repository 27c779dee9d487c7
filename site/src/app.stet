import ./setting/seas { Sea }
import ./setting/setter { ChartNumber }
import ./state/keys
import ./state/play
import ./views/board { Board }
import ./views/panel { Panel }

view Page(sea: Sea = :hauraki, chart: ChartNumber = 1) at "/" {
  task open_chart {
    restart on sea, chart

    play.open(sea, chart)
  }

  <div class="page dark" on.keydown={keys.press(event)}>
    <header class="masthead"><h1>"Winds Across the Pacific"</h1></header>
    <main><Board/><Panel/></main>
  </div>
}
