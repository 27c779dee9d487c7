import ./setting/seas { Sea }
import ./setting/setter { ChartNumber, set_puzzle }
import ./views/board { Board }

view Page(sea: Sea = :hauraki, chart: ChartNumber = 1) at "/" {
  live puzzle = set_puzzle(sea, chart)

  <div class="page dark">
    <header class="masthead"><h1>"Winds Across the Pacific"</h1></header>
    <main><section class="stage"><Board sea={sea} puzzle={@puzzle}/></section></main>
  </div>
}
