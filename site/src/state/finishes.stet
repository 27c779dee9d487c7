// How far the player has got in each sea.
import ../setting/seas { Sea }
import ../setting/setter { ChartNumber, charts_in_a_sea }
import ./logbook

pub fn count_in(sea: Sea) -> Int {
  List.filled_by(charts_in_a_sea, i => logbook.is_finished(sea, i + 1)).count(it => it)
}

// The next chart in this sea that hasn't been finished, going round to the first after the last.
pub fn next_unfinished(sea: Sea, after: ChartNumber) -> ChartNumber? {
  for step in 0..charts_in_a_sea {
    number = (after + step) % charts_in_a_sea + 1
    if not logbook.is_finished(sea, number) { return number }
  }

  none
}
