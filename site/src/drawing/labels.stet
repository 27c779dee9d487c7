// The names that are lettered on each sea's land.
import ../setting/seas { Sea }
import ./point { Point, side }

pub data Label { name: Str, at: Point, degrees: Int }

pub fn labels(sea: Sea) -> List<Label> {
  match sea {
    :hauraki => [label("Auckland", 1.0, 5.7), label("Coromandel", 6.82, 4.0, -90)]
    :tasman => [label("Australia", 0.5, 2.5, -90), label("New Zealand", 7.5, 7.75)]
    :coral => [label("New Guinea", 1.5, 0.6), label("Australia", 1.5, 8.5)]
    :yellow => [label("China", 0.9, 8.5), label("Korea", 9.1, 1.0)]
    :bering => [label("Siberia", 2.2, 0.8), label("Alaska", 11.0, 1.5)]
    :pacific => [label("Siberia", 1.5, 0.4), label("Alaska", 8.8, 0.35)]
  }
}

fn label(name: Str, column: F64, row: F64, degrees: Int = 0) -> Label {
  Label { name, at: Point { x: column * side, y: row * side }, degrees }
}
