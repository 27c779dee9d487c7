// The six seas of a godwit's year, from New Zealand north to Alaska and back in one flight.
import ../rules/chart { Chart }
import ../rules/square { Square }

// A sea gets harder with more birds, and with more days from one fix to the next.
pub table Sea | title: Str     | birds: Int | longest_leg: Int | season: Str {
  hauraki     | "Hauraki Gulf" | 3          | 2                | "February. The flock tries its wings close to home."
  tasman      | "Tasman Sea"   | 5          | 2                | "March. One evening they rise and turn out to sea."
  coral       | "Coral Sea"    | 7          | 3                | "March. Reefs pass below, and the trade winds wander."
  yellow      | "Yellow Sea"   | 8          | 3                | "April. These shores are the journey's only rest."
  bering      | "Bering Sea"   | 10         | 3                | "May. Past a sea full of storms, the tundra is thawing."
  pacific     | "The Pacific"  | 12         | 4                | "September. Now there's a whole ocean to cross."
}

// A dot is open water, and a letter is the land that `place_name` gives for it.
table map_of(sea: Sea) -> Str {
  :hauraki => """
    nn...bb
    n......
    a.....c
    a.....c
    aa...cc
    aaaaacc
    """
  :tasman  => """
    AA...CC..
    AA.......
    AA.......
    AA.....NN
    A.......N
    A......SS
    ......SSS
    TT...SSSS
    """
  :coral   => """
    GGG...OO..
    GGGG....OO
    ..........
    A........V
    A........V
    AA........
    AA.....CC.
    AAA.......
    AAAA.....f
    """
  :yellow  => """
    XXXX.XXXKK
    X....X..KK
    X.......KK
    XXXX.....K
    XX.......K
    X........K
    X.........
    XX.....j..
    XX.......J
    XXX.....JJ
    """
  :bering  => """
    RRRRRRR..LLL
    RRRRR.....LL
    RRR...w...LL
    R........LLL
    k.........LL
    k..........L
    k.....p....L
    k..........L
    ..........LL
    ..UU.UU.UULL
    """
  :pacific => """
    RRRRR.LLLLLL
    RR.k...U..MM
    X..........M
    ..J........M
    .J..........
    .......H....
    P...m.......
    ..........q.
    GG....F.....
    A.......t...
    AA..ZZ......
    """
}

table place_name(letter: u8) -> Str? {
  'a'  => "Auckland"
  'b'  => "Great Barrier Island"
  'c'  => "Coromandel"
  'f'  => "Norfolk Island"
  'j'  => "Jeju"
  'k'  => "Kamchatka"
  'm'  => "the Marshall Islands"
  'n'  => "Northland"
  'p'  => "the Pribilofs"
  'q'  => "the Marquesas"
  't'  => "Tahiti"
  'w'  => "St. Lawrence Island"
  'A'  => "Australia"
  'C'  => "New Caledonia"
  'F'  => "Fiji"
  'G'  => "New Guinea"
  'H'  => "Hawaiʻi"
  'J'  => "Japan"
  'K'  => "Korea"
  'L'  => "Alaska"
  'M'  => "North America"
  'N'  => "the North Island"
  'O'  => "the Solomons"
  'P'  => "the Philippines"
  'R'  => "Siberia"
  'S'  => "the South Island"
  'T'  => "Tasmania"
  'U'  => "the Aleutians"
  'V'  => "Vanuatu"
  'X'  => "China"
  'Z'  => "New Zealand"
  else => none
}

pub fn Sea.rows(self) -> Int { map_of(self).lines().size }
pub fn Sea.columns(self) -> Int { map_of(self).lines()[0].size }

// Whether a square is inside this sea's frame.
pub fn Sea.shows(self, square: Square) -> Bool {
  square.column < @columns() and square.row < @rows()
}

// The name of the land in a square. It's none for open water, and outside the frame.
pub fn Sea.place_at(self, square: Square) -> Str? {
  lines = map_of(self).lines()
  line = try lines.get(square.row)
  place_name(try line.bytes.get(square.column))
}

// The sea's chart, with no winds on it.
pub fn Sea.blank_chart(self) -> Chart {
  var chart = Chart()
  for row, line in map_of(self).lines() {
    for column, letter in line.bytes {
      if letter == '.' { chart.set(Square { column, row }, :blank) }
    }
  }

  chart
}
