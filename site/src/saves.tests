// Text for the page tests to put in the browser's storage. The program's own writer makes none of
// it, since a slip there would change the text and its reader together.
import ./rules/helpers { all_but_c1 }
import ./setting/seas { Sea }

// Saves as releases wrote them, oldest first. Players still have them, so they never change.

// The first release kept work with the visits, under "logbook".
pub const first_release_logbook = `{"entries":{`
  + `"hauraki-1":{"winds":"..2.............6","was_finished":false},`
  + `"hauraki-37":{"winds":"6565556666777770","was_finished":true},`
  + `"tasman-37":{"winds":"54454333335432224432144332121333332","was_finished":true},`
  + `"coral-37":{"winds":"3223334322223321112343210123421012345210125112351234","was_finished":true},`
  + `"yellow-37":{"winds":"4334433455345333334564444445655555666666657776","was_finished":true},`
  + `"bering-37":{"winds":"23221233220012222201111112000001237777701266667012665670120",`
  + `"was_finished":true},`
  + `"pacific-37":{"winds":"566554566555467654445356654345634567654455456655443456766545677566654446655",`
  + `"was_finished":true}`
  + `},"last_sea":"hauraki","last_numbers":{"hauraki":1}}`

// There were no lines or crosses yet. C1, D1 and E1 have winds.
pub const save_before_lines =
  `{"entries":{"hauraki-1":{"winds":"432..............","was_finished":false}}}`

// Fill in could once make a line's guess. E1 is in ink, and F2 is that guess.
pub const save_with_filled_in_guess = `{"entries":{"hauraki-1":{"winds":"..2..............",`
  + `"line":{"winds":"..2...3..........","guess":6}}}}`

// Hauraki Gulf once repeated itself. Charts 88 and 89 are finished, and 5 has a wind. Chart 30 has
// a wind, a cross and a line, and its new puzzle has as many blanks as the old.
pub const save_with_repeats = `{"entries":{`
  + `"hauraki-88":{"winds":"54544446555566666777","was_finished":true},`
  + `"hauraki-89":{"winds":"54544446555566666777","was_finished":true},`
  + `"hauraki-30":{"winds":"4...............","crosses":"aaabaaaaaaaaaaaaaaaaaaaaaaaaaaaa",`
  + `"line":{"winds":"4.2.............","guess":2}},`
  + `"hauraki-5":{"winds":"4..............."}}}`

// The first chart was finished once, and now has 13 winds. E1 is east, and C1 is blank.
pub const save_with_13_winds =
  `{"entries":{"hauraki-1":{"winds":".3243334444555...","was_finished":true}}}`

// E1 is in ink, C1 is the guess, and D1 is in pencil too. C2 had W crossed off when the line
// opened, and has N instead.
pub const save_with_line = `{"entries":{"hauraki-1":{"winds":"..2..............",`
  + `"crosses":"aaaaaaabaaaaaaaaaaaaaaaaaaaaaaaaaa","line":{"winds":"432..............",`
  + `"guess":0,"crosses_before":"aaaaaaeaaaaaaaaaaaaaaaaaaaaaaaaaaa"}}}}`

// Hauraki Gulf 89 is under its new puzzle's seed, with north in D3.
pub const save_on_new_puzzle =
  `{"entries":{"hauraki-136":{"winds":"........0........","was_finished":false}}}`

// Saves that a test makes up.

// One puzzle's entry, with just the fields that are named.
pub fn entry(sea: Sea, seed: Int, winds: Str? = none, was_finished: Bool? = none) -> Text {
  var fields = List<Text>()
  if winds is some(letters) { fields.push(`"winds":"` + letters + `"`) }
  if was_finished is some(is_so) { fields.push(`"was_finished":` + "{is_so}") }
  "\"{sea.name}-{seed}\":\{{fields.join(",")}}"
}

// This suits both "charts" and "logbook".
pub fn save_of(entries: [Text]) -> Text { `{"entries":{` + entries.join(",") + "}}" }

// A save that has only the first chart, with these winds.
pub fn save_with_winds(winds: Str) -> Text { save_of([entry(:hauraki, 1, winds: winds)]) }

// The first chart lacks only C1. The Pacific 37 is finished, and was the last chart open there.
pub const logbook_for_two_finishes = `{"entries":{`
  + entry(:hauraki, 1, winds: all_but_c1)
  + `,"pacific-37":{"winds":"566554566555467654445356654345634567654455456655443456766545677566654446655"}`
  + `},"last_numbers":{"pacific":37}}`
