// A crash can take the latest saves. Stet rescues the work among them, which comes back a moment
// after the page opens. Saving any work before then would erase it.

var has_ended = false

pub fn is_over() -> Bool { @has_ended }

// Nothing is heard if there's nothing to rescue. But Storage's calls that wait are made in order,
// and the rescue is the first, so it's over once any other is. test/early_moves.py checks that.
// `read_again` is the last chance to find rescued work, so it's called before the rescue ends.
pub fn wait(read_again: fn()) {
  _ = await Storage.get_file("none")
  read_again()
  @has_ended = true
}
