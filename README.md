# Winds Across the Pacific

A logic puzzle in a web page. Godwits have crossed a sea, and you know each one's heading, its
departure, a few sightings and its landfall. From those, work out the wind in every square. When
the last arrow is right, the whole chart streams and the flock flies it again.

There are six seas, from a small gulf with three birds to the Pacific with twelve, and each has 100
charts. Drag from a square the way that its wind blows, or use the compass rose or the keyboard.
Choose a bird to see where your winds take it. A hint says which square can be worked out next, and
why. Fill in draws the winds that their neighbors settle. You can try a line in pencil, and cross
winds off. Your work is saved in the browser, and a chart's address can be sent to a friend.

It's written in Stet, whose pages are experimental. It has only been tried in Chromium.

    stet run --watch    # serves it at http://127.0.0.1:8080
    stet test --scripts # needs Node 22.15 or later, Chromium and Python 3
    stet prove
    stet release        # writes the site to site/dist

## What the owner has decided

- **A bird that can no longer arrive stays flying until its track misses.** Noticing that is the
  puzzle. How to play says that when a log asks for more than its winds could add up to, an earlier
  wind is wrong.
- **Givens stay as they are,** even those that trial and error could find.
- **Start over asks first,** and counts the ink, the pencil and the crosses that it would rub out.
  It's available whenever there's any, and closes the line too. The focus starts on "Keep them",
  which changes nothing, and Escape means the same. While it asks, no key changes the chart. "Rub
  them out" is one step of Undo.
- **Saving recovers.** Once storage has room, your next move saves all that this tab couldn't, and
  keeps other tabs' work. If two changed the same chart meanwhile, the one that got saved wins, and
  both show it.
- **A sea shows how many of its charts you've finished,** if any, and has a tick only for all 100.
  Those from earlier releases count, and so does one that has been started over.
- **No two charts of a sea have the same answer.** In Hauraki Gulf, 23 once repeated an earlier
  chart, and have new puzzles: 20, 30, 39, 41, 45, 48, 49, 51, 53, 54, 60, 61, 70, 71, 74, 75, 80,
  83, 86, 87, 89, 94 and 95. Work that was saved for an old puzzle never shows on the new one, which
  opens empty. A finish on the old one still counts, once, so nobody's count goes down.
- **Pins and givens don't rest on color alone.** A square's note names each bird that's pinned
  there, in the flock's order, with what happens and on which day. A given wind differs from yours
  in shape.
- **On a phone of 390 by 800,** the whole chart, the rose, the followed bird's log, Fill in and the
  controls for lines and crosses fit on the screen together, when no hint is on show.
- **A line is tried in pencil,** one at a time. Pencil goes only where there's no ink or given, and
  ink can't change meanwhile. The first pencil wind is the guess, which can change only while it's
  the only one. Tracks, logs, clashes, the rose and the note treat pencil as drawn. The tally counts
  it apart, and it never finishes a chart.
- **A line ends in three ways.** "Ink it" turns its pencil to ink, which nothing else does, and
  keeps its crosses. "Drop it" leaves the ink and the crosses just as they were when it opened.
  "Rule it out" drops it, crosses off its guess, right or wrong, and selects that square.
- **Crosses are only notes.** Any wind of a blank square can be crossed off and brought back.
  Crosses never draw a wind or stop one, and a wind hides its square's until it's rubbed out. The
  square's note names them, and what's left that suits the neighbors. A finished chart takes no line
  or cross.
- **A hint is true, whatever is crossed off.** A wrong wind comes first, then a blank square whose
  true wind is crossed off, and then a step. There are none while a line is open.
- **Lines and crosses are undone and saved as winds are.** Opening a line, each change and each
  ending are one step. Earlier saves are all ink.
- **Ink, pencil, the guess and givens differ without color,** and to a screen reader. It's always
  plain whether a line is open, and whether the rose will draw or cross off.
- **Fill in goes by the neighbors alone.** It draws the wind of the first blank square, in reading
  order, whose neighbors allow only one, and looks again until there's none. It pays no heed to
  birds, crosses or the answer. It never changes a wind or adds a clash, and if all your winds are
  right, so are those that it draws.
- **What Fill in draws are ordinary winds.** A press is one step of Undo. It takes a hint away, and
  leaves the selection and the rose's setting alone. It's available just when it would draw a wind.
- **A guess is always yours.** Fill in never makes or moves one. While a line has no guess, Fill in
  is disabled and its key does nothing. A line that's already saved keeps its guess.
- **Opening a chart gives nothing away.** The square that's selected and the bird that's followed
  owe nothing to whether your winds are right. A chart with no ink or pencil opens where its first
  step is easiest. Any other opens on its first blank square in reading order, or, if none is blank,
  where it opens when empty.
- **A cross is an X,** on all eight of the rose's winds.
- **All words, arrows and marks are plain to see in a high-contrast theme,** light or dark, and the
  winds that suit a square stand out from the others.

## The rules

1. A day's move is exactly the bird's heading plus the wind where it began that day. Headings and
   winds never change.
2. Neighboring winds differ by at most an eighth of a turn.
3. Every flight crosses another in a square whose wind is unknown.
4. Any wind that the flights and rule 2 can't fix is given, so a chart has one answer.

Where the brief is silent, the page decides as follows.

- Squares are neighbors if they share a side or a corner. An arrow points the way the wind blows.
- Land has no wind. A bird sets out from the sea beside a coast, may pass over land in the middle
  of a day, and stops when it ends a day there. Sightings and landfalls come with their days.
- A wind counts as fixed if it can be worked out one square at a time, from its neighbors and the
  birds that reach it. So nobody has to guess, but a cleverer argument might do without some givens.
- A finished chart ignores further marks, until you undo or start over.
- While the rose is set to cross off, so are the keys and dragging. Rub out still rubs out a wind.
  That setting isn't saved or undone, and each chart opens ready to draw.
- In a line, Fill in reads the pencil as well as the ink, and draws in pencil, as you would.
- Only ink tints the water and streams. A change of a cross takes a hint away, as one of a wind
  does.
- Start over counts the crosses that winds hide, since it clears those too. A line that has no
  pencil yet gives it nothing to count, and the tally doesn't mention it.
- A chart opens following the bird that selecting its opening square would pick on the empty chart.
- A hint scrolls into sight, since on a phone it may be below the screen.
- A saved line that doesn't fit its chart's ink is left out, and the ink is kept. A tab that still
  has an earlier release open sees only the ink, and its next move drops every chart's line and
  crosses.
- If another tab changes one of its numbers while Start over is asking, it asks with the new
  numbers. Going to another chart keeps the winds.
- After a crash, your work comes back a moment after the page opens, and no move can lose it,
  however early. A move in that moment is saved afterward, unless work comes back on its own chart,
  which takes its place. There's no time limit, so if the browser's database never answers, nothing
  is saved.
- A finish that couldn't be saved still counts, even if another tab's winds win on that chart. A
  save that recovers also notes the charts that this tab opened, as the ones to come back to.
- "New winds here" skips every chart that counts as finished, even if that was on its old puzzle.
- The keys around S go by where they lie on a QWERTY keyboard, whatever letters they type. The
  other shortcuts go by their letters. F fills in, K sets the rose, T tries a line, and I, P and L
  end it. Where a layout puts one of those letters around S, as Colemak does F, it blows the wind.
- In a high-contrast theme, the chart keeps its own colors, and so do the birds and arrows that are
  shown elsewhere, on dark tiles. The rest takes the theme's. A wind that suits the square has a
  solid disk on the rose, and the followed bird is highlighted.
- For someone who asks for reduced motion, things may fade, but nothing moves. The streams are
  still lines, and the flock rests at its landfalls.

## What's proved

The proofs cover the rules, and what each move does to the open chart. The page around them is only
tested: that each control makes the right move, that what's drawn and said comes from the right
chart, and that your work is stored and fetched. Nor do the proofs rule out a panic, or a step that
never ends.

Below, a *fix* is a bird's departure, sighting or landfall, and a *leg* is its flight from one fix
to the next. A bird *waits* in the first blank square that a leg brings it to, if it has days left.

The puzzles:

- Every puzzle has one answer, and no other chart keeps its givens and rules 1 and 2. Its flights
  keep rule 3, and none ends at sea. That they end on the map's land, and not past its edge, is only
  tested.
- Nobody has to guess. Whichever right winds you've drawn, if any blanks are left, there's one where
  all the winds but one clash with a neighbor or leave a waiting bird no way to its next fix.
- The setter, which makes up the puzzles, isn't proved. Each puzzle is checked as it's made, and the
  proof is that whatever passes has these properties. That no two charts of a sea have the same
  answer is only tested.

What a player reasons from:

- A bird is home just when the winds bring it to every fix on its day. It's astray just
  when a leg neither arrives nor waits, and then no way of filling the blanks could bring it in.
  Otherwise it's flying, which doesn't promise that it can still arrive.
- Each day of a track follows rule 1, and a leg's track goes on for as long as there are winds and
  days.
- The square, the days and the totals behind "N winds must add up to" are right. However the blanks
  are filled, the leg arrives just if the bird meets that many winds, and they come to those totals.
- A square's note lists just the birds' fixes there, in the flock's order, each with its day and
  whether it's a departure, a sighting or a landfall. The true winds bring each bird there that day.
- The clashes that are found are just the neighbors that break rule 2.

Hints:

- There's a hint until the chart is won, except in a line. A hint on show is true of the winds and
  crosses as they are now.
- It names a wrong wind just when there is one. Next it names a blank square whose true wind is
  crossed off, if there is one. That the search for it is given your crosses is only tested.
- Otherwise it's a step, and its wind is the true one. The birds that it names wait in its square,
  and they and the neighbors rule out every other wind, with no help from crosses.
- Taking a hint rubs out the wrong wind, removes that one cross or draws the true wind, and changes
  nothing else on the chart.

Play:

- A player can't change the land or a given wind, and wins just when the ink fills the sea and keeps
  the rules.
- You can draw or rub out a wind in any other square, until the chart is finished. In a line, you
  can't change ink, or change the guess while there's other pencil.
- The chart that's shown has your own winds. The one exception is the wind that you're pointing at
  or dragging out, which shows only in the selected square, and only if you could draw it there.
- The puzzle is the one that the setter gives for the open sea and number. No move changes it, nor
  does Undo or another tab's work, and the compiler checks that only the address opens a chart.
- A chart that has ink or pencil opens on its first blank square, if it has one.
- Start over does nothing until a question has been answered yes.

Lines and crosses:

- Whatever you draw, fill in or cross off in a line, dropping it leaves the ink and the crosses as
  they were when it opened. Ruling it out does the same, but for a cross on its guess, and selects
  that square.
- Inking a line makes its pencil ink and keeps its crosses. No other move turns pencil to ink,
  leaving aside Undo, Redo and other tabs, which bring back a whole chart.
- A finished chart has no line, and pencil never lies over ink. A line has a guess just when it has
  pencil. Drawing or rubbing out a wind never moves the guess to another square. No other move, such
  as Fill in, makes a guess or changes one, leaving aside Undo, Redo and other tabs.
- Crossing off or bringing back changes that one cross, in a blank square, and no wind. Drawing or
  rubbing out changes no cross.
- A square's note lists its own crosses, unless a wind hides them. The winds that it says are left
  are just those that aren't crossed off and suit its neighbors, pencil included.

Fill in:

- It never changes a wind, the land or a cross, and never adds a clash. If all the ink and pencil is
  right, so is every wind that it draws. In a line it leaves the ink alone.
- It's available just when some blank square's neighbors allow only one wind, and no line is
  waiting for its guess. It then leaves no such square. Where it has drawn, no other wind would suit
  the neighbors.
- Its search finds the first such square in reading order. That it draws them in that order, one at
  a time, is only tested.
- It takes a hint away, and leaves the selected square and the rose's setting alone. When it isn't
  available, it changes nothing at all.

Saving and Undo:

- Both write a chart down as text. Ink, pencil, the guess and crosses read back from that text just
  as they were, and so do the crosses that dropping a line would bring back. That a reload, Undo or
  Redo gets the right text, and all of it, is only tested.
- A save merges this tab's unsaved charts with the saved ones. The merge has all of this tab's work,
  except on a chart that another tab has changed meanwhile, where it keeps that tab's. It loses no
  finish, and leaves every other chart alone. Knowing which charts are unsaved, and what was saved
  for them before, is only tested.
- No work is saved until the page has noted that a crash's rescue is over. That it really is over by
  then is only tested.

## What's only tested

- On all 600 charts: that the setter finishes, that a puzzle's land is that of its sea's map, that
  its birds set out from beside a coast and come down on that land, and that the solver needs each
  wind that's given. No two in a sea have the same answer. For ten charts, a plain search that
  doesn't use the solver finds the same single answer.
- That each chart keeps its puzzle. Digests cover every wind, given and flight of the 600, in native
  code. The page's own JavaScript is tested on a logbook from the first release, with a chart from
  each sea.
- That the 23 new puzzles take no work from the old ones, and keep their finishes.
- That the bird that a chart opens with, and the square if none is blank, owe nothing to your winds.
- That a hint is an easy step, and spares you birds that it doesn't need.
- That Fill in ends, and draws the same winds as a plain model, on a chart from each sea.
- That Undo and Redo bring back the right ink, line and crosses, against a plain list of them, and
  that Fill in is one step.
- That each control makes the right move, and that each move is saved. That takes in dragging, the
  keys and the focus, addresses, two tabs at once, a tab that has missed another's save, and full
  storage, where two tabs are compared with a plain model. test/keyboards.py tries other layouts,
  test/crash.py kills the browser in mid-play, and test/early_moves.py makes each kind of move
  before the rescue.
  Two tabs that save within a few milliseconds of each other can still lose one of the two moves.
- That Start over's question counts the right ink, pencil and crosses, and that no key gets past it.
- All that's drawn and said: the coasts, tracks, clashes, streams and tally, each sea's count, which
  birds begin a day in a square, which kind of arrow a wind gets, and the sentences that put pins,
  totals, crosses and hints into words.
- That the chart, the rose, the log, Fill in and the controls for lines and crosses fit a phone, for
  every bird of a chart from each sea, with and without a line.
- Reduced motion, in Chromium. Page tests watch the flock, and test/motion.py the style sheets.
- High-contrast themes, as Chromium emulates them. test/contrast.py takes pictures of a chart in
  play and finished, both dialogs and a phone, and measures the contrast of each word and mark.

## The code

| In site/src | What it has |
|-|-|
| rules/ | The rules and their claims. Start at puzzle.stet. reasoning.stet says what "worked out" means. worksheet.stet has lines and crosses, and work.stet writes them down. settled.stet finds the squares for Fill in |
| setting/ | The seas, their weather, and the setter |
| drawing/ | The geometry of coasts, marks and streamlines |
| state/ | The open chart and its claims, in session.stet. Also strokes, keys, and what's saved. drafts.stet merges it with other tabs' work |
| views/ | The markup, whose styles are in site/styles |

A link names a chart by its sea and number, and saved work names its puzzle by its sea and seed.
`seed_of` in setting/setter.stet leads from one to the other. If the setter changes, so do the
puzzles, and `key_of` in state/logbook.stet has to change with it.

The page uses Stet's look, icons, dialog, shortcuts and undo. It leaves out extra/zoomable, since a
drag on the chart draws a wind and can't also pan, and the browser's own pinch still zooms. It
leaves out toasts and tooltips too, because a hint has to stay in sight while you think, and a
finger can't hover. Draw and Cross off are two pressed buttons and not tabs, since they have no
panels, and the arrow keys belong to the chart.
