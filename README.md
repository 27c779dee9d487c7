# Winds Across the Pacific

This is a logic puzzle in a web page. Godwits are shorebirds that cross the ocean without landing.
Each day a bird flies one square on its fixed heading, and the wind in the square where it began
pushes it one more. You know where each bird set out, where it was seen and where it landed. From
those, you work out the wind in every square of sea. When the last wind is right, the whole chart
streams and the flock flies it again.

There are six seas, from a small gulf with three birds to the Pacific with twelve, and each has 100
charts. Your work is saved in the browser, and you can send a chart's address to a friend.

## Running it

The page is written in Stet, whose pages are experimental. You need `stet`, and Node 22.15 or later.
The tests also need Chromium and Python 3. Run these commands in this folder.

    stet run --watch     # Serves the page at http://127.0.0.1:8080.
    stet test --scripts  # Runs the tests, and the scripts in test/.
    stet prove           # Proves the claims.
    stet release         # Writes the site to site/dist, ready to host.

## Finding your first wind

1. Run `stet run --watch`, and open <http://127.0.0.1:8080/?sea=hauraki&chart=1>. This is Hauraki
   Gulf 1. Its columns are lettered and its rows are numbered, and square E1 is selected.
2. Read the log of the bird called Comet, which is beside the chart, or below it on a phone. It says
   "Comet heads southwest". On day 0 the bird "Sets out from E1", and on day 1 it's "Seen at E2".
3. With no wind, a day's flight southwest from E1 would end in D2. But Comet was seen in E2, which
   is one square east of D2. So the wind in E1 must blow east.
4. Press the D key, or click the arrow that points right in the ring of eight arrows. An arrow
   appears in E1, the count reads "1 of 17 winds", and the log says "Your winds bring it here on
   time."

Neighboring winds differ by at most an eighth of a turn, so each wind helps with the next. F2
touches both your east wind in E1 and the south wind in G2, so it can only blow southeast.

## Words that are used below

- A **given** is a wind that the chart starts with. A square of sea with no wind yet is **blank**.
- The **rose** is the ring of eight arrows, which draws a wind in the selected square. You can also
  drag from a square the way that its wind blows, or use the keyboard.
- The selected square's **note** says what's known about it, and the **tally** counts your winds.
- One bird at a time is **followed**. Its **log** says where it was on which day. A **pin** marks
  each of those places on the chart, and a **track** shows where your winds take the bird.
- A **clash** is a pair of neighbors whose winds are too far apart.
- The winds that you draw are ordinarily in **ink**. A **line** is a line of reasoning that you try
  out. While one is open, you draw in **pencil**, and the first pencil wind is the line's **guess**.
- A **cross** is your own reminder that a square can't have some wind.
- Your **work** on a chart is its ink, its line and its crosses.
- A **hint** says which square to look at next, and why. **Fill in** draws the winds that their
  neighbors settle.
- The **rescue** brings back the work that a crash of the browser took.

## The rules

### The puzzles

1. A day's move is exactly the bird's heading plus the wind where it began that day. Headings and
   winds never change, and an arrow points the way that its wind blows.
2. Neighboring winds differ by at most an eighth of a turn. Squares are neighbors if they share a
   side or a corner.
3. Every flight crosses another in a square whose wind is unknown.
4. Any wind that the flights and rule 2 can't fix is given, so a chart has one answer. A wind counts
   as fixed if it can be worked out one square at a time, from its neighbors and the birds that
   reach it. So nobody has to guess. Givens stay as they are, even those that trial and error or a
   cleverer argument could find.
5. Land has no wind. A bird sets out from the sea beside a coast, may pass over land in the middle
   of a day, and stops when it ends a day there. Sightings and landfalls come with their days.
6. No two charts of a sea have the same answer.

### Playing a chart

- Opening a chart gives nothing away, since the square that's selected and the bird that's followed
  owe nothing to whether your winds are right. A chart with no ink or pencil opens where its first
  step is easiest. Any other opens on its first blank square in reading order, or, if none is blank,
  where it opens when empty. It follows the bird that selecting that square would pick on the empty
  chart.
- A bird that can no longer arrive stays flying until its track misses. Noticing that is the puzzle.
  How to play says that when a log asks for more than its winds could add up to, an earlier wind is
  wrong.
- A finished chart takes no more winds, lines or crosses, until you undo or start over.
- The eight keys around S draw winds. They go by where they lie on a QWERTY keyboard, whatever
  letters they type. The other shortcuts go by their letters: F fills in, K sets the rose to draw or
  cross off, T tries a line, and I, P and L end it. Where a layout puts one of those letters around
  S, it draws the wind.
- Each of these is one step of Undo: a change of a wind or a cross, opening a line, ending one, a
  press of Fill in, and starting over.

### Lines

- One line is open at a time. Pencil goes only where there's no ink or given, and ink can't change
  meanwhile.
- A guess is always yours, so Fill in never makes or moves one. It can change only while it's the
  only pencil wind.
- Tracks, logs, clashes, the rose and the note treat pencil as they do ink. But pencil never
  finishes a chart, and only ink tints the water and streams. The tally counts pencil apart, and
  doesn't mention a line that has none.
- A line ends in one of three ways. "Ink it" turns its pencil to ink, which nothing else does, and
  keeps its crosses. "Drop it" leaves the ink and the crosses just as they were when it opened.
  "Rule it out" drops it, crosses off its guess, right or wrong, and selects that square.

### Crosses

- Any wind of a blank square can be crossed off and brought back. Crosses never draw a wind or stop
  one, and a wind hides its square's crosses until it's rubbed out.
- A square's note names its crosses, and the winds that are left and suit its neighbors.
- While the rose is set to cross off, so are the keys and dragging, but Rub out still rubs out a
  wind. That setting isn't saved or undone, and each chart opens ready to draw.

### Hints

- A hint is true, whatever is crossed off. A wrong wind comes first, then a blank square whose true
  wind is crossed off, and then a step. There are no hints while a line is open.
- Any change of a wind or a cross takes a hint away.
- A hint scrolls into sight, since on a phone it may be below the screen.

### Fill in

- Fill in draws the wind of the first blank square, in reading order, whose neighbors allow only
  one, and looks again until there's none. It pays no heed to birds, crosses or the answer.
- It never changes a wind or adds a clash, and if all your winds are right, so are those that it
  draws. They're ordinary winds. It leaves the selection and the rose's setting alone.
- In a line, it reads the pencil as well as the ink, and draws in pencil.
- It's available just when it would draw a wind. While a line has no guess, it's disabled and its
  key does nothing.

### Starting over

- Start over clears the ink, the pencil and the crosses, and closes the line. It's available
  whenever there's any of the three, so an empty line isn't enough.
- It asks first, and counts each of the three, including the crosses that winds hide. If another tab
  changes one of those numbers meanwhile, it asks with the new ones.
- While it asks, no key changes the chart. The focus starts on "Keep them", which changes nothing.
  Escape means the same, and so does going to another chart.

### Saving

- All your work is saved as you make it, and other tabs show it.
- If storage is full, the page warns you. Once there's room, your next move saves all that this tab
  couldn't, and keeps other tabs' work. It also notes the charts that this tab opened, as the ones
  to come back to. If two tabs changed the same chart meanwhile, the work that got saved wins, and
  both show it.
- After a crash, your work comes back a moment after the page opens, and no move can lose it,
  however early. A move in that moment is saved afterward, unless work comes back on its own chart,
  which takes its place. The wait for this rescue has no time limit.
- A save from before there were lines is all ink. A line that's already saved keeps its guess, even
  if an earlier release's Fill in made it. A saved line that doesn't fit its chart's ink is left
  out, and the ink is kept.
- In Hauraki Gulf, 23 charts once repeated an earlier one, and have new puzzles: 20, 30, 39, 41, 45,
  48, 49, 51, 53, 54, 60, 61, 70, 71, 74, 75, 80, 83, 86, 87, 89, 94 and 95. Work that was saved for
  an old puzzle never shows on the new one, which opens empty.

### Finished charts

- A chart that has been finished counts for good, and counts once. That holds if it was finished in
  an earlier release or on its old puzzle, or has since been started over. A finish that couldn't be
  saved still counts, even if another tab's work wins on that chart.
- A sea shows how many of its charts you've finished, if any, and has a tick only for all 100.
- "New winds here" skips every chart that counts as finished, even if that was on its old puzzle.

### Seeing the page

- Winds and pins don't rest on color alone. Givens, ink, pencil and the guess differ in shape, and
  to a screen reader. A square's note names each bird that's pinned there, in the flock's order,
  with what happens and on which day.
- It's always plain whether a line is open, and whether the rose will draw or cross off. A cross is
  an X, on all eight of the rose's winds.
- All words, arrows and marks are plain to see in a high-contrast theme, light or dark. The chart
  keeps its own colors, and so do the birds and arrows that are shown elsewhere, on dark tiles. The
  rest takes the theme's. A wind that suits the square stands out on the rose by its solid disk, and
  the followed bird is highlighted.
- For someone who asks for reduced motion, things may fade, but nothing moves. The streams are drawn
  still, and the flock rests at its landfalls.
- On a phone of 390 by 800, the whole chart, the rose, the followed bird's log, Fill in and the
  controls for lines and crosses fit on the screen together, when no hint is on show.

## Known limits

- The page has only been tried in Chromium.
- A screen reader isn't told of a clash as such.
- On a phone, a swipe on the chart draws a wind and doesn't scroll. With the phone held sideways,
  the chart and the rose don't fit together, and Hint scrolls the chart away. At 320 pixels, an open
  line makes the page too wide. The Undo button moves as it reopens a finished chart.
- Undo is forgotten when you go to another chart.
- The warning that a save failed covers a phone's tools, and once it's dismissed, that chart gives
  no more. Unsaved work is lost if you reload before your next move.
- If the browser's database never answers, nothing is saved, and there's no warning.
- Fill in has no key on Colemak or a Russian layout.
- Two tabs that save within a few milliseconds of each other can lose one of the two moves.
- A tab that's still running a release from before there were lines sees only the ink, and its next
  move drops every chart's line and crosses.

## What's proved

The proofs cover the rules, and what each move does to the open chart. The page around them is only
tested: that each control makes the right move, that what's drawn and said comes from the right
chart, and that your work is stored and fetched. Nor do the proofs rule out a panic, or a step that
never ends.

Below, a *fix* is a bird's departure, sighting or landfall, and a *leg* is its flight from one fix
to the next. A bird *waits* in the first blank square that a leg brings it to, if it has days left.
The *setter* makes up the puzzles, and the *solver* works out their winds as a player could.

The puzzles:

- Every puzzle has one answer, and no other chart keeps its givens and rules 1 and 2. Its flights
  keep rule 3, and none ends at sea. That they end on the map's land, and not past its edge, is only
  tested.
- Nobody has to guess. Whichever right winds you've drawn, if any blanks are left, there's one where
  all the winds but one clash with a neighbor or leave a waiting bird no way to its next fix.
- The setter isn't proved. Each puzzle is checked as it's made, and the proof is that whatever
  passes has these properties. That no two charts of a sea have the same answer is only tested.

What a player reasons from:

- A bird is home just when the winds bring it to every fix on its day. It's astray just
  when a leg neither arrives nor waits, and then no way of filling the blanks could bring it in.
  Otherwise it's flying, which doesn't promise that it can still arrive.
- Each day of a track follows rule 1, and a leg's track goes on for as long as there are winds and
  days.
- The square, the days and the totals behind "N winds must add up to" are right. However the blanks
  are filled, the leg arrives just if the bird meets that many winds, and they come to those totals.
- A square's note lists just the birds' fixes there, in the flock's order, each with its day and
  whether it's a departure, a sighting or a landfall. The true winds bring each bird there that day.
- The clashes that are found are just the neighbors that break rule 2.

Hints:

- There's a hint until the chart is won, except in a line. A hint on show is true of the winds and
  crosses as they are now.
- It names a wrong wind just when there is one. Next it names a blank square whose true wind is
  crossed off, if there is one. That the search for it is given your crosses is only tested.
- Otherwise it's a step, and its wind is the true one. The birds that it names wait in its square,
  and they and the neighbors rule out every other wind, with no help from crosses.
- Taking a hint rubs out the wrong wind, removes that one cross or draws the true wind, and changes
  nothing else on the chart.

Play:

- A player can't change the land or a given wind, and wins just when the ink fills the sea and keeps
  the rules.
- You can draw or rub out a wind in any other square, until the chart is finished. In a line, you
  can't change ink, or change the guess while there's other pencil.
- The chart that's shown has your own winds. The one exception is the wind that you're pointing at
  or dragging out, which shows only in the selected square, and only if you could draw it there.
- The puzzle is the one that the setter gives for the open sea and number. No move changes it, nor
  does Undo or another tab's work, and the compiler checks that only the address opens a chart.
- A chart that has ink or pencil opens on its first blank square, if it has one.
- Start over does nothing until a question has been answered yes.

Lines and crosses:

- Whatever you draw, fill in or cross off in a line, dropping it leaves the ink and the crosses as
  they were when it opened. Ruling it out does the same, but for a cross on its guess, and selects
  that square.
- Inking a line makes its pencil ink and keeps its crosses. No other move turns pencil to ink,
  leaving aside Undo, Redo and other tabs, which bring back a whole chart.
- A finished chart has no line, and pencil never lies over ink. A line has a guess just when it has
  pencil. Drawing or rubbing out a wind never moves the guess to another square. No other move, such
  as Fill in, makes a guess or changes one, leaving aside Undo, Redo and other tabs.
- Crossing off or bringing back changes that one cross, in a blank square, and no wind. Drawing or
  rubbing out changes no cross.
- A square's note lists its own crosses, unless a wind hides them. The winds that it says are left
  are just those that aren't crossed off and suit its neighbors, pencil included.

Fill in:

- It never changes a wind, the land or a cross, and never adds a clash. If all the ink and pencil is
  right, so is every wind that it draws. In a line it leaves the ink alone.
- It's available just when some blank square's neighbors allow only one wind, and no line is
  waiting for its guess. It then leaves no such square. Where it has drawn, no other wind would suit
  the neighbors.
- Its search finds the first such square in reading order. That it draws them in that order, one at
  a time, is only tested.
- It takes a hint away, and leaves the selected square and the rose's setting alone. When it isn't
  available, it changes nothing at all.

Saving and Undo:

- Both write a chart down as text. Ink, pencil, the guess and crosses read back from that text just
  as they were, and so do the crosses that dropping a line would bring back. That a reload, Undo or
  Redo gets the right text, and all of it, is only tested.
- A save merges this tab's unsaved charts with the saved ones. The merge has all of this tab's work,
  except on a chart that another tab has changed meanwhile, where it keeps that tab's. It loses no
  finish, and leaves every other chart alone. Knowing which charts are unsaved, and what was saved
  for them before, is only tested.
- No work is saved until the page has noted that a crash's rescue is over. That it really is over by
  then is only tested.

## What's only tested

The tests check the following, and no proof covers it.

- On all 600 charts, the setter finishes, a puzzle's land is that of its sea's map, its birds set
  out from beside a coast and come down on that land, and the solver needs each wind that's given.
  No two in a sea have the same answer. For ten charts, a plain search that doesn't use the solver
  finds the same single answer.
- Each chart keeps its puzzle. Digests cover every wind, given and flight of the 600, in native
  code. The page's own JavaScript is tested on a save from the first release, with a chart from
  each sea.
- The 23 new puzzles take no work from the old ones, and keep their finishes.
- The bird that a chart opens with, and the square if none is blank, owe nothing to whether your
  winds are right.
- A hint is an easy step, and spares you birds that it doesn't need.
- Fill in ends, and draws the same winds as a plain model, on a chart from each sea.
- Undo and Redo bring back the same ink, line and crosses as a plain list of them would, and Fill in
  is one step.
- Each control makes the right move, and each move is saved. That takes in dragging, the keys and
  the focus, addresses, two tabs at once, a tab that has missed another's save, and full storage,
  where two tabs are compared with a plain model. test/keyboards.py tries other layouts,
  test/crash.py kills the browser in mid-play, test/early_moves.py makes each kind of move before
  the rescue, and test/no_database.py plays in a browser that has no IndexedDB.
- Start over's question counts the right ink, pencil and crosses, and no key gets past it.
- The page shows and says the right things. The tests read back the coasts, tracks, clashes, streams
  and tally, each sea's count, which birds begin a day in a square, which kind of arrow a wind gets,
  and the sentences that put pins, totals, crosses and hints into words. One follows "Finding your
  first wind", above.
- The chart, the rose, the log, Fill in and the controls for lines and crosses fit a phone, for
  every bird of a chart from each sea, with and without a line.
- Nothing moves under reduced motion, in Chromium. Page tests watch the flock, and test/motion.py
  watches the style sheets.
- High-contrast themes hide nothing, as Chromium emulates them. test/contrast.py takes pictures of a
  chart in play and finished, both dialogs and a phone, and measures the contrast of each word and
  mark.

## The code

| In site/src | What it has |
|-|-|
| rules/ | The rules and their claims. Start at puzzle.stet. reasoning.stet says what "worked out" means. worksheet.stet has lines and crosses, and work.stet writes a chart's work down. settled.stet finds the squares for Fill in |
| setting/ | The seas, their weather, and the setter |
| drawing/ | The geometry of coasts, marks and streamlines |
| state/ | The open chart, its moves and its saving, with the keys and dragging that make those moves |
| views/ | The markup, whose styles are in site/styles. shapes.stet has the arrows, the cross and the godwit |
| *.tests | The page tests, by subject. playing.tests has the steps that they share, and saves.tests has the text that they store |

Each script in test/ starts Chromium, and runs JavaScript from test/probes/ on the built site.

In state/, session.stet says what each move does, and play.stet holds the session that's open.
moves.stet makes a move on it and hands the result to logbook.stet, which stores work under the key
"charts". drafts.stet merges that work with other tabs', and rescue.stet says when it's safe to
save. visiting.stet stores which charts were open last under the key "logbook", where the first
release's work still lies.

A link names a chart by its sea and number, and saved work names its puzzle by its sea and seed.
`seed_of` in setting/setter.stet leads from one to the other. If the setter changes, so do the
puzzles, and `key_of` in state/logbook.stet has to change with it.

The page uses Stet's look, icons, dialog, shortcuts and undo. It leaves out extra/zoomable, since a
drag on the chart draws a wind and can't also pan, and the browser's own pinch still zooms. It
leaves out toasts and tooltips too, because a hint has to stay in sight while you think, and a
finger can't hover. Draw and Cross off are two pressed buttons and not tabs, since they have no
panels, and the arrow keys belong to the chart.
