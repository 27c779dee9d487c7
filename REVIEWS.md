# Reviews

## 2027-01-09, of 79a9422

### Bugs, worst first

1. **Hauraki Gulf has 81 different puzzles, not 100, and "New winds here" can lead to the one that
   was just finished.**
   - Input: open `?sea=hauraki&chart=88`, finish it, and press "New winds here".
   - Right: another puzzle. The button promises new winds, and README.md promises 100 charts a sea.
   - Seen: chart 89, which has the same givens, the same three logs and the same answer. Finishing
     it too makes the sea read "2/100".
   - Each of these groups is one puzzle, though in some the birds come in another order: 2 and 94;
     5, 30, 54 and 70; 10 and 75; 12 and 61; 13 and 49; 20 and 87; 33 and 48; 35 and 60; 37, 41, 53,
     71, 74 and 86; 51, 83 and 95; 55 and 80; 88 and 89. Four more charts repeat another's answer
     with other clues, so there are 77 different answers. The other five seas have no repeats.
   - Players' saved winds, finishes and links name these charts by their numbers.
2. **In a light high-contrast theme, the rose hides just the winds that suit the square.**
   - Input: with `forced-colors: active` and a light palette, which I emulated in Chromium, select
     F2 on an empty Hauraki Gulf 1. Its note says "Its neighbors allow SE, S or SW."
   - Right: all eight winds can be seen, and those three are the ones that stand out, as usual.
   - Seen: SE, S and SW are empty white circles, and only the five winds that clash have arrows. In
     How to play, the arrow after "Yours" is invisible too. The chart itself stays readable.

### For the owner to decide

I saw each of these. They're deliberate or already known, but could hurt a player.

- **Fill in can take a line's guess, and "Rule it out" then crosses off a true wind.** On Hauraki
  Gulf 1, draw east in E1, try a line and press Fill in, which makes SE in F2 the guess. Now pencil
  your own guess, north in F4, see it fail, and rule it out. That crosses off SE in F2, the only
  wind that its neighbors allow, and nothing in F4. The line's label does say "SE in F2?".
- **Opening a chart gives a wrong wind away, unasked.** On Hauraki Gulf 1, draw west in C2, which
  shows no clash and sends no bird astray. Select B2 and reload: C2 is selected, as a hint would
  have it. A wrong cross is kept secret on purpose.
- **On Colemak, F changes your wind.** How to play lists F for Fill in. With east in E1, it turns E1
  to northeast, and Fill in has no key. On a Russian layout, the key in F's place doesn't fill in.
- **One move in a tab that has the release from before lines open wipes other charts' pencil and
  crosses.** They vanish from the newer tab too, with no warning and no Undo. Ink is kept.
- **Winds that couldn't be saved are lost on a reload, even once there's room,** unless a move comes
  first. The page does warn when the save fails.
- **Two tabs that move in the same millisecond lose one move,** even on different charts. With 10 ms
  between them none was lost, so one person is unlikely to meet this.
- **A log can ask for the impossible while its bird is "flying".** On Coral Sea 1, southeast in E8
  gives "2 winds must add up to 4 north and 1 east". The owner has already chosen to keep this.
- **At 320 pixels wide, an open line makes the page 19 pixels too wide.** It fits at 344.

### What I tried

All of it was on the built site, in Chromium. Nothing else went wrong.

- **All 600 charts,** each finished by hints and Fill in. A solver of my own, given only the givens
  and logs on the page, found that answer and no other, and every flight crosses another in a blank.
  The slowest chart opened in 0.3 s, and the slowest hint took 0.1 s. As each opens at 390 by 800,
  the chart, the rose, the tools and any bird's log take at most 724 pixels.
- **About 3,000 random steps against a model of my own,** by mouse, touch and keys, in two tabs:
  winds, crosses, lines, Fill in, hints, Undo, Redo, Start over and reloads. Two of the ten runs
  stopped early, where Stet dropped a tap that came within 0.1 s of another, as a double tap.
- **Saving:** a killed browser with a line and crosses, storage that's really full, leaving and
  coming Back after another tab has played, and a save that's cut short. That last opens empty
  without a word, and its text is set aside under another key.
- **Odd addresses,** the site in a subfolder, double clicks, drags that leave the chart, keys behind
  dialogs and after the focused button goes, and screens from 320 to 1280 wide.
- **The proofs,** by planting slips in a copy. `stet prove` still passed with all of these at once:
  hints that ignore crosses, saves that leave out the line and crosses, charts that open without
  their saved work, pencil that wins, birds that ignore the player's winds, a Fill in button that's
  never enabled, and a Fill in that moves the guess. None is in the program.

## 2027-01-09, second review, of 8c9be12

The code is the same as in the review above, whose bugs are still open and aren't repeated here.

### Bugs, worst first

1. **After a crash, a move made as the page opens loses the rescued work for good, on other charts
   too.** It takes a quick key, so it should be rare.
   - Input: finish Hauraki Gulf 1, and kill the browser a second later. Start it again, open
     `?sea=pacific&chart=2`, and press D while the page loads, or just as the chart appears. Then
     open Hauraki Gulf 1.
   - Right: "17 of 17 winds", and "1/100" under the sea's name, as there is if the key comes a
     moment later. Work is meant to outlast a crash, and a move on one chart shouldn't touch another.
   - Seen: "0 of 17 winds" and no count, with no warning. The Pacific's one wind is drawn.
   - A key at 50, 150 or 250 ms into the load lost the work, and one at 350 ms didn't. With the
     processor slowed six times, one at 900 ms still did. Work from an earlier visit, which ended
     with the browser being closed properly, was kept.
2. **In a dark high-contrast theme, the followed bird's name can't be read in the list of birds.**
   - Input: with `forced-colors: active` and a dark palette, which I emulated in Chromium, open
     Hauraki Gulf 1.
   - Right: "Comet" is as plain as "Aroha" and "Bering".
   - Seen: it's black on navy (#0f2233), a contrast of about 1.3 to 1. So is whichever bird you
     choose next. The log's heading still names it. The bar beside the tally is invisible too.

### For the owner to decide

I saw each of these. An owner could have wanted them, but they could hurt a player.

- **On a phone, trying to scroll or pan on the chart overwrites a wind.** With east in E1 of Hauraki
  Gulf 1, swipe up from E1 to reach the note: the page stays put, and E1 is north. README.md offers
  the pinch for zooming, but then the chart can fill the screen, and one finger still draws. Undo
  mends it, if the player notices.
- **Undo doesn't outlast a look at another chart.** Open a line on Hauraki Gulf 1, draw east in E1
  and southwest in F4, and Fill in, for 15 in pencil. Press "Drop it", which is next to "Ink it" and
  doesn't ask. Go to chart 2 and back: the chart is empty, and Undo is disabled.
- **The warning that a save failed covers all five tools on a phone, and once it's dismissed the
  chart gives no more.** With storage full, draw a wind on The Pacific 2 at 390 by 800 to see it
  cover them. On Hauraki Gulf 1, dismiss it and finish the chart: the sea reads "1/100" as usual.
  A reload doesn't ask first, and the winds and the count are gone. The warning does come back on
  going to another sea and playing there, or if saving recovers and fails again.
- **On a phone held sideways, Hint scrolls the whole chart out of sight.** At 844 by 390, the hint
  shows, and the square that it names doesn't. The chart and the rose take 609 pixels on The Pacific
  2, so they never fit together. Nor do they in a window of 880 by 900.
- **Undo moves as it reopens a finished chart.** At 390 by 800, a second tap in the same place, 0.7 s
  later, lands on Hint, and shows one unasked.
- **A screen reader is never told of a clash as such.** With east in E1 and south in F2 of Hauraki
  Gulf 1, the chart shows a red cross. The accessibility tree has only "F2: south", and "Its
  neighbors allow only SE" while F2 is selected. Finding a clash means visiting every square.

### What I tried

All of it was on the built site, in Chromium. Nothing else went wrong.

- **What's said and drawn on all 600 charts,** which the proofs don't reach, against a model of my
  own. The words of 17,415 hints each left just the wind that was then drawn. With random wrong
  winds on the chart, half the time in pencil, I compared 4,500 logs and 6,000 notes, and every pin,
  arrow, track and clash. The chart, the rose, the tools and the log still took at most 724 pixels
  of a phone. No hint named two birds, so that sentence went untried.
- **Storage** that's blocked, or cleared while the page is open, two tabs that open together after a
  crash, and a second crash straight after the first.
- **Pointers and keys:** quick runs of clicks on Undo and Next chart, hovering on the rose with the
  page scrolled to its end, a long press, a swipe from the rose, two fingers, Caps Lock, the number
  pad, Ctrl+Z on a Russian layout, and the order of Tab.
- **Other settings:** a tablet, large text, an Arabic locale, and a processor slowed six times, where
  a hint and its move took 0.2 s on The Pacific. Ninety charts in one tab left the memory near 5 MB.

I didn't try other browsers, a real phone or a real screen reader.
