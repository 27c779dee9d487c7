# Reviews

## 2027-01-09, of 79a9422

### Bugs, worst first

1. **Hauraki Gulf has 81 different puzzles, not 100, and "New winds here" can lead to the one that
   was just finished.**
   - Input: open `?sea=hauraki&chart=88`, finish it, and press "New winds here".
   - Right: another puzzle. The button promises new winds, and README.md promises 100 charts a sea.
   - Seen: chart 89, which has the same givens, the same three logs and the same answer. Finishing
     it too makes the sea read "2/100".
   - Each of these groups is one puzzle, though in some the birds come in another order: 2 and 94;
     5, 30, 54 and 70; 10 and 75; 12 and 61; 13 and 49; 20 and 87; 33 and 48; 35 and 60; 37, 41, 53,
     71, 74 and 86; 51, 83 and 95; 55 and 80; 88 and 89. Four more charts repeat another's answer
     with other clues, so there are 77 different answers. The other five seas have no repeats.
   - Players' saved winds, finishes and links name these charts by their numbers.
2. **In a light high-contrast theme, the rose hides just the winds that suit the square.**
   - Input: with `forced-colors: active` and a light palette, which I emulated in Chromium, select
     F2 on an empty Hauraki Gulf 1. Its note says "Its neighbors allow SE, S or SW."
   - Right: all eight winds can be seen, and those three are the ones that stand out, as usual.
   - Seen: SE, S and SW are empty white circles, and only the five winds that clash have arrows. In
     How to play, the arrow after "Yours" is invisible too. The chart itself stays readable.

### For the owner to decide

I saw each of these. They're deliberate or already known, but could hurt a player.

- **Fill in can take a line's guess, and "Rule it out" then crosses off a true wind.** On Hauraki
  Gulf 1, draw east in E1, try a line and press Fill in, which makes SE in F2 the guess. Now pencil
  your own guess, north in F4, see it fail, and rule it out. That crosses off SE in F2, the only
  wind that its neighbors allow, and nothing in F4. The line's label does say "SE in F2?".
- **Opening a chart gives a wrong wind away, unasked.** On Hauraki Gulf 1, draw west in C2, which
  shows no clash and sends no bird astray. Select B2 and reload: C2 is selected, as a hint would
  have it. A wrong cross is kept secret on purpose.
- **On Colemak, F changes your wind.** How to play lists F for Fill in. With east in E1, it turns E1
  to northeast, and Fill in has no key. On a Russian layout, the key in F's place doesn't fill in.
- **One move in a tab that has the release from before lines open wipes other charts' pencil and
  crosses.** They vanish from the newer tab too, with no warning and no Undo. Ink is kept.
- **Winds that couldn't be saved are lost on a reload, even once there's room,** unless a move comes
  first. The page does warn when the save fails.
- **Two tabs that move in the same millisecond lose one move,** even on different charts. With 10 ms
  between them none was lost, so one person is unlikely to meet this.
- **A log can ask for the impossible while its bird is "flying".** On Coral Sea 1, southeast in E8
  gives "2 winds must add up to 4 north and 1 east". The owner has already chosen to keep this.
- **At 320 pixels wide, an open line makes the page 19 pixels too wide.** It fits at 344.

### What I tried

All of it was on the built site, in Chromium. Nothing else went wrong.

- **All 600 charts,** each finished by hints and Fill in. A solver of my own, given only the givens
  and logs on the page, found that answer and no other, and every flight crosses another in a blank.
  The slowest chart opened in 0.3 s, and the slowest hint took 0.1 s. As each opens at 390 by 800,
  the chart, the rose, the tools and any bird's log take at most 724 pixels.
- **About 3,000 random steps against a model of my own,** by mouse, touch and keys, in two tabs:
  winds, crosses, lines, Fill in, hints, Undo, Redo, Start over and reloads. Two of the ten runs
  stopped early, where Stet dropped a tap that came within 0.1 s of another, as a double tap.
- **Saving:** a killed browser with a line and crosses, storage that's really full, leaving and
  coming Back after another tab has played, and a save that's cut short. That last opens empty
  without a word, and its text is set aside under another key.
- **Odd addresses,** the site in a subfolder, double clicks, drags that leave the chart, keys behind
  dialogs and after the focused button goes, and screens from 320 to 1280 wide.
- **The proofs,** by planting slips in a copy. `stet prove` still passed with all of these at once:
  hints that ignore crosses, saves that leave out the line and crosses, charts that open without
  their saved work, pencil that wins, birds that ignore the player's winds, a Fill in button that's
  never enabled, and a Fill in that moves the guess. None is in the program.
