# Winds Across the Pacific

A logic puzzle in a web page. Godwits have crossed a sea, and you know each one's heading, its
departure, a few sightings and its landfall. From those, work out the wind in every square. When
the last arrow is right, the whole chart streams and the flock flies it again.

There are six seas, from a small gulf with three birds to the Pacific with twelve, and each has 100
charts. Drag from a square the way that its wind blows, or use the compass rose or the keyboard.
Choose a bird to see where your winds take it. A hint says which square can be worked out next, and
why. Your winds are saved in the browser, and a chart's address can be sent to a friend.

It's written in Stet, whose pages are experimental. It has only been tried in Chromium.

    stet run --watch    # serves it at http://127.0.0.1:8080
    stet test           # needs Node 22.15 or later, and Chromium
    stet prove
    stet release        # writes the site to site/dist

## The rules

1. A day's move is exactly the bird's heading plus the wind where it began that day. Headings and
   winds never change.
2. Neighboring winds differ by at most an eighth of a turn.
3. Every flight crosses another in a square whose wind is unknown.
4. Any wind that the flights and rule 2 can't fix is given, so a chart has one answer.

Where the brief is silent, the page decides as follows.

- Squares are neighbors if they share a side or a corner. An arrow points the way the wind blows.
- Land has no wind. A bird sets out from the sea beside a coast, may pass over land in the middle
  of a day, and stops when it ends a day there. Sightings and landfalls come with their days.
- A wind counts as fixed if it can be worked out one square at a time, from its neighbors and the
  birds that reach it. So nobody has to guess, but a cleverer argument might do without some givens.
- A finished chart ignores further marks, until you undo or start over.

## What's proved

- Every puzzle has an answer that keeps its givens and rules 1 and 2, and no other chart does. Its
  flights end on land, and keep rule 3. The setter isn't proved. Each puzzle that it proposes goes
  through a check, and the proof is that whatever passes has these properties.
- A player can't change the land or a given wind, and wins just when the chart keeps the rules.
- A leg of a flight is found to arrive just when the player's winds bring the bird there on its day.
  It's found to be off course only if no way of filling the blanks could bring it in. Each day of
  the track that's worked out for it follows rule 1.
- A hint's wind is the true one, and a wind that a hint calls wrong is wrong.

## What's only tested

- That the setter finishes. The tests set all 600 charts, and for ten of them, a plain search that
  doesn't use the solver finds the same single answer.
- That there's always a hint until the chart is won, and that its reason is the right one.
- That the solver needs each wind that's given, on six charts.
- All that's drawn and said: the coasts, tracks, clashes, streams and logs. Also dragging, the
  keys, undo, addresses and saving, including two tabs at once and full storage.

## The code

| In site/src | What it has |
|-|-|
| rules/ | The rules and their claims. Start at puzzle.stet |
| setting/ | The seas, their weather, and the setter |
| drawing/ | The geometry of coasts, marks and streamlines |
| state/ | The game in progress, strokes, keys, and what's saved |
| views/ | The markup, whose styles are in site/styles |

Saved winds and links name a chart by its sea and number. If the setter changes, so do the charts,
and the key in state/logbook.stet has to change with it.

The page uses Stet's look, icons, dialog, shortcuts and undo. It leaves out extra/zoomable, since
a drag on the chart draws a wind and can't also pan, and the browser's own pinch still zooms. It
leaves out toasts and tooltips too, because a hint has to stay in sight while you think, and a
finger can't hover.
