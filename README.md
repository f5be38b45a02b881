# A Round for the Table

Draw one melody round a table, so that it harmonizes with the delayed copies of itself that the guests sing.

Each spoke is a beat, and each ring is a note. Draw a loop through the brass pins, which are the required notes. Each guest's thread follows yours from their own seat, and a knot appears wherever two voices clash or one leaps too far. Untie them all, and the candle lights and the guests sing your round, in voices that the page synthesizes.

There are ten tables, from two singers to six, and you can lay your own. You can ask for a hint or for new required notes, work by keyboard, see a finished round as sheet music, and send it as a link. "How to play" has the details.

    stet run --watch    # serves the page
    stet test           # some tests need Chromium
    stet prove
    stet release        # writes the site to site/dist, which works in any folder

It's written in Stet, whose pages are experimental. It has only been tried in Chromium.

## The rules that it keeps

**Every voice sings exactly the same notes, shifted by a whole number of beats.** It's proved that each singer's part in a performance is the melody, in order, starting at that singer's delay, and that those are the notes that are judged. Turning them into sound, and drawing the threads, are only tested.

**Clashes are judged by the displayed table of intervals, including across the loop's join.** It's proved that in a round that passes, every beat has a note, no two singers ever sing an interval that the rules call a clash, and nobody leaps too far, even from the last beat to the first. It's also proved that each interval is named rightly, given the scale's semitones. These are only tested: that the table on the screen shows those same rules, and that the knots are just the faults that a listener would count, which is checked against a separate plain model.

**The required notes always come from a round that passes.** It's proved that every puzzle holds a whole passing round, whether it was built in, composed, saved or read from a link, and that the player's melody always has that round's notes at the required places. That the composer finds a round is only tested. At a table of your own it may not, and then it says so and lays nothing.

**Hints lead to a round.** It's proved that there's a hint for every melody that doesn't pass, and that each changes one note, never a required one, and brings the melody nearer to one that does. That hints keep much of your tune is only tested.

Strokes, undo, saving, links and the sheet music are only tested. So are the voices' pitch and loudness. They've been measured, but nobody has listened to them yet.

## What was decided where the brief was silent

- A melody has one note on every beat, from one octave of white keys. There are no rests.
- Each table has its own intervals and its own widest leap. A tritone is always too far to leap.
- Two notes that clash at several places round the table count as one knot. The other places get smaller echoes.
- A hushed guest's knots still count.
- Each voice sings the melody three times, and the singing starts by itself when you complete a round.
- Every table is open from the start, and stays marked once it's solved.
- The browser keeps each table's melody. If two tabs are at the same table, the last change wins.
- There's one place for your own table, and one for a friend's. A new one replaces the old, which Undo brings back until you leave the table or reload.

## The code

| In site/src | |
|-|-|
| rules/ | Scales, intervals, the judge, puzzles, the composer and hints. All the claims are here. |
| drawing/ | The table's geometry, and how a stroke becomes notes |
| sound/ | The voices, and the port that plays them |
| state/ | The game, the conductor, saves and links |
| views/ | What's on the screen |

It uses Stet's look, icons, data_table, undo, dialog, toasts, tooltips and shortcuts. The place cards aren't widgets/tabs, whose arrow keys select each tab that they pass, because changing tables stops the song and clears Undo. The choice of scale is a plain select and not widgets/menus, since its options need no markup.
