# Reviews

## 2027-01-08, at 8380fc1

### What was tried

- The built site in Chromium, by mouse, touch and keyboard: about 2,100 random actions in two tabs that shared their saves. After each, the melody, pins, seats, knots and verdict were compared with the save and with a separate judge, and each move was undone and redone. Nothing differed, and nothing panicked.
- The search's limits, against a separate solver: 12,843 moves, 4,234 scribbles with holds and rests that were hinted to a round, and 1,766 tables that the composer gave up on. The solver found no round that the search had missed. It ran out of steps itself on 32 of the 59 refused moves, and on 39 of those tables.
- The notes that are played after a move in mid-song, a sheet for six voices with ties over the join, damaged links, a save that's cut short, full storage, and a frozen tab.

### Bugs, worst first

All three are small, and none loses a melody.

1. **After a move, the S, H, T and R keys open the list of seats, and don't do their jobs.**
   - Input: open `#major-0.4-168-4-r1c02d44`, move Frog to beat 3 with the mouse, and press S.
   - Right answer: the singing starts. "How to play" lists S as "Sing it, or stop", and it works from the button next door. Hearing the new seat is the next thing that a player wants.
   - What happened: Frog's list opens, and nothing is sung. Pressing S again, or Escape and then S, doesn't help until the focus is moved away. It's the same for Hint, Hold and Rest, and S can't stop the singing that a move has started. Ctrl+Z works.

2. **Hints give rests that were only needed at a seat that the guest has left.**
   - Input: open `#minor-0.3.5-168-2-e6h644c4`, which has no rests, and clear the table. Move Fox to beat 5, and back to beat 6. Press Hint five times.
   - Right answer: a round with no rests, as the same hints give without the two moves: "mi sol la sol mi mi do mi". README.md says that a hint makes up no rests, beyond one that "a guest's new seat calls for". These seats call for none, and neither the player nor the friend wrote one.
   - What happened: "mi rest la la la rest do mi", which uses up both of the table's rests.

3. **A link that's opened again gets a second table, once an earlier friend's table has been removed.**
   - Input: open `#major-0.2-168-4-a020`, and then `#minor-0.2.4-168-4-a02244`. Remove "A Friend's Round", which is the first. Open the second link again.
   - Right answer: it goes back to "A Friend's Round 2", which hasn't been changed. README.md says "A link that's opened again goes back to its table, or gets another if you've changed that one."
   - What happened: a new "A Friend's Round" is laid, so two place cards hold the same round.

### For the owner to decide

- **Trying a seat can cost pins for good.** This is README.md's open question. At `#major-0.4-168-4-a1c02d44`, move Frog to beat 4 and back to beat 5. The pin on beat 6 stays out, and after a reload Undo can't restore it. "New required notes" then deals two pins, and not three. The page does say that the pin came out. About one in eight of the random moves took out a pin.
- **A link that's cut short can open as a different round, with no warning.** `#major-0.4-168-4-01200120234t234t` without its last four characters opens as a friend's round of 12 beats. A link doesn't say how long it should be, so this is only noticed when what's left doesn't pass.
- **On a phone, the notice about pins covers the lists of seats** for ten seconds, unless it's dismissed. That was seen at 360 by 740, with six singers.

## 2027-01-08, at 0c2da06, where that review didn't look

### What was tried

All of it was in the built site, in Chromium. Nothing panicked.

- 641 random rounds, many with holds and rests, opened as links. Each one's sheet music and link were read back, and had the same round. In scribbles over them, the guide agreed with a separate judge on 8,706 spokes.
- Hints on 528 of the player's own rounds, with one note spoiled or some rubbed out. One hint always mended the spoiled note's round, and filling the gaps never moved a drawn note. No hint took over 0.2 seconds.
- "New required notes" 100 times at each of the ten tables. No hidden round had fewer than five pitches.
- The sound on a real audio clock: Stop, S pressed 21 times, the tempo changed in mid-note, leaving the table, and suspended audio.
- Links opened together, odd fragments, Back and Forward, blocked storage, and 300 place cards.
- Shortcuts under dialogs and after a button is disabled, double clicks, strokes that leave the table, the sliders of "Lay your own", the table's shape at ten sizes from 280 to 2,560 pixels wide, and forced colors.

### Bugs, worst first

One was found. The three above are still open, since no code has changed.

1. **When two friends' links finish loading together, one round replaces the other, with no warning.**
   - Input: open `#major-0.2-168-4-a020` and `#minor-0.2.4-168-4-a02244` in two new tabs at once, as "Open all" does for bookmarks. On a slow first visit they needn't be opened at once: have the server take two seconds over the page's script, and open them a second apart.
   - Right answer: each tab shows its own round, and there are two place cards. README.md says "each friend's link gets a place card of its own, until you remove it."
   - What happened: both tabs show the same round, usually the second, as "A Friend's Round". There's one place card, and the other round isn't in the save. Its tab no longer has the link in its address, and Undo is disabled, so the player has to find the link again, if they notice.
   - How often: 7 of 10 tries at once, and 10 of 10 with the slow script, each in a fresh browser. On a fast connection, it was 0 of 10 with the tabs opened 0.2 seconds apart.

### For the owner to decide

- **"New required notes" can cost a finished round for good.** README.md names the gap: Undo doesn't outlast a change of table. Solve Tea for Two, press the dice, look at table 2, and come back. The round is gone, and nothing asked first. At a table with no pins, such as `#major-0.8-168-4-01200120234t234t`, the dice deal none, and just wipe the melody.
- **Pinching the table to zoom changes a note, and doesn't zoom.** Open that link at 360 by 740, put a finger on re at beat 5 and another at beat 13, and spread them. Beat 5 goes from do to ti, and the round has two knots. Undo mends it.
- **Tapping a beat to choose it also writes on it.** "How to play" says "Choose a beat". At that link, a tap on the hold at beat 12 makes it a new note, and a tap on the rim at beat 3, where its number is, makes that note high do. Only the arrows choose a beat and leave it alone.
- **If the page misses the mouse button's release, it goes on drawing** wherever the mouse moves, with no button down. That was seen by pressing on the table and sending moves with no release. A context menu might cause it, but that wasn't tried.
