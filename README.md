# A Round for the Table

A round is a song in which everyone sings the same tune, but starts at a different time. This page is a puzzle and a toy for casual musicians. You draw one melody round a table, so that it harmonizes with the delayed copies of itself that the guests sing.

Each spoke is a beat, and each ring is a note. Draw a loop through the brass pins, which are the required notes, and give it a rhythm with holds and rests. Each guest's thread follows yours from their own seat, and a knot appears wherever two voices clash or one leaps too far. Untie them all, and the candle lights and the guests sing your round, in voices that the page synthesizes.

There are ten tables, from two singers to six, and you can lay more of your own. You can ask for a hint, see a finished round as sheet music, and send it to a friend as a link.

## Hear a first round

You need Stet, and Node 22.15 or later. Start the page from this folder:

    stet run --watch

1. Open <http://127.0.0.1:8080/>, with your sound on. On a first visit you're at Tea for Two, which has eight beats and three pins.
2. Press "Hint" five times. Each hint draws one note, until the melody is "do re mi do mi fa sol sol".
3. The page says "It's a round!", and the candle lights. You hear the tune three times over, with Frog four beats behind.

Now drag on the table to change the tune, and see which notes tie knots. "How to play" has the details and the keys.

While the page is running, try [a link to Frère Jacques](http://127.0.0.1:8080/#32-major-0.8-168-4-01200120234t234t). It opens as "A Friend's Round", and "Sing it" starts the singing.

## The rules

The *judge* is the code that decides whether a melody passes as a round. Each table keeps a *hidden round*, which the pins come from and the hints lead to. An *added table* is one that you laid, or one that came from a friend's link.

### Notes and knots

- A melody's notes come from one octave of white keys.
- Each table has its own intervals and its own widest leap. A tritone is always too far to leap.
- A held beat is judged as if its pitch were sung afresh. A rest clashes with nothing, and no leap is judged across it.
- Two notes that clash at several places round the table count as one knot, and the other places get smaller echoes. With more than eight knots, only a knot that's singled out has echoes, or else the selected beat's knots.

### Holds and rests

- Each beat starts a note, holds the note on the beat before, or is a rest. A required beat always starts a note, which may be held.
- A note lasts four beats at most, and may be held across the join of the loop. A hold can't follow a rest or an undrawn beat.
- A quarter of the beats, rounded down, may be rests. A rest counts as drawn.
- Where Hold (T) or Rest (R) would break those rules, nothing changes, and the page says why. A link that breaks them is refused.

### Drawing

- Moving a note moves its holds. Rubbing out a beat, or making it a rest, leaves the holds after it undrawn.
- Giving a hold or a rest a pitch starts a new note there. With Up or Down, a hold's new note is a ring away from the held one, if there's room. A rest or an undrawn beat starts level with the beat before, or on the fourth ring if that has no pitch.
- Only Escape, an interrupted touch or a second finger on the table abandons a stroke. Any other change in mid-stroke keeps what has been drawn so far.
- A pinch zooms the page, and zooming never changes the melody. A finger that lands while another is on the screen draws nothing.
- A hold's bead is a dark diamond. The rings' names are drawn over the threads, and under the knots and beads.
- Undo can bring back a melody after "Clear the table" or "New required notes". It doesn't outlast a reload or a change of table.

### Sound and sheet music

- Each voice sings the melody three times, and the singing starts by itself when you complete a round.
- A held note is one sound. If beat 1 is a hold, each voice starts that note as it enters, and still stops after three laps.
- If a note is moved in mid-note, or its singer is no longer hushed, they start its syllable on the next beat and sing what's left of it.
- A hushed guest's knots still count.
- The sheet music is in 3/4 if the loop's length and every delay divide by three, and otherwise in 4/4. A note that's tied over the join has its syllable where it starts, at the end of the sheet.

### Hints and new required notes

- A hint would rather move any number of notes than change one beat's rhythm. It may bring back a hold or a rest from a friend's round, or from the melody that an earlier hint was for.
- Hints make up no holds. They give a rest that nobody wrote only where no round with the pins is found without rests, at the present seats.
- "New required notes" and "Lay your own" compose a round that has no holds or rests. At a very tight table it may stay on one pitch, and if unisons clash there may be none to find. The page then says so, and changes nothing.

### Moving a guest

At an added table, you can choose the beat on which each guest comes in. The ten tables keep their seats.

- The leader stays on beat 1. A guest is offered each beat between the singers on either side, or up to the last beat for the last guest. So everyone keeps their order, face and voice, and a hushed guest stays hushed.
- A move never changes a note, a hold, a rest or an undrawn beat. The place card, the scale, the intervals and the widest leap stay too. Saves and links keep the new seats.
- A move is one step of Undo, which puts the table back exactly. Choosing the guest's own seat does nothing.
- A move, or undoing or redoing one, stops any singing. If a move completes a round, the singing then starts from the top. A move from one round to another doesn't start it.
- While a list of seats is closed, S, H, T and R do their usual jobs.

The required notes have to come from a round that passes at the new seats too.

- The pins all stay if a round is found there that has them all, even one that needs rests.
- Otherwise the guest still moves, and the pins that don't fit come out. Those that clash with the fewest others are kept first. A pin that comes out leaves its note, as an ordinary one. Undo puts those pins back, but moving the guest back doesn't.
- A notice below the lists of seats says which pins came out, and the page scrolls to it if need be. It goes as soon as the melody, pins or seats change, or you leave the table.
- If no round at all is found there, the guest stays put, and the page says why. That can only happen where unisons clash.

### Tables, links and saves

- Every table is open from the start, and stays marked once it's solved. A friend's table is marked from the start, since it arrives with their round on it.
- The browser keeps each table's melody. A save that can't be read loses only its own table.
- Each added table has a place card of its own, until you remove it. A new one takes the first name that's free, and the last place.
- A link that's opened again goes back to its table, or gets another if you've changed that one.
- Share's links begin with a number after the `#`, as in `#20-major-0.2-168-4-a020`. Older links have no number, and still open.
- Older saves still open too. They don't say who wrote a rest that's only in the hidden round, so at an added table hints take it that nobody did.

### Several tabs

- Two tabs at the same table show the same melody and seats, and either can undo what the other did.
- A friend's round that you've opened is kept until you change or remove it, whatever other tabs are doing. Links that are opened at the same moment each get a place card, and either may have the lower number.
- A tab that's left at a removed table goes on showing it, without a place card. A change there brings the table back in every tab.
- If the link that laid a removed table is opened again, and the other added tables are those that were there the first time, it counts as the same table. A tab that was left there shows the link's round, and Undo brings back its own melody in both tabs. If a different table takes the name, the tab moves to that one, with nothing to undo.

## Limits

- The page has been tried only in Chromium, and Stet's pages are experimental.
- If the page misses the mouse button's release, it goes on drawing.
- On a phone, the warning that nobody has moved can cover the lists of seats.
- A pinch has been tried only with emulated touch.
- Notes are synthesized a beat ahead, and kept. On a slow device, a beat can still come late while the melody or who's hushed is being changed, though its voices stay together.
- The voices' loudness has been measured, but nobody has listened to them yet.
- A browser that's killed can lose up to a minute's worth of saves.
- If an older link is cut short, that can go unnoticed, and it may open as a shorter round.

## What is proved, and what is only tested

The proofs cover the code that works out each rule, whenever it gives an answer. None covers the controls that call that code, what's drawn or what the browser plays, and none rules out a panic. Strokes, zooming, Undo, saving and the rules for several tabs are only tested.

**Each hold continues a note of four beats at most, and at most a quarter of the beats are rests.**

- It's *proved* that this is so of every melody, however it came about. An edit to a beat that isn't required is refused just when it would break that rule, and then nothing changes. Otherwise it changes its one beat, and a rest or a rubbing out also leaves the holds after it undrawn.
- It's *only tested* that the keys, buttons and strokes make just those edits, and that the right reason is shown for a refusal.

**Every voice sings exactly the same notes, lengths and rests, shifted by a whole number of beats.**

- It's *proved* that each singer's part is the melody three times over, starting at their delay, with silence before and after. Those are the notes that are judged. A singer holds a note just where the melody has a hold, except that one who enters on a hold starts the note. A performance cuts nobody off, and ends on the last singer's last beat. On each beat, every singer who has a note and isn't hushed gets one cue, and nobody else gets any. It gives their own pitch and syllable, whether the note is held, and for how much longer.
- It's *only tested* that those cues are sent to the speakers on time for every beat, and that each guest's sound has a piano's pitch on every note of every scale. Tests of the built site check that six voices start together, a beat after the last, at several tempos and on a slow device. They also check that a held note is one unbroken sound, and that a change in mid-note is heard on the next beat. Other tests check that the sheet music has the same notes, lengths and rests, and that each thread is the leader's line, turned to its singer's seat.

**Clashes are judged by the displayed table of intervals, including across the loop's join.**

- It's *proved* that a round passes if, and only if, every beat has a note, a hold or a rest, no two singers ever sing an interval that the table's rules call a clash, and nobody leaps too far from one beat to the next, even from the last to the first. An interval goes by how many rings apart its notes are, except that six semitones make a tritone. Every clash or leap that the judge finds is in a knot, and never makes two. A knot names its two notes and their interval, which is always one that the table forbids.
- It's *only tested* that the judge finds every clash and leap in a melody that doesn't pass yet, such as a half-drawn one, and that the table of intervals on the screen is the one that the knots and the candle go by. The scales' semitones, the intervals' names, where the knots are drawn and which pitches the guide offers are only tested too.

**The required notes always come from a round that passes.**

- It's *proved* that every table's hidden round passes, whether it was built in, composed, saved, read from a link or left by a guest's move. The player's melody has the same seats and intervals as that round, and starts the same note on every pin.
- The composer, the search for a round at new seats and the reading of saves and links aren't proved themselves, but are *checked on every call*. Each round that they offer goes before the judge, and is refused just when it doesn't pass, or a required beat doesn't start a note.
- It's *only tested* that the composer finds a round, and that it's for the table that was asked for.

**Hints lead to a round.**

- It's *proved* that there's a hint for every melody that doesn't pass. Each changes one beat, never a required one, to what the hidden round has there, and leaves less to change, so hint after hint always ends in a round. A note that it moves takes its holds along. It leaves the beats, the seats, the intervals and the pins as they were.
- A hint first searches for a hidden round that's more like your tune. Whatever it finds is *checked on every call*, by the judge.
- It's *only tested* that the search returns, that hints keep much of your tune, that they keep your rhythm where they can, and that they make up a rest only where the pins need one. The search has a limit, so it could miss a way to do those.

**Moving a guest never changes the melody, and one Undo puts the table back.**

- It's *proved* that a guest is offered just the beats between the singers on either side, or up to the last beat, and the leader none. A move changes that guest's seat and no other, and leaves every note, hold, rest and undrawn beat, the scale, the intervals and the widest leap. It adds no pin. If the player's melody or the hidden round passes at the new seats, the move is made and every pin stays. A move can only be refused at a table that counts unisons as clashes, and then nothing changes.
- It's *only tested* that one Undo puts the table back, and what a move does to other tabs, the singing and who's hushed. Tests also check that in other cases a pin comes out only if it doesn't fit with those that stay, and that a move is refused only if no round passes there. The search has a limit, so at a large, tight table it could miss a round. The pins that come out may not be the fewest possible.

**A link from Share opens as exactly the round that was shared, or is refused, wherever it's cut.**

A link is a whole address, and its *fragment* is the part after the `#`. That has the puzzle written as a short *code*, with the code's size in front.

- It's *proved* that a whole fragment gives back the code that was put in it. One that has lost part of its end gives none, so long as something is left of it.
- It's *only tested* that a code reads back as the round and pins that it was written from, that a refused link gets a warning and lays no table, and that a link stays in the site's folder.

## Working on it

    stet test            # runs the tests, some of which need Chromium
    stet test --scripts  # also tries the built site, which takes Python 3.10
    stet prove           # proves the claims
    stet release         # writes the site to site/dist, which works in any folder

| In site/src | What's there |
|-|-|
| rules/ | Scales, intervals, melodies, the judge, tables, the composer, hints, moves, and codes. Nearly all the claims are here. |
| drawing/ | The table's geometry, how a stroke becomes notes, and how notes are put in bars |
| sound/ | The cues for each beat, with their claims, the voices, and the port that plays them |
| state/ | The game, the conductor, links, place cards, saves and other tabs. saved_table.stet has today's save, and older_saves.stet upgrades earlier ones to it. |
| views/ | What's on the screen |

The page tests share their steps in player.tests, and their puzzles in codes.tests. The plain model in rules/model.tests is kept apart from the judge that it checks. The scripts in test/ drive the built site in Chromium, for what a page test can't reach: the sound beyond its port, a site that's served from a folder, a pinch's zoom, and tabs that load together.

The page uses Stet's look, icons, data_table, undo, dialog, menus, toasts, tooltips and shortcuts. It leaves out a part where that would behave wrongly here:

- The place cards aren't widgets/tabs, whose arrow keys select each tab that they pass, because changing tables stops the song and clears Undo.
- The choice of scale is a plain select, since its options need no markup. A guest's seat is chosen with widgets/menus, because a plain select would move them to each seat that the arrow keys passed.
- Neither a refused Hold or Rest nor the notice about pins is a toast, which on a phone would cover those buttons or the lists of seats.
- The table isn't in extra/zoomable, which would take one finger's drag and the arrow keys.
- Each table is saved under its own key in `Storage`. It isn't in storage.records, which loads after the page is first drawn, and asks before a tab is closed in mid-save.
