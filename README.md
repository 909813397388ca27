# Coffee Beds Before Rain

This is a simulation of drying coffee, in a web page with no server. You're the technician at an Ethiopian research station, with three workers, one moisture meter and eight raised beds. Seven trials each compare two lots of coffee, which are called partners. Your job is to get all fourteen lots into the store by day 14, and to handle each pair alike so that its result can be trusted.

The drying rates and the walking pace are made up to play well, and aren't field data. The page is written in Stet, whose pages are experimental, and it has only been tried in Chromium.

## Running it

With Stet installed, run these from the top of the project.

    stet run --watch    # serves the page at http://127.0.0.1:8080
    stet test           # runs the tests, some of which need Chromium
    stet prove          # proves the claims

## Playing a season

Every new season begins in the same way, so you can follow this example as it's written.

1. Open the page. It's Day 3 at 13:20, and clouds are building. The beds to cover are listed as D, B, E, C, G and F, and the last would be covered at 13:41.
2. Press **Cover in this order**. That saves the season and starts the clock.
3. While the clock is running, press **Skip ahead**. It stops at 15:45, when a harvest comes in.
4. Choose the **Lots** tab. No lot has been rained on, but L02 and L03 have each missed one turning while they were under their sheets.
5. Press **Spread L09 on A3–4**, and then **Spread L10 on C3–4**. Their trial, "Washed or honey", is now "Handled evenly".

The rest of the season goes on like that. The clock stops for clouds, a harvest or a lot that's ready to store, and Skip ahead goes straight to the next of those.

- **When clouds build,** give the order to cover, send people yourself, or take the chance. Covered coffee hardly dries and can't be turned, and some clouds pass dry.
- **When a harvest comes in,** choose a depth and pick free sections of a bed. Mind the trees' shadows.
- **Redirect** sends a worker to turn, measure, move, cover or uncover.
- **Press a lot** to see its chart and its record, to move it, or to clear it for storage. A figure with ≈ is an estimate.
- **Trial comparisons** shows which trials have been weakened or spoiled by uneven handling, and why.
- **Take back,** or `u`, undoes your latest order. Its tip names that order, or says why it has to stay.
- Press `?` for the other keys. The Lots tab downloads the records as CSV.

A lot or a trial opens with its name and its Close button in view, however the page was scrolled. On a phone the map's labels leave out the estimate, and a lot on one section shows just its number, as in "04". On any touch screen, or in a window as narrow as a phone, Take back's tip is written under the buttons.

## The rules

These eight always hold, and the sections below give the details.

1. Two lots never share a bed section, a section that's held for one lot never goes to another, and no lot loses its identity.
2. A lot is cleared for storage only after two measured readings in range. Estimates never count.
3. Any wetting or missed turning stays on that lot's record.
4. A lot can't be cleared while its latest reading is more than two working hours old.
5. A spoiled trial stays spoiled, and no verdict changes once both its lots have been measured dry. A lot is *measured dry* for good at its first reading of 12.0% or less, whether or not it can be stored.
6. A lot changes place only when a worker finishes moving it, and every move stays on its record.
7. A failed reading stays on its lot's record. A reading has *failed* if it's out of range and the lot's reading just before it was in range.
8. Nothing done to a lot after it's measured dry counts toward its trial, and every early turning before that does.

### The crew and the clouds

- Working time is from 07:00 to 17:00. Left alone, the crew turns and measures the lots and covers the beds at night, but in a shower it waits until the rain is falling.
- The crew takes off the sheets each morning and after clouds, without a notice. That includes one that you put on a lot that's too dry.
- Rain wets every lot on an uncovered bed, and each minute of it goes on the record.
- A turning is missed once it's an hour of working time late, even under a sheet, and again for each further interval of the lot's protocol.
- The page orders the beds to cover by walking distance and by *harm*, which is the moisture that rain would put back. Its times are estimates that go by the harm at that minute, so later beds sometimes swap places, mostly in the rain.
- A lot's harm counts double unless its trial now has a gap that's wide enough to spoil it. That goes by the lots' whole records, and by all their tree shade and sheets while both were on the beds, measured dry or not. It leaves out extra turnings, open nights and gaps that have closed, so it can differ from the verdict.
- Skip ahead asks about neither a late start nor a ready lot. So it can spoil a trial whose second lot is still in sacks, or leave a ready lot to dry too far.

### Storage

- The range is 10.0% to 12.0%. The two readings have to be the lot's latest, with no rain on it since the first of them. They may be taken one straight after the other.
- The latest reading may be exactly two working hours old, and the one before it any age. After that, one more reading in range makes the lot ready again, and the clock stops for it. Left alone, the crew measures such a lot once a day.
- A lot that's ready when day 14 ends may be cleared after the report, which raises its count of lots stored. One that needs a fresh reading by then stays on its bed.

### Verdicts

A trial has a verdict once both its lots are spread. It's sound unless a gap between them reaches one of these limits. The first makes it doubtful, and the second spoils it.

| The gap between the two lots | Weakens it | Spoils it |
|-|-|-|
| Rain that fell on one and not on the other | 1 minute | 10 minutes |
| Missed turnings | 2 | 4 |
| Extra turnings | 4 | 8 |
| Working time in tree shade | 6 hours | 15 hours |
| Working time under a sheet | 2 hours | 5 hours |
| Time left open at night | 12 hours | 30 hours |
| When they were spread | 1 hour | 4 hours |

The wrong depth or the wrong bed spoils a trial at once. In a trial of depth, the first lot has to be the thinner layer, and in a trial of shade, only the second goes under the net. Otherwise the two have to match in both.

- Waiting in sacks costs nothing in itself. Only the gap between the two starts counts.
- Rain and missed turnings after a lot is measured dry still go on its record, and that rain still voids its readings for storage.
- The time by which a lot is turned early adds up, and each whole interval of its protocol is an extra turning. That counts from its spreading, wherever its partner is, and takes in a turning that's finished in the minute in which it's measured dry.
- Tree shade, sheets and nights count from when both lots are spread. **Tree shade stops counting for both once either is measured dry,** so a verdict says nothing of the shade that the slower lot gets after that, even if you move it.
- Once a lot's partner is measured dry, its sheets and nights count just where your orders have it covered in working time under a clear sky, or open at night. The crew's own covering doesn't count then, nor does its delay in getting round the beds, even on its way to put right an order of yours.
- A doubtful trial can become sound until both its lots are measured dry. The verdict and its table are then final, as they stand at the end of that minute.
- A spoiled trial's panel says since when. Its summary and its table name every gap that has reached its spoiling limit in any minute, even one that has closed.
- A lot's result is the time from its spreading until it's measured dry, so it depends on when the meter came by. Measuring one lot more often can shorten its time, and no verdict counts that.
- A lot's treatment is named by the depth and the bed that it really got.

### Moving a lot

- Choose **Move** in a drying lot's panel, and pick a place on the map or from the list. You can do that until the season ends, even at night or under sheets.
- The new place has as many sections as the old, is under the net just if the old is, and has no other lot on it or waiting for it. It may overlap the old place, but not equal it.
- A lot has at most one move on order, so to change the place, cancel it first. The new sections are held from the order on. Cancelling the move, or clearing the lot, frees them and records nothing.
- In working time the crew takes up moves, oldest first, after covering and uncovering, and before turnings and readings. A move that has to wait doesn't hold up a later one. As with a turning, one that's under way at 17:00 goes on, and you can send a worker to one at night.
- The worker walks to the lot, gathers it for 5 minutes a section, walks to the new place, and spreads it for 5 minutes a section. Until that last minute ends, the lot is in its old place for every purpose, rain included.
- Nobody works on a move while either bed is covered. Nobody turns or measures a lot while someone is moving it, or the reverse, and the walk there counts as part of each job. The crew waits, but a worker whom you send takes over.
- Those things interrupt a move, and so do Redirect and the order to cover all the beds, which the crew gives itself when rain catches it out. The move stays on order, and starts again from the beginning. Sending a worker to the move that they're already on loses nothing.
- A finished move goes on the lot's record, in the CSV and in the logbook, and doesn't stop the clock. It counts as a turning, which may be an early one. The lot's spreading still fixes its start and its drying time, and its readings still count.
- Everything else goes by where the lot is in each minute, or where it last was. That includes the place that's suggested for its partner's spreading, and the cautions about it.
- The **Worth moving** card lists a trial if its lots' daily tree shade differs by an hour or more, and moving the shadier one would bring that under an hour. The trial has to be unspoiled, with both lots drying, neither measured dry and no move on order, and the season can't be over. The card names the place that leaves the least difference, then the shortest carry, and then the first by bed and section.

### Taking an order back

- You can take back your latest order if it sent a worker, had the beds covered or called that off, or ordered or cancelled a move. A spreading or a clearing can't be taken back, nor can an order from before one. What the crew does unasked isn't an order.
- You have 30 minutes of the station's time, so an order from 16:18 can be taken back at 16:48 but not at 16:49. Nothing can be taken back once the season is over.
- Rules 3, 5, 6 and 7 come first. So an order has to stay if, since you gave it, any lot has been rained on, missed a turning, finished a move or had a failed reading, a gap has reached its spoiling limit, or a verdict has become final. It makes no difference whether the order was to blame.
- The clock goes back to the order's minute and pauses, and all else since then is undone, including turnings, sheets, held sections, a harvest's arrival and other readings. So after 11.5%, 9.8% and 9.7%, the 9.7% can be undone and the 9.8% can't.
- The same minutes then bring the same clouds and rain again, so Take back can show you weather to come.
- Another press is for the order before, counting from the new time. A double click or a held key is one press, and there's no redo. A press that's refused only says why, and doesn't stop the clock.

### Saving

A season is saved in the browser as its seed, its orders and its lots' records. It's loaded by playing the orders again, which also brings back the verdicts and any move that's waiting or half done. If that doesn't lead to the very same records, or the save is damaged, the page says so and leaves the save as it is. You can then download its records, or start a new season, which discards the old one after asking.

- A first visit isn't saved until you act, as when you give an order or run the clock. A reload before that opens another season, with other readings.
- A reload can lose up to an hour of the station's time in which no order was given, nobody was moving a lot, nothing went on a record and no gap spoiled a trial.
- An order that's taken back is dropped from the save at once. A reload leaves you the same orders to take back, by the time at which it opens.
- If the browser's storage is full, the page says so and plays on. A reload then goes back to the last save, without what has gone on the records or spoiled a trial since, and with any order that has been taken back since.
- If the save is removed while the page is open, the season is saved again.
- Two tabs that save within a few milliseconds can lose one's change, since a browser has no lock.

A save from an earlier release still opens, and gets its verdicts by the rules above. A lot that was cleared on an old reading stays stored, because no saved clearing is checked for the age of its reading. A save from the first release has no records to be compared with until it's next saved, so it opens unless its orders don't work.

## What's proved, and what's only tested

Except where it says otherwise, each point here is proved for any season and any orders, though a reload goes back to the last save. The proofs take as given when it rains, when the season is over, each lot's interval between turnings, and the model of drying with its rounding. To them, a worker "finishes" a job by being at its place for its last minute.

- **Sections.** Rule 1 is proved. An order to spread a waiting lot on free sections is never refused, and puts that lot there.
- **Storage.** Rules 2 and 4 are proved for every clearing that you order, and a drying lot that meets the rules for storage is never refused. A stored lot's two readings are its own, from different minutes, and later than any rain on it. It stays stored, and its record is closed.
- **Readings.** Every record starts blank. It gains a reading just when a worker finishes measuring that lot, and only Take back can remove one. The reading has that minute's date, and is within 0.2 points of the lot's own simulated moisture, rounded to a tenth. No order or job changes that moisture, and no coffee is made except with a new station.
- **Wettings and missed turnings.** Rule 3 is proved, and each is recorded just when it happens. A bed becomes covered, or a turning clock restarts, only when a worker finishes the job. No order adds either to a record, or makes time pass.
- **Moves.** Rule 6 is proved, and an order to move is accepted just if the first three points under "Moving a lot" allow it. Only a drying lot has a place held, which it keeps until the move is finished or cancelled, or it's cleared. It goes to that very place, the move is dated that minute, and its spreading never changes. Nobody else has a job on it while it's being moved. The rest of how the crew goes about a move is only tested.
- **Verdicts.** Rule 5 is proved, and a spoiled trial keeps its note of what spoiled it and when. A trial gets a verdict once both its lots are spread, which is final, with its table, just when both are measured dry. It's never called sound if its gap in rain or in missed turnings is enough to weaken it. The rest of the judging is only tested, including which gaps spoil a trial, that the note is right, and that an evenly handled trial is called sound.
- **What counts.** Rule 8 is partly proved. Once a lot is measured dry, its counts of early turnings, tree shade, sheets and nights never change, nor does its partner's tree shade. Until then each turning or move adds at least the working time by which it's early, and nothing else adds to that count. That it adds no more, which sheets and nights count, and that the verdict is worked out from these counts are only tested.
- **Covering.** Of the trips to cover a bed, the one that's picked prevents the most harm for its time, and is never to a bed with less to lose than another that's as near. If anyone is idle, the search for the nearest idle worker finds one, and none is nearer. Listing the trips, working out their harm and time, and really sending the workers are only tested, so it isn't proved that a longer walk counts against a bed.
- **Worth moving.** Every move on the card can be ordered, and is for a trial with neither lot measured dry. The rest of the card is only tested.
- **Take back.** It's accepted just if the first three points under "Taking an order back" allow it, and a refusal changes nothing. Rule 7 is proved, and a lot never gets back the two readings that storage needs. After each press, the season is identical to what it was just before that order, down to the meter's errors to come. The reason that a refusal gives, and what a reload leaves, are only tested.
- **Saves.** A save has each lot's readings, wet minutes, missed turnings and moves. Two things are checked as the page runs: that a replay has just the saved ones, and that a new save loses no wet minute, missed turning or move. It's proved that neither check passes wrongly. It's only tested that the second is made and heeded, that a good save loads, and that the page saves in time. The compiler checks that only Take back and a new season write to storage in any other way, and that an open page starts a new season only from the step that asks first.

Everything else is only tested, including the drying, the weather, the sun, the crew's walking, each job's place and length, the page's controls and all that it draws. These are the larger tests.

- Three slow models follow seasons of erratic orders. An *onlooker* keeps her own records, a *steward* her own plan of the yard, and a *referee* her own account of the verdicts and the harm.
- Random orders have to play back the same from a save, and to leave no trace when they're taken back.
- Three saves from earlier releases have to open. One is a whole season, and every view is compared with its records.
- Chromium measures the labels on a phone's map, and Take back's tip and an opened panel's name in 18 sizes of window, with touch emulated. The room for the top bar is set in style.css, and isn't measured as the page runs.
- `slow/plant_mistakes.py` plants each mistake of slow/mistakes.txt in a copy of the project, and fails unless the compiler, a proof or a test refuses it. It can take half an hour or more, so the gate doesn't run it.

## The code

- site/src/rules has the rules and their claims, with no vars or views. Start at register.stet, and go on to station.stet, whose parts are in station/. What counts toward a trial is in handling.stet.
- In site/src, console.stet holds the season, saving.stet saves it, timer.stet runs its clock, and panel.stet knows which lot or trial is open. spreading.stet and moving.stet each hold a half-made choice of place.
- site/src/views draws the page, with a style sheet beside each view. The tests are beside what they test, and their shared helpers are in site/src/helpers.

Keep these in mind when you change it.

- A change to the drying, the weather, the crew or a bed's harm ends people's saved seasons. The saves in site/src/fixed are there to warn of that, so don't write them again just to get their tests to pass.
- The claims about a record, a fresh reading or a verdict also bind any method that's added later. A plain function in register.stet, standing.stet, season.stet, or station.stet and its parts could go around them.
- The spec functions and the slow models may look like copies of the code that they check. Keep them separate, or one slip would change both.
- A season keeps the station from just before each order, for Take back to return to. Each takes about 16 KB of memory, and they aren't saved.

The page uses Stet's look, icons, data tables, tabs, menus, dialogs, toasts, tooltips and shortcuts, and extra/zoomable for the map on a phone. It leaves out extra/sortable, since the covering order is worked out afresh as the workers move, and would undo a dragged one. It leaves out extra/panes too, since the map has fixed proportions and there's nothing to gain by resizing it.
