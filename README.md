# Coffee Beds Before Rain

A coffee drying console, in a web page with no server. You're the technician at an Ethiopian research station, with three workers, one moisture meter and eight raised beds. Seven trials each compare two lots of coffee. Get all fourteen lots into the store by day 14, and handle each pair alike.

    stet run --watch    # serves it at http://127.0.0.1:8080
    stet test
    stet prove

It's written in Stet, whose pages are experimental, and it has only been tried in Chromium. The drying rates and the walking pace are made up to play well. They aren't field data.

## How to use it

The season opens on day 3, as the first clouds build. The clock stops whenever there's something to decide, and **Skip ahead** goes straight to the next such moment.

- **When clouds build,** the page orders the open beds by likely harm and walking distance, and says when each would be covered. Give the order, send people yourself, or take the chance. Covered coffee hardly dries and can't be turned, and some clouds pass dry.
- **Redirect** sends a worker to turn, measure, move, cover or uncover. Left alone, the crew keeps up the routine and covers the beds at night, but in a shower it waits until the rain is falling.
- **When a harvest comes in,** choose a depth and pick free sections. Mind the trees' shadows.
- **Press a lot** for its chart and its record, and to clear it for storage. A figure with ≈ is an estimate. A lot or a trial opens with its name and its Close button in view, however the page was scrolled.
- **Move,** in a drying lot's panel, orders it to another place, which you pick on the map or from a list. **Worth moving** appears on the desk when a move would even out a trial's tree shade.
- **Take back,** or `u`, undoes a slip: the clock goes back to just before your latest order. Its tip names that order, or says why it can't be taken back.
- **Trial comparisons** shows which ones uneven handling has weakened or spoiled, and why.

Press `?` for the keys. The season is saved in the browser, and the Lots tab downloads the records as CSV. On a phone the map's labels leave out the estimate, and a lot on one section shows just its number, as in "04". On a touch screen of any size, or in a window as narrow as a phone, Take back's tip is written under the buttons.

## The rules that it keeps

1. Two lots never share a bed section, one that's held never goes to another lot, and no lot loses its identity.
2. A lot is cleared for storage only after two measured readings in range. Estimates never count.
3. Any wetting or missed turning stays on that lot's record.
4. A lot can never be cleared while its latest reading is more than two working hours old.
5. A spoiled trial stays spoiled, and no verdict changes once both its lots have been measured dry.
6. A lot changes place only when a worker finishes moving it, and every move stays on its record.
7. A failed reading stays on its lot's record. That's one out of range, when the lot's reading just before it was in range.
8. Nothing done to a lot after it's measured dry counts toward its trial, and every early turning before that does.

In more detail:

- The range is 10.0% to 12.0%. The two readings have to be the lot's latest, with no rain on it since the first of them. They may be taken one straight after the other.
- Working time is 07:00 to 17:00. The latest reading may be exactly two working hours old, and the one before it any age. After that the lot needs a fresh reading. One more in range makes it ready again, and the clock stops for that. Left alone, the crew measures such a lot once a day.
- A lot that's ready when day 14 ends may be cleared after the report, which raises its count of lots stored. One that needs a fresh reading by then stays on its bed.
- Waiting in sacks does no harm. Only a gap between the two lots' starts counts.
- Skip ahead asks about neither a late start nor a ready lot. So it can spoil a trial whose second lot is still in sacks, or leave a ready lot to dry too far.
- The crew takes off her sheets each morning and after clouds, without a notice. That includes one that she put on a lot that's too dry.
- A lot's drying time runs from its spreading until it's measured dry, so it depends on when the meter came by. Measuring one lot more often can shorten its time, and no verdict counts that.
- A turning is missed once it's an hour of working time late, even under a sheet, and again for each further interval of the lot's protocol.
- The gaps that weaken or spoil a comparison are in the table `Aspect`, in site/src/rules/comparison.stet. Turnings that are done early add up to extra ones, and a gap of 4 weakens a trial and 8 spoils it. For time left open at night, the limits are 12 and 30 hours.
- A lot is measured dry at its first reading of 12.0% or less, and its rain and missed turnings count toward its trial only if they came before that. Later ones still go on its record, and rain still voids readings for storage.
- A lot's early turnings count from its spreading until it's measured dry, wherever its partner is. One that's finished in the minute of that reading counts.
- Tree shade, sheets and nights count from when both lots are spread. **Tree shade stops counting for both once either is measured dry,** so a verdict says nothing of the shade that the slower lot gets after that, even if she moves it.
- A lot's sheets and nights count until it's measured dry. Once its partner has been, they count just where her orders depart from the routine: covered in working time under a clear sky, or open at night. The crew's own covering doesn't count then, nor does its delay in getting round the beds, even when it's on its way to put right an order of hers.
- Once both lots have been measured dry, the verdict and its table are final, as they stand at the end of that minute. Until then a doubtful trial can become sound.
- A trial that's spoiled in any minute stays spoiled. Its panel says since when, and its summary and its table name every aspect that has reached its spoiling limit, even if that gap has closed.
- A lot's harm counts double unless its trial now has a gap that's wide enough to spoil it. That goes by the lots' whole records, and by all their tree shade and sheets while both were on the beds, dry or not. It leaves out extra turnings, open nights and gaps that have closed, so it can differ from the verdict.
- A lot's treatment is named by the depth and the bed that it really got.
- The covering times are estimates, which go by each bed's harm at that minute. Now and then, mostly in the rain, later beds swap places.

### Moving a lot

- The new place has as many sections as the lot has now, and is under the net just if the lot is. It may overlap the lot's present place, but not equal it. A move can be ordered until the season ends, even at night or under sheets.
- A lot has at most one move on order, so to change the place, cancel it first. Its new sections are held from the order on. Cancelling the move, or clearing the lot, frees them and records nothing.
- In working time the crew takes up moves, oldest first, after covering and uncovering, and before turnings and readings. A move that has to wait doesn't hold up a later one. As with a turning, one that's under way at 17:00 goes on, and a worker can be sent to one at night.
- The worker walks to the lot, gathers it for 5 minutes a section, walks to the new place, and spreads it for 5 minutes a section. Until that last minute ends, the lot is in its old place for every purpose, rain included.
- Nobody works on a move while either bed is covered. Nobody turns or measures a lot while someone is moving it, or the reverse, and the walk there counts as part of each job. The crew waits, but a worker who's sent takes over.
- Those things interrupt a move, and so do Redirect and the order to cover all the beds, which the crew gives itself when rain catches it out. The move stays on order, and starts again from the beginning. Sending a worker to the move that they're already on loses nothing.
- A finished move goes on the lot's record, in the CSV and in the logbook, and doesn't stop the clock. It counts as a turning, and as an extra one so far as it's early. The lot's spreading still fixes its start and its drying time, and its readings still count.
- Everything else goes by where the lot is in each minute, or where it last was. That includes the place that's suggested for its partner's spreading, and the cautions about it.
- Worth moving lists a trial that isn't spoiled, with both lots drying, neither measured dry and no move on order, if their daily tree shade differs by an hour or more and moving the shadier lot would bring that under an hour. It names the place that leaves the least difference, then the shortest carry, then the first by bed and section. It lists nothing once the season is over.

### Taking an order back

- She can take back her latest order, if it sent a worker, had the beds covered or called that off, or ordered or cancelled a move. A spreading or a clearing can't be taken back, nor can an order from before one. What the crew does unasked isn't an order.
- She has 30 minutes of the station's time, so an order from 16:18 can be taken back at 16:48 but not at 16:49. Nothing can be taken back once the season is over.
- The clock goes back to the order's minute and pauses, and the season goes on as if she had never given it. Another press is for the order before, counting from the new time. A double click or a held key is one press, and there's no redo.
- Rules 3, 5, 6 and 7 come first. So an order can't be taken back if, since she gave it, any lot has been rained on, missed a turning, finished a move or had a failed reading, a gap has reached its spoiling limit, or a verdict has become final. It makes no difference whether the order was to blame.
- All else in those minutes is undone, including a turning, a harvest's arrival, and any other reading that made no verdict final. So after 11.5%, 9.8% and 9.7%, the 9.7% can be undone and the 9.8% can't.
- Take back can show her weather to come, since the same minutes bring the same clouds and rain again.
- A press that's refused only says why. It doesn't stop the clock.

## Saving

A season is saved as its seed, its orders and its lots' records. It's loaded by playing the orders again, and only if that leads to the very same records. If it doesn't, or the save is damaged, the page says so and leaves the save as it is. The technician can download its records, or start a new season, which discards the old one after asking.

- A first visit isn't saved until she acts, as when she gives an order or runs the clock. A reload before that opens another season, with other readings.
- A reload can lose up to an hour of the station's time in which no order was given, nobody was moving a lot, nothing went on a record and no gap spoiled a trial.
- Verdicts aren't saved. They're reached again as the orders are played, so every saved season gets them by the rules above.
- If the browser's storage is full, the page says so and plays on. A reload then goes back to the last save, without what has gone on the records since, or spoiled a trial, and with any order that has been taken back since.
- If the save is removed while the page is open, the season is saved again.
- The first release saved no records. Such a save still loads, unless its orders don't work. It has nothing to be compared with, until it's next saved.
- A season in which a lot was cleared on an older reading still opens, with that lot stored. A save doesn't say which release wrote it, so no saved clearing is checked for the age of its reading.
- An order that's taken back is dropped from the save at once. A reload leaves her the same orders to take back, by the time at which it opens.
- A move that's waiting or half done comes back as the orders are played. An earlier release can't open a season in which a move was ever ordered, and leaves its save as it is.
- A change to the drying, the weather or the crew ends people's saved seasons. The fixed saves in site/src/fixed are there to warn of that, so don't write them again just to get their tests to pass.

## What's proved

These hold for any season and any orders. Two things can put the clock back, though:

- **Take back** undoes what has happened since the order, including turnings, sheets, held sections and most readings. What it can't undo is under "Taking an order back", below.
- **A reload** goes back to the last save. That the page saves in time to keep every record and every spoiled trial is only tested, and it can't if storage is full.

**Sections and identities**

- No two lots on the beds share a section. One that's held for a lot has no other lot on it, and is held for no other. Each of the fourteen lots is on the register exactly once, under its own tag.
- An order to spread a waiting lot on free sections is never refused, and puts that lot there. Once it's stored it stays stored and its record is closed.

**Moves**

- An order to move a drying lot is accepted just if the season isn't over, the lot has no move on order, and the place is a different one, of the same size and under the net just if the lot is, with no other lot on it or waiting for it. So no move changes a lot's depth or its net.
- The place stays held until the move is finished, she cancels it or she clears that lot. Only a drying lot has a place held.
- A drying lot changes place when a worker finishes moving it, and at no other time. It goes to the place that was held, and its record gains that move, dated that minute. No move is ever removed or altered, nor is the lot's spreading.
- Nobody else is turning, measuring or moving a lot that someone is moving. That nobody works on a move under a sheet, the order in which moves are taken up, and their starting again are only tested.

**Storage**

- The last two readings on a stored lot's record are its own, were taken at different minutes, are in range, and are later than any rain on that record. A reading that Take back has undone is no longer there, but that's never a failed one.
- Nothing that she does stores a lot whose latest reading is more than two working hours old. An order to clear a drying lot is never refused if its last two readings qualify and the latest is no older than that.
- Every record starts blank. A lot gains one reading when a worker finishes measuring it, and at no other time. The reading has that minute's date, and is within 0.2 points of the lot's own simulated moisture, rounded to a tenth. So an estimate can't take its place.
- No order or job changes that moisture. The compiler checks that no coffee is made except with a new station.

**Wettings and missed turnings**

- Neither time nor any order removes or alters a reading, a wet minute or a missed turning. No order adds one, makes time pass or restarts a turning clock.
- Each minute of rain goes on the record of every lot that's on an uncovered bed, and no other minute does. A bed becomes covered only when a worker finishes covering it.
- Each drying lot's turning clock counts every minute from 07:00 to 17:00, until the season is over. It restarts only when a worker finishes turning or moving that lot.
- A turning is recorded as missed when it's an hour of working time late, again after each further interval, and at no other time.
- A save has each lot's readings, wet minutes, missed turnings and moves.

**Advice and verdicts**

- Of the trips to cover a bed, the one that's picked as most urgent prevents the most harm for its time. It's never to a bed with less to lose than another that's as near. Listing the trips, and working out each one's harm and time, are only tested. So it isn't proved that a longer walk counts against a bed.
- The search for the nearest idle worker finds one if there is one, and none is nearer. That workers are really sent as these two searches say is only tested.
- Every move on the Worth moving card can be ordered, and is for a trial with neither lot measured dry. That it otherwise lists the right trials, with the best place and the right figures, is only tested.
- A trial has a verdict once both its lots are spread. It's never called sound if a minute of rain counts against just one of its lots, or if one has missed at least two more turnings than the other. Rain and missed turnings count only until the lot is measured dry. The rest of the judging is only tested: the other gaps, which gaps spoil a trial, and that an evenly handled one is called sound.
- Once a lot is measured dry, its counts of early turnings, tree shade, sheets and nights never change, nor does its partner's tree shade. Until then each turning or move adds at least the working time by which it's early, wherever its partner is, and nothing else adds to that count. That it adds no more, which sheets and nights count, and that the verdict is worked out from these counts are only tested.
- A verdict becomes final just when both its lots have been measured dry, and from then on neither it nor its table changes.
- A spoiled trial stays spoiled, and keeps its note of what spoiled it and when. That the note names every cause, with the right minute, is only tested.

**Taking an order back**

- Once an order has been taken back, the season is identical to what it was just before she gave it, down to the weather and the meter's errors to come. The same goes for each further press.
- It never removes or alters a wetting, a missed turning, a move or a failed reading, undoes a spreading or a clearing, mends a spoiled trial, drops anything that has spoiled one, or changes a final verdict.
- It never gives a lot back the two readings that storage needs.
- It's accepted just if her latest order is neither a spreading nor a clearing, is at most 30 minutes old, the season isn't over, and going back would do none of those things. A refusal changes nothing. The reason that she's given, and what a reload leaves her, are only tested.

**Where the proofs stop**

- They take as given when it rains, when the season is over, each lot's interval between turnings, and the model of drying with its rounding.
- A worker "finishes" a job by being at its place for its last minute. That each job has the right place and length is only tested, as are the walking distances and the sheets' coming off.
- No proof covers the page's controls, or what it draws.
- A clearing that's loaded from a save isn't checked for the age of its reading, so that older saves still open.
- The claims are in site/src/rules, mostly in register.stet, station.stet, standing.stet and season.stet. Those about a record, a fresh reading or a verdict also bind any method that's added later. A plain function that's added to one of those four files could go around them.

## What's checked as it runs

- At each load, the replay is compared with the saved records. It's proved that a season which passes has just the saved readings, wet minutes, missed turnings and moves. That a good save does pass is only tested.
- Before each save, the season is checked to have all that's in the save that it replaces. It's proved that this check passes no loss of a wet minute, a missed turning or a move. When an order is taken back, that check is made just before, and the earlier season is then saved. The compiler checks that the only other write to storage is the start of a new season, and that once the page has opened, only the step which asks first can start one. That the check is made, and the answer heeded, is only tested.

## What's only tested

Everything else, including the drying, the weather, the sun, the crew's walking, the times in the covering order, and all that the page draws.

- An onlooker watches the sky and the workers and keeps separate records, through whole seasons and under generated orders. Generated orders are also checked to play back the same from a save.
- A fixed save of a whole season is held against every line of its records. The map, the table, each lot's panel and the logbook are compared with the register at points in that season.
- A second fixed save has a lot that was cleared on a reading a day old, and has to open. A third has a trial that an earlier release called spoiled, and has to be judged afresh. A bed's harm is checked in seasons where it differs from the verdict.
- A steward keeps her own plan of the yard through eight seasons of erratic moves, by the orders and by where the workers stand, and in every minute holds each lot's place, its moves and the held sections against it. The advice is compared with trying every place.
- A referee follows ten seasons of erratic orders, and in every minute holds each verdict, its gaps and its summary against her own account of the rain, turnings, shade, sheets and nights. She checks each lot's harm every half hour.
- Through four seasons of erratic orders, over a thousand are taken back, and the season is held against a twin that was never given them. Each refusal is held against the dates on the records.
- The size and the room of the names on a phone's map, and of the workers' letters, are measured in Chromium. So are Take back's tip and an opened panel's name, in 18 sizes of window, with a mouse and with an emulated touch screen. The room that's left for the top bar is set in style.css, and isn't measured as the page runs.
- A sound verdict is held against what each kind of job really did to the coffee, the harvest card's cautions against the verdict that follows, and the warning about open beds against what the crew goes on to do.
- After each event of a page test, a `tested claim` checks that what's saved has all that's on the records, and another that it's no earlier than any spoiling. Two tabs that save within a few milliseconds can still lose one's change, since a browser has no lock.
- `slow/plant_mistakes.py` plants each mistake of slow/mistakes.txt in a copy of the project, and fails unless the compiler, a proof or a test refuses it. It can take half an hour, so the gate doesn't run it.

## The code

- site/src/rules has the station, with no vars or views. Start at register.stet, and then station.stet.
- A season keeps the station from just before each order, which is what Take back returns to. Those aren't saved, and come back as the orders are played. Each takes about 16 KB of memory.
- console.stet holds the season, saves it and runs its clock, and spreading.stet and moving.stet each hold a half-made choice of place.
- site/src/views draws it, with a style sheet beside each view.

It uses Stet's look, icons, data tables, tabs, menus, dialogs, toasts, tooltips and shortcuts, and extra/zoomable for the map on a phone. It leaves out extra/sortable, since the covering order is worked out afresh as the workers move, and would undo a dragged one. Sending a worker overrides it instead. It leaves out extra/panes too, since the map has fixed proportions and there's nothing to gain by resizing it.
