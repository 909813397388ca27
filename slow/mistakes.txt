# Each mistake has a title, the command that has to refuse it, and its edits. @ names a file in
# site/src, and the text after - is replaced by the text after +, where \n breaks the line.

# Mistakes in the three rules, which have to be refused without running a test.

Fresh beans are measured, to pass the estimate off as a reading
stet check
@ rules/station/jobs.stet
- @register.note_reading(reading)
+ @register.note_reading(moisture.Beans(tag, 1.0).measure(@now, 0))

The meter's error is chosen to give the estimate's figure
stet prove
@ rules/moisture.stet
- pub type MeterError = Int where -2 <= it <= 2
+ pub type MeterError = Int
@ rules/station/jobs.stet
- @meter_errors.below(5) - 2
+ (@estimate(tag).percent * 10.0).to_int_clamped(0, 1000) - @batches[tag.index()].beans.tenths()

A reading is made straight from the estimate
stet prove
@ rules/moisture.stet
- pub fn Reading.percent
+ pub fn Estimate.as_reading(self, tag: Tag, minute: Int) -> Reading {\n  Reading { tag, minute, tenths: (@percent * 10.0).to_int_clamped(0, 1000) }\n}\n\npub fn Reading.percent
@ rules/station/jobs.stet
- @register.note_reading(reading)
+ @register.note_reading(@estimate(tag).as_reading(tag, @now))

The coffee is made to match the estimate
stet prove
@ rules/moisture.stet
- // What a perfect meter
+ pub fn Beans.become(edit self, percent: F64) { @percent = percent }\n\n// What a perfect meter
@ rules/batch.stet
-   reading = @beans.measure(minute, error)
+   @beans.become(@estimate.percent)\n  reading = @beans.measure(minute, error)

The partner is measured instead
stet prove
@ rules/station/jobs.stet
- reading = @batches[tag.index()]
+ reading = @batches[tag.partner().index()]

A reading is filed under the partner
stet prove
@ rules/register.stet
- @lots[reading.tag.index()]
+ @lots[reading.tag.partner().index()]

One reading can be noted twice
stet prove
@ rules/register.stet
- last.minute >= reading.minute
+ last.minute > reading.minute

One measuring gives two readings, a minute apart
stet prove
@ rules/station/jobs.stet
-   @register.note_reading(reading)
+   @register.note_reading(@batches[tag.index()].measure(@now - 1, 0))\n  @register.note_reading(reading)

Measuring restarts the turning clock, at the station
stet prove
@ rules/station/jobs.stet
-   @register.note_reading(reading)
+   @register.note_reading(reading)\n  @register.note_turning(tag)

Rain restarts the turning clock, on the register
stet prove
@ rules/register.stet
- { lot.wet_minutes.push(minute) }
+ {\n      lot.wet_minutes.push(minute)\n      lot.minutes_unturned = 0\n    }

Giving the order to turn restarts the clock
stet prove
@ rules/station/orders.stet
-   @crew.send(hand, chore)
+   if job is :turn(tag) { @register.note_turning(tag) }\n  @crew.send(hand, chore)

Working minutes aren't counted in the rain
stet prove
@ rules/station/minute.stet
- if clock.is_working_time(@now) { @register.note_working_minute
+ if clock.is_working_time(@now) and @sky() != :raining { @register.note_working_minute

The last working minute of a day isn't counted
stet prove
@ rules/clock.stet
- time_of_day(minute) < work_ends
+ time_of_day(minute) < work_ends - 1

A lot that's left alone misses only one turning
stet prove
@ rules/lot.stet
- (minutes_unturned - turning_grace) % turn_every == 0
+ minutes_unturned - turning_grace == turn_every

A new method jumps over the rain
stet prove
@ rules/station/minute.stet
- fn Station.dry(
+ pub fn Station.wait_out_rain(edit self) {\n  while @sky() == :raining { @now += 1 }\n}\n\nfn Station.dry(

The order to cover puts the sheets on at once
stet prove
@ rules/station/orders.stet
-   @to_cover = Bed.all\n  @crew
+   @to_cover = Bed.all\n  @covered = Bed.all\n  @crew

A new method puts a stored lot back on its bed
stet prove
@ rules/register.stet
- pub fn Register.receive
+ pub fn Register.put_back(edit self, tag: Tag) {\n  :stored(spread, _) = copy @lot(tag).stage else return\n  if @is_free(spread.plot) { @lots[tag.index()].stage = :drying(spread) }\n}\n\npub fn Register.receive

An order to clear a lot clears its partner
stet prove
@ rules/station/orders.stet
- @register.clear(tag, @now)
+ @register.clear(tag.partner(), @now)

A new method winds the season back
stet prove
@ rules/season.stet
- fn carry_out
+ pub fn Season.undo(edit self) { @station = Season(@seed).station }\n\nfn carry_out

A replay isn't compared with the saved records
stet prove
@ rules/season.stet
-   if saved.records is not none and season.saved().records != saved.records { return none }\n
+

A button starts a new season without asking
stet check
@ views/season_report.stet
- confirmed.start_over()
+ console.start_new_season()

# Mistakes in saving.

Pausing writes over the save without checking it
stet check
@ timer.stet
-   @minute_fraction = 1.0\n  saving.save()
+   @minute_fraction = 1.0\n  saving.overwrite()

Coffee dries a little faster than it did in saved seasons
stet test site/src/saving.tests
@ rules/moisture.stet
- full_sun_rate = 0.00125
+ full_sun_rate = 0.00126

The crew takes its turnings in another order than in saved seasons
stet test site/src/saving.tests
@ rules/routine.stet
- turnings.sorted_by(it => it.0)
+ turnings.sorted_by(it => -it.0)

A save that can't be played is overwritten
stet test site/src/saving.tests
@ saving.stet
- if @can_replace_save { overwrite() }
+ overwrite()

Minutes of rain aren't saved as they pass
stet test site/src/saving.tests
@ saving.stet
- not events.is_empty() or console.has_clouds
+ not events.is_empty()

# The ten that first got past the tests. They weren't kept, so these are made again from the tests
# that were added for them.

The trees' shadows are drawn standing still
stet test site/src/app.tests --only shadow
@ views/scenery.stet
- cx={units(shadow.x)}
+ cx={units(tree.x)}

Time under a sheet counts double
stet test site/src/rules/station.tests
@ rules/handling.stet
- @under_sheets += 1
+ @under_sheets += 2

The true moisture's line is the estimate's
stet test site/src/views/chart.tests
@ views/chart.stet
- it => it.true_percent
+ it => it.estimate.percent

The menu of workers gives their distance from the store
stet test site/src/views/cover_card.tests
@ views/send_menu.stet
- worker.meters_to(chore.place)
+ worker.meters_to(Point { ..chore.place, x: 24 })
- import ../rules/crew { Job }
+ import ../rules/crew { Job }\nimport ../rules/yard { Point }

A place's tree shade is halved
stet test site/src/views/harvest_card.tests
@ views/place_list.stet
- minutes = sun.daily_tree_shade(plot)
+ minutes = sun.daily_tree_shade(plot) / 2

A label on the map has the partner's estimate
stet test site/src/views/lot_panel.tests
@ views/lot_tag.stet
- estimate(lot.tag)
+ estimate(lot.tag.partner())

A lot is never called too dry
stet test site/src/views/lot_panel.tests
@ views/lot_panel.stet
- it.tenths < lot.driest_tenths
+ it.tenths < lot.driest_tenths / 2

The table of lots shows no missed turnings
stet test site/src/views/records.tests
@ views/lot_table.stet
- missed_turns: record.missed_turns.size
+ missed_turns: 0

A missed turning is charted an hour early
stet test site/src/views/records.tests
@ views/chart.stet
- M{days.x(minute)}
+ M{days.x(minute - 60)}

A trial is trusted before its lots are dry
stet test site/src/views/season_report.tests
@ views/season_report.stet
- (tag)) is not none)
+ (tag)) != -1)

# Mistakes in what's only tested.

Work on one job counts toward the next
stet test site/src/rules/onlooker.tests
@ rules/crew.stet
- if @worker(hand).job() == chore.job { @worker(hand).duty?.minutes_worked } else { none }
+ @worker(hand).duty?.minutes_worked

A lot's record panel shows the first reading as the last
stet test site/src/views/lot_panel.tests
@ views/lot_panel.stet
- if record.readings.last() is some(reading) {
+ if record.readings.first() is some(reading) {

The table of lots shows the first reading as the last
stet test site/src/views/agreement.tests
@ views/lot_table.stet
- record.readings.last()?.percent()
+ record.readings.first()?.percent()

The table calls a lot ready after one reading
stet test site/src/views/agreement.tests
@ views/lot_table.stet
- "1 reading in range", "Ready to clear"
+ "Ready to clear", "Ready to clear"

The table shows an estimate where there's no reading
stet test site/src/views/agreement.tests
@ views/lot_table.stet
- record.readings.last()?.percent()
+ record.readings.last()?.percent() else estimate

A stored lot's panel hides its history of mishaps
stet test site/src/views/agreement.tests
@ views/lot_panel.stet
- history.lines(transcript.of(record)) key i {
+ history.lines(transcript.of(record)) key i {\n      if record.stage is :stored(_, _) and line.kind == :wetting { continue }

A reading out of range is marked as good
stet test site/src/views/lot_panel.tests
@ rules/history.stet
- if lot.is_in_range(reading.tenths)
+ if reading.tenths <= lot.wettest_tenths

The chart draws only a lot's first wetting
stet test site/src/views/agreement.tests
@ views/chart.stet
- for wetting in @record.wettings() key
+ for wetting in @record.wettings()[..min(1, @record.wettings().size)] key

The chart draws only a lot's first missed turning
stet test site/src/views/agreement.tests
@ views/chart.stet
- for minute in @record.missed_turns {
+ for minute in @record.missed_turns[..min(1, @record.missed_turns.size)] {

A label counts at most one missed turning
stet test site/src/views/agreement.tests
@ views/lot_tag.stet
- "{lot.missed_turns.size}"
+ "{min(1, lot.missed_turns.size)}"

A label is marked ready after one reading
stet test site/src/views/agreement.tests
@ views/lot_tag.stet
- class.ready={lot.can_be_cleared(console.station.now)}
+ class.ready={lot.good_readings() >= 1}

Every label has a drop once any lot is wet
stet test site/src/views/agreement.tests
@ views/lot_tag.stet
- if not lot.wet_minutes.is_empty() {
+ if console.station.register.lots.any(it => not it.wet_minutes.is_empty()) {

The ready card clears the first lot, whichever is pressed
stet test site/src/views/ready_card.tests
@ views/ready_card.stet
- :clear(lot.tag)
+ :clear(@ready[0].tag)

The report counts only unstored lots as wetted
stet test site/src/views/agreement.tests
@ views/season_report.stet
- lot => not lot.wet_minutes.is_empty()
+ lot => not lot.wet_minutes.is_empty() and lot.plot() is not none

The logbook notes only a lot's first wetting
stet test site/src/views/agreement.tests
@ rules/station/minute.stet
- not record.wet_minutes.has(@now - 1)
+ record.wet_minutes.size == 1

The logbook names the partner for a missed turning
stet test site/src/views/agreement.tests
@ rules/logbook.stet
- "{tag.label()} missed a turning."
+ "{tag.partner().label()} missed a turning."

The logbook names the partner for a reading
stet test site/src/views/agreement.tests
@ rules/logbook.stet
- {it.tag.label()}
+ {it.tag.partner().label()}

The logbook names the partner for storage
stet test site/src/views/agreement.tests
@ rules/logbook.stet
- "{tag.label()} was cleared
+ "{tag.partner().label()} was cleared

The logbook names the partner as ready
stet test site/src/views/agreement.tests
@ rules/logbook.stet
- "{tag.label()} has two
+ "{tag.partner().label()} has two

A comparison takes the partner's lost sun
stet test site/src/rules/station.tests
@ rules/station/judging.stet
- tally: @batches[tag.index()].trial_tally
+ tally: Tally { ..@batches[tag.index()].trial_tally, under_trees: @batches[tag.partner().index()].trial_tally.under_trees, under_sheets: @batches[tag.partner().index()].trial_tally.under_sheets }

Lost sun is counted toward the harm after the partner is stored
stet test site/src/rules/referee.tests
@ rules/station/judging.stet
- if partner.plot() is not none
+ if partner.spread() is not none

Tree shade counts for half
stet test site/src/views/season_report.tests
@ rules/handling.stet
- += shade
+ += 0.5 * shade

A bed's harm is that of its worst lot
stet test site/src/views/cover_card.tests
@ rules/station/harm.stet
- @register.tags_on(bed).sum(tag => @harm_to(tag))
+ @register.tags_on(bed).map(tag => @harm_to(tag)).max() else 0

The harm goes by the true moisture
stet test site/src/saving.tests
@ rules/station/harm.stet
- moisture.soaking(@estimate(tag).percent
+ moisture.soaking(@batches[tag.index()].beans.percent

The walk always takes the west lane
stet test site/src/rules/yard.tests
@ rules/yard.stet
- { west_lane } else { east_lane }
+ { west_lane } else { west_lane }

A close call is shown as in time
stet test site/src/views/cover_card.tests
@ views/cover_card.stet
- step.done_at <= forecast.earliest
+ step.done_at <= forecast.earliest + 1

An order isn't saved until later
stet test site/src/views/lot_panel.tests
@ console.stet
- { stop_for(none) } else { saving.save() }
+ { stop_for(none) }

Events aren't saved until the hour
stet test site/src/views/lot_panel.tests
@ saving.stet
- not events.is_empty() or console.has_clouds
+ console.has_clouds

Spreading in the rain gives no warning
stet test site/src/views/harvest_card.tests
@ views/harvest_card.stet
- console.station.sky() == :raining and not
+ console.station.sky() == :raining and

The trial's table swaps its two lots
stet test site/src/views/trial_panel.tests
@ views/trial_panel.stet
- control: check.control,\n    treatment: check.treatment,
+ control: check.treatment,\n    treatment: check.control,

A lot's panel turns its partner
stet test site/src/views/lot_panel.tests
@ views/lot_panel.stet
- job={:turn(@tag)}
+ job={:turn(@tag.partner())}

A save may be replaced by one without its readings
stet test site/src/rules/season.tests
@ rules/transcript.stet
-     and later.readings.starts_with(@readings)\n
+

A trial's drying time is its partner's
stet test site/src/views/trial_panel.tests
@ views/trial_panel.stet
- result_text(record)
+ result_text(console.station.register.lot(tag.partner()))

# Mistakes that a review found, or found that the claims allowed.

Free sections are refused if their bed is in use
stet prove
@ rules/register.stet
- taken.overlaps(plot))
+ (taken.overlaps(plot) or taken.bed == plot.bed))

A trial's control is compared with itself
stet prove
@ rules/station/judging.stet
- @trial_handling(Tag { trial, arm: :treatment }),\n      @now
+ @trial_handling(Tag { trial, arm: :control }),\n      @now

Catching up with nothing starts a new season
stet check
@ console.stet
- { @season = latest } else { saving.save() }
+ { @season = latest } else { @season = fresh_season() }

A held N skips the next decision too
stet test site/src/commands.tests
@ commands.stet
- if key.repeat { return }
+ if key.repeat and key.ctrl { return }

A lot that's left open at night isn't counted
stet test site/src/rules/fairness.tests
@ rules/handling.stet
- @open_at_night += 1
+ @open_at_night += 0

Extra turnings change whom the crew covers first
stet test site/src/rules/fairness.tests
@ rules/station/harm.stet
- @batches[tag.index()].harm_tally
+ Tally { ..@batches[tag.index()].harm_tally, turned_early: @batches[tag.index()].trial_tally.turned_early }

# Mistakes in fresh readings, and in verdicts that last.

A reading lasts a minute too long
stet prove
@ rules/lot.stet
- reading_lasts = 2 * clock.hour
+ reading_lasts = 2 * clock.hour + 1

The night ages a reading
stet prove
@ rules/clock.stet
- * (work_ends - work_starts) + today
+ * day + today

A saved clearing has to have had a fresh reading
stet test site/src/saving.tests
@ rules/season.stet
- season.put_through(given.order)
+ season.give(given.order)

The clock doesn't stop for a fresh reading
stet test site/src/views/ready_card.tests
@ rules/station/jobs.stet
- was_ready = @register.lot(tag).can_be_cleared(@now)
+ was_ready = @register.lot(tag).awaits_storage()

Rain just after a dry reading counts toward the verdict
stet prove
@ rules/handling.stet
- wet_minutes.retain(minute => minute < dry_at)
+ wet_minutes.retain(minute => minute <= dry_at)

A final verdict is judged again
stet prove
@ rules/standing.stet
-   if @is_final() { return }\n
+

A verdict forgets its spoilings
stet prove
@ rules/standing.stet
- treatment, @spoilings(), now)
+ treatment, [], now)

A trial has no verdict until the minute after it's spread
stet prove
@ rules/station/orders.stet
-   @note(:spread(tag, plot))\n  @judge_trials()
+   @note(:spread(tag, plot))

A spoiling isn't saved until the hour
stet test site/src/views/trial_panel.tests --only reload
@ saving.stet
-  or has_spoiling_after(began)
+  or has_spoiling_after(began + 1)

A bed's harm goes by the verdict
stet test site/src/views/trial_panel.tests --only harm
@ rules/station/harm.stet
- gaps is some(it) and
+ gaps is not none and @comparison(trial) is some(it) and

# Mistakes in moving a lot.

A harvest can be spread on held sections
stet prove
@ rules/register.stet
- taken.overlaps(plot)) and not @is_held(plot)
+ taken.overlaps(plot))

Two lots can be ordered to move to one place
stet prove
@ rules/register.stet
- if @held.has(tag) or @is_held(to) {
+ if @held.has(tag) {

A lot can be moved out from under the net
stet prove
@ rules/register.stet
-  or to.bed.has_net != from.bed.has_net {
+  {

Clearing a lot leaves its move on order
stet prove
@ rules/register.stet
-   @held.retain((other, _) => other != tag)\n  @lots[tag.index()].stage
+   @lots[tag.index()].stage

A move takes the place of the earlier ones on the record
stet prove
@ rules/register.stet
- @lots[tag.index()].moves.push(move)
+ @lots[tag.index()].moves = [move]

The order to move a lot moves it at once
stet prove
@ rules/station/orders.stet
-   @register.order_move(tag, to)
+   @register.order_move(tag, to)\n  _ = @register.finish_move(tag, @now)

A move doesn't restart the turning clock
stet prove
@ rules/station/jobs.stet
-   @turn(tag)\n  @note(:moved
+   @note(:moved

A lot can be measured while it's being moved
stet prove
@ rules/crew.stet
- (:move(moved), :turn(tag) | :measure(tag)) =>
+ (:move(moved), :turn(tag)) =>

A save leaves out the moves
stet prove
@ rules/transcript.stet
- moves: record.moves,
+ moves: [],

A lot can be moved onto a covered bed
stet test site/src/rules/steward.tests
@ rules/station/work.stet
-  or @covered.has(to.bed) {
+  {

A cancelled move keeps its worker
stet test site/src/rules/steward.tests
@ rules/station/orders.stet
-   @register.cancel_move(tag)\n  @drop_impossible_jobs()
+   @register.cancel_move(tag)

A move is spread where it was gathered
stet test site/src/rules/steward.tests
@ rules/station/work.stet
- carry_to: to.stand()
+ carry_to: from.stand()

The newest move goes first
stet test site/src/rules/moves.tests
@ rules/station/work.stet
- Job.move(tag))\n    jobs
+ Job.move(tag)).reversed()\n    jobs

An early move isn't an extra turning
stet test site/src/views/moved_lots.tests
@ rules/station/jobs.stet
-   @turn(tag)\n  @note(:moved
+   @register.note_turning(tag)\n  @note(:moved

A move hides that a lot is ready
stet test site/src/views/moved_lots.tests
@ console.stet
- events.last_where(event => event is not :moved(_, _))
+ events.last()

Work on a move isn't saved until the hour
stet test site/src/views/moved_lots.tests
@ saving.stet
- has_news or is_moving or
+ has_news or (is_moving and console.has_clouds) or

The advised move has the longest carry
stet test site/src/rules/advice.tests
@ rules/placing.stet
- yard.walking_distance(from.stand(), plot.stand())
+ -yard.walking_distance(from.stand(), plot.stand())

A move is advised until both lots are measured dry
stet prove
@ rules/advice.stet
- .is_measured_dry() or register
+ .is_measured_dry() and register

# Mistakes in taking an order back.

Taking back erases a wetting
stet prove
@ rules/taking_back.stet
- if record.wet_minutes != was.wet_minutes { return :wetted(record.tag) }
+

Taking back erases a missed turning
stet prove
@ rules/taking_back.stet
- if record.missed_turns != was.missed_turns { return :missed_turning(record.tag) }
+

Taking back erases a finished move
stet prove
@ rules/taking_back.stet
- if record.moves != was.moves { return :moved(record.tag) }
+

Taking back mends a spoiled trial
stet prove
@ rules/taking_back.stet
- if standing.spoilings() != was.spoilings() { return :spoiled(trial) }
+

Taking back reopens a final verdict
stet prove
@ rules/taking_back.stet
- if standing.is_final() != was.is_final() { return :final(trial) }
+

Taking back undoes a clearing
stet prove
@ rules/taking_back.stet
- if given.order is :clear(_) { return :clearing }
+

Taking back is refused in the thirtieth minute
stet prove
@ rules/taking_back.stet
- > minutes_to_take_back
+ >= minutes_to_take_back

Taking back goes to just after the order
stet prove
@ rules/season.stet
- @before_orders.push(before)
+ @before_orders.push(if order is :cover_all { @station } else { before })

Taking back isn't saved
stet test site/src/views/take_back.tests
@ console.stet
-   saving.overwrite()\n  timer.pause()\n  toasts
+   timer.pause()\n  toasts

Taking back leaves the clock running
stet test site/src/views/take_back.tests
@ console.stet
-   timer.pause()\n  toasts
+   toasts

Taking back twice for a double click
stet test site/src/views/take_back.tests
@ views/top_bar.stet
- if is_first_click(event) { console.take_back() }
+ if is_first_click(event) or event.click_count >= 2 { console.take_back() }

Taking back erases a failed reading that's too wet
stet prove
@ rules/lot.stet
- not is_in_range(@readings[i].tenths)
+ @readings[i].tenths < driest_tenths

Taking back is refused for any failed reading, however old
stet prove
@ rules/taking_back.stet
- has_failed_reading_after(was.readings.size)
+ has_failed_reading_after(0)

# Mistakes in what counts once a lot is measured dry.

A dry lot's sheets are counted
stet prove
@ rules/handling.stet
- if record.is_measured_dry() { return false }
+ if record.is_measured_dry() and exposure is not :covered_by_day { return false }

Tree shade is counted once the partner is dry
stet prove
@ rules/handling.stet
- :open_by_day(_) => false
+ :open_by_day(_) => true

A turning isn't counted in the minute of the dry reading
stet prove
@ rules/handling.stet
- not record.was_measured_dry_before(now)
+ not record.is_measured_dry() or now < 0

Her covering for clouds is counted once the partner is dry
stet test site/src/rules/referee.tests
@ rules/handling.stet
- sky == :clear and should_be_covered
+ should_be_covered

The crew's delay at dusk is counted once the partner is dry
stet test site/src/rules/referee.tests
@ rules/handling.stet
- :open_at_night => not should_be_covered
+ :open_at_night => true

A bed's harm stops counting sheets once a lot is dry
stet test site/src/rules/referee.tests
@ rules/station/harm.stet
- @batches[tag.index()].harm_tally
+ Tally { ..@batches[tag.index()].trial_tally, open_at_night: 0, turned_early: 0 }

Open nights are counted toward a bed's harm
stet prove
@ rules/batch.stet
- if exposure is not :open_at_night { @harm_tally.add(exposure) }
+ @harm_tally.add(exposure)

Extra turnings go by one interval for every lot
stet test site/src/rules/referee.tests
@ rules/comparison.stet
- / it.lot.tag.protocol().turn_every
+ / 120
