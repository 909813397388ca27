# Each mistake has a title, the command that has to refuse it, and its edits. @ names a file in
# site/src, and the text after - is replaced by the text after +, where \n breaks the line.

# Mistakes in the three rules, which have to be refused without running a test.

Fresh beans are measured, to pass the estimate off as a reading
stet check
@ rules/station.stet
- @register.note_reading(reading)
+ @register.note_reading(moisture.Beans(tag, 1.0).measure(@now, 0))

The meter's error is chosen to give the estimate's figure
stet prove
@ rules/moisture.stet
- pub type MeterError = Int where -2 <= it <= 2
+ pub type MeterError = Int
@ rules/station.stet
- @meter_errors.below(5) - 2
+ (@estimate(tag).percent * 10.0).to_int_clamped(0, 1000) - @batches[tag.index()].beans.tenths()

A reading is made straight from the estimate
stet prove
@ rules/moisture.stet
- pub fn Reading.percent
+ pub fn Estimate.as_reading(self, tag: Tag, minute: Int) -> Reading {\n  Reading { tag, minute, tenths: (@percent * 10.0).to_int_clamped(0, 1000) }\n}\n\npub fn Reading.percent
@ rules/station.stet
- @register.note_reading(reading)
+ @register.note_reading(@estimate(tag).as_reading(tag, @now))

The coffee is made to match the estimate
stet prove
@ rules/moisture.stet
- // What a perfect meter
+ pub fn Beans.become(edit self, percent: F64) { @percent = percent }\n\n// What a perfect meter
@ rules/batch.stet
-   reading = @beans.measure(minute, error)
+   @beans.become(@estimate.percent)\n  reading = @beans.measure(minute, error)

The partner is measured instead
stet prove
@ rules/station.stet
- reading = @batches[tag.index()]
+ reading = @batches[tag.partner().index()]

A reading is filed under the partner
stet prove
@ rules/register.stet
- @lots[reading.tag.index()]
+ @lots[reading.tag.partner().index()]

One reading can be noted twice
stet prove
@ rules/register.stet
- last.minute >= reading.minute
+ last.minute > reading.minute

One measuring gives two readings, a minute apart
stet prove
@ rules/station.stet
-   @register.note_reading(reading)
+   @register.note_reading(@batches[tag.index()].measure(@now - 1, 0))\n  @register.note_reading(reading)

Measuring restarts the turning clock, at the station
stet prove
@ rules/station.stet
-   @register.note_reading(reading)
+   @register.note_reading(reading)\n  @register.note_turning(tag)

Rain restarts the turning clock, on the register
stet prove
@ rules/register.stet
- { lot.wet_minutes.push(minute) }
+ {\n      lot.wet_minutes.push(minute)\n      lot.minutes_unturned = 0\n    }

Giving the order to turn restarts the clock
stet prove
@ rules/station.stet
-   @crew.send(hand, chore)
+   if job is :turn(tag) { @register.note_turning(tag) }\n  @crew.send(hand, chore)

Working minutes aren't counted in the rain
stet prove
@ rules/station.stet
- if clock.is_working_time(@now) { @register.note_working_minute
+ if clock.is_working_time(@now) and @sky() != :raining { @register.note_working_minute

The last working minute of a day isn't counted
stet prove
@ rules/clock.stet
- time_of_day(minute) < work_ends
+ time_of_day(minute) < work_ends - 1

A lot that's left alone misses only one turning
stet prove
@ rules/lot.stet
- (minutes_unturned - turning_grace) % turn_every == 0
+ minutes_unturned - turning_grace == turn_every

Catching up jumps over the rain
stet prove
@ rules/station.stet
- not @is_over() { @pass_minute() }
+ not @is_over() {\n    if @sky() == :raining { @now += 1 } else { @pass_minute() }\n  }

The order to cover puts the sheets on at once
stet prove
@ rules/station.stet
-   @to_cover = Bed.all\n  @crew
+   @to_cover = Bed.all\n  @covered = Bed.all\n  @crew

A new method puts a stored lot back on its bed
stet prove
@ rules/register.stet
- pub fn Register.receive
+ pub fn Register.put_back(edit self, tag: Tag) {\n  :stored(spread, _) = copy @lot(tag).stage else return\n  if @is_free(spread.plot) { @lots[tag.index()].stage = :drying(spread) }\n}\n\npub fn Register.receive

A new method winds the season back
stet prove
@ rules/season.stet
- fn Season.carry_out
+ pub fn Season.undo(edit self) { @station = Season(@seed).station }\n\nfn Season.carry_out

A replay isn't compared with the saved records
stet prove
@ rules/season.stet
-   if saved.records is not none and season.saved().records != saved.records { return none }\n
+

A button starts a new season without asking
stet check
@ views/season_report.stet
- confirmed.start_over()
+ console.start_new_season()

# Mistakes in saving.

Coffee dries a little faster than it did in saved seasons
stet test site/src/saving.tests
@ rules/moisture.stet
- full_sun_rate = 0.00125
+ full_sun_rate = 0.00126

The crew takes its turnings in another order than in saved seasons
stet test site/src/saving.tests
@ rules/routine.stet
- turnings.sorted_by(it => it.0)
+ turnings.sorted_by(it => -it.0)

A save that can't be played is overwritten
stet test site/src/saving.tests
@ console.stet
- if @can_replace_save { @slot.set(@season.saved()) }
+ @slot.set(@season.saved())

Minutes of rain aren't saved as they pass
stet test site/src/saving.tests
@ console.stet
- not events.is_empty() or @has_clouds
+ not events.is_empty()

# The ten that first got past the tests. They weren't kept, so these are made again from the tests
# that were added for them.

The trees' shadows are drawn standing still
stet test site/src/app.tests --only shadow
@ views/scenery.stet
- cx={units(shadow.x)}
+ cx={units(tree.x)}

Time under a sheet counts double
stet test site/src/rules/station.tests
@ rules/batch.stet
- @minutes_under_sheets += 1
+ @minutes_under_sheets += 2

The true moisture's line is the estimate's
stet test site/src/views/chart.tests
@ views/chart.stet
- it => it.true_percent
+ it => it.estimate.percent

The menu of workers gives their distance from the store
stet test site/src/views/cover_card.tests
@ views/send_menu.stet
- worker.meters_to(chore.place)
+ worker.meters_to(Point { ..chore.place, x: 24 })
- import ../rules/crew { Job }
+ import ../rules/crew { Job }\nimport ../rules/yard { Point }

A place's tree shade is halved
stet test site/src/views/harvest_card.tests
@ views/harvest_card.stet
- minutes = sun.daily_tree_shade(plot)
+ minutes = sun.daily_tree_shade(plot) / 2

A label on the map has the partner's estimate
stet test site/src/views/lot_panel.tests
@ views/lot_tag.stet
- estimate(lot.tag)
+ estimate(lot.tag.partner())

A lot is never called too dry
stet test site/src/views/lot_panel.tests
@ views/lot_panel.stet
- it.tenths < lot.driest_tenths
+ it.tenths < lot.driest_tenths / 2

The table of lots shows no missed turnings
stet test site/src/views/records.tests
@ views/lot_table.stet
- missed_turns: record.missed_turns.size
+ missed_turns: 0

A missed turning is charted an hour early
stet test site/src/views/records.tests
@ views/chart.stet
- M{days.x(minute)}
+ M{days.x(minute - 60)}

A trial is trusted before its lots are dry
stet test site/src/views/season_report.tests
@ views/season_report.stet
- (tag)) is not none)
+ (tag)) != -1)
