# Reviews

## 2027-01-09, at df52931

**No bug found.**

### What I tried

- Six whole seasons of random play in Chromium, with about 600 orders kept, 118 moves, 230 take-backs and 44 reloads. After each step I held the save against the proved rules on sections, storage, wettings, missed turnings, moves and taking back, and checked that no spoiled trial had mended. None was broken, and every reload showed the same season.
- Double clicks on the covering card and the lot's panel at desk and phone widths, held keys on Take back, and `u` and `c` in menus and the list of places. None gave or took back a second order.
- A second tab, a frozen tab, a tab brought back by the browser's Back button, full storage, and saves that were empty, cut short or altered. No save was overwritten by an older season, and those that couldn't be played were kept.
- 603 covering orders on 39 seeds, given 0, 4 and 9 minutes after the clouds began to build. Each bed that got its sheet did so in the minute that the card gave, and none that was "in time" got wet.

### For the owner to decide

README.md allows each of these, so they aren't bugs, but each could hurt a user. I saw them all on the page. Unless it says otherwise, she has the beds covered whenever clouds begin to build, and on seed 3 she spreads L09 to L12 as in the ticket's cases.

1. **Take back can erase a failing reading, and the lot can then be stored.** On seed 7, Day 5 at 16:30, she sends Almaz to measure L03. At 16:49 it reads 9.8%, and its panel says "Too dry". She presses `u` and clears L03 at 16:30. Its record ends with 11.5% and 10.1%, and has no trace of the 9.8%. Should a reading stop a take-back, as a wetting does?
2. **Once a lot is stored, most uneven handling of its partner goes uncounted.** On seed 3 she clears L03 on Day 4 at 15:59, and then sends Chaltu to turn L04 every 20 minutes of working time under a clear sky, 65 times in all. L04 is dry in 6.1 days, against 7.0 when left alone. The final verdict is "Sound, Handled evenly", with extra turnings of 0 and 0. Should a lot's handling count until it's measured dry, wherever its partner is?
3. **Sheltering a lot whose result is already fixed can spoil its trial.** On seed 3, L03 has been measured dry by Day 4 at 15:59, and she leaves it on its bed. On Day 5 at 07:30 she has bed B covered, as she might to keep L03 from drying too far. At 12:42 the trial is spoiled for good by "uneven covering", though that sheet can't change L03's drying time and isn't over L04. Should it count?
4. **Take back is refused within the ticket's 30 minutes, even for things that the order didn't cause.** In the ticket's case 3, without the redirect, she sends Almaz to turn L07 at 16:29. At 16:30 she's told "Can't take back: L11 has since been moved." In case 2, if she notices her slip at 13:45 and not 13:43, it's "L01 has since been rained on". The ticket names neither limit, and README rules 3, 5 and 6 ask for them. Which comes first?
5. **Nothing warns of a late start.** On seed 3 she spreads only L09 on Day 3 at 15:45, and presses Skip ahead. It goes to Day 4 at 10:00 without asking. The harvest card offers "Spread L10 on C3–4" with no caution, and the trial is then spoiled by "a late start". Should Skip ahead or the card warn her?
6. **Take back shows her the weather to come.** On seed 3 she has the beds covered at 13:20, sees the rain start at 13:44, and at 13:46 goes back to 13:20. The same would tell her when a shower starts or clouds pass dry on any day, if that's within 30 minutes of her order. Is that acceptable?
7. **With storage full, a reload erases wettings.** On seed 3 she leaves the beds open, and skips to 15:45 with eight lots wetted. The page says that it couldn't save. A reload opens at 13:20 with none wetted, though SPEC.md says that any wetting stays on the record. Is the notice enough?

## 2027-01-09, a second look, at b972444

**Two small bugs, both in the layout.** I found none in the rules, the records or the saves.

### Bugs, worst first

1. **On a phone that's held sideways, she can't see which order Take back is for.**
   - Input: Chromium with touch, at 844 × 390. On seed 3, as the season opens, she taps L05 and sends Almaz to turn it.
   - Right answer: she can read "Take back: send Almaz to turn L05" before she presses. The ticket says that the tip names the order and that this works on a phone, and README.md says that there it's written under the buttons, as it is at 390 × 844.
   - What it did: the tip is nowhere on the page, and resting a finger on the button doesn't show it. A tap takes the order back, with no redo, and the notice doesn't name it either. A tablet at 820 × 1180 is the same.
2. **At 1024 × 768, the top bar hides the name of a lot that's opened from the table.**
   - Input: on seed 3, as the season opens, she chooses the Lots tab, scrolls to the foot of the page and presses L05.
   - Right answer: the panel shows "L05 · Open sun" and its Close button, as it does at 1280 wide. She has to know whose record it is before she turns, moves or clears that lot.
   - What it did: both are behind the top bar, and a click where Close is does nothing. The only lot that the panel visibly names is the partner, L06. The desk is already scrolled to its top, so she has to scroll the whole page back. It's the same at 1100 wide, and on a tablet at 1024.

### What I tried

All of this was on the built page in Chromium, with a phone's screen and touch emulated.

- I built the five earlier releases, played 48 seasons or part seasons in them at random, and opened each save in this one. All opened at the same minute with the same entries on their records. The 24 from the last two releases had the same verdicts and tables. Older ones are judged afresh, as README.md says.
- 120 whole seasons in which she does all that the page suggests. Every one stored all 14 lots, and 13 ended with 7 of 7 trials trusted.
- About 4,000 random clicks and taps at desk, tablet and phone sizes, with a second press wherever the first left a different order's button under the pointer. No second press gave an order, nothing panicked, and the list of places always agreed with its button.
- Enter and Space held on Skip ahead, Spread and Cover, shortcut letters typed in the logbook's search, sorting the table, a new season from the logbook's last page, picking sections on a zoomed map, and storage that the browser blocks. All behaved.
- A save with 3,200 orders, which opened in under two seconds.

### For the owner to decide

These go on from the seven above. Unless it says otherwise, she has the beds covered whenever clouds begin to build, spreads each lot where the card suggests, clears each one that's ready, and moves none.

8. **Measuring one lot more often changes a trial's result, and the trial is still "Handled evenly".** On seed 57, "Two varieties" ends with L07 and L08 both dry in 4.9 days. If she also sends Almaz to measure L07 on Day 6 at 16:20 and 16:45, it ends with 4.1 days against 4.9, and is still sound. Left to the routine, in 66 of 275 sound trials on 60 seeds, the difference between the two drying times was 12 hours or more away from that of the simulated coffee. Should uneven measuring count, or the result say how rough it is?
9. **Skip ahead passes over a ready lot without asking, and that can lose the lot.** On seed 3, L03 is ready on Day 4 at 15:59, and she presses Skip ahead without clearing it. At the next stop it needs a fresh reading. The crew's next one, on Day 5 at 17:10, is 9.7%, and the clock doesn't stop for that. Should Skip ahead ask, as it does for open beds?
10. **The crew silently undoes the page's own cure for a lot that's too dry.** Going on from 9, L03's panel says "Too dry. It regains moisture under a sheet." She has bed B covered on Day 6 at 15:03, and the crew uncovers it the next morning. She has it covered again at 09:00, and they uncover it when that day's clouds have passed. Neither the help nor a notice says that her own sheet will come off. If she doesn't notice, L03 ends at 8.2% and is never stored. Should that sheet stay on until she says?
11. **A first visit isn't saved until she acts or runs the clock.** With no save, she opens the page, downloads the records and reloads. It's a different season: L01's reading on Day 3 at 08:17 was 28.7%, and is now 26.3%. She loses no work, but the file no longer matches the page. Should the season be saved as it opens?
