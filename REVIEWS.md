# Reviews

## 2027-01-09, at df52931

**No bug found.**

### What I tried

- Six whole seasons of random play in Chromium, with about 600 orders kept, 118 moves, 230 take-backs and 44 reloads. After each step I held the save against the proved rules on sections, storage, wettings, missed turnings, moves and taking back, and checked that no spoiled trial had mended. None was broken, and every reload showed the same season.
- Double clicks on the covering card and the lot's panel at desk and phone widths, held keys on Take back, and `u` and `c` in menus and the list of places. None gave or took back a second order.
- A second tab, a frozen tab, a tab brought back by the browser's Back button, full storage, and saves that were empty, cut short or altered. No save was overwritten by an older season, and those that couldn't be played were kept.
- 603 covering orders on 39 seeds, given 0, 4 and 9 minutes after the clouds began to build. Each bed that got its sheet did so in the minute that the card gave, and none that was "in time" got wet.

### For the owner to decide

README.md allows each of these, so they aren't bugs, but each could hurt a user. I saw them all on the page. Unless it says otherwise, she has the beds covered whenever clouds begin to build, and on seed 3 she spreads L09 to L12 as in the ticket's cases.

1. **Take back can erase a failing reading, and the lot can then be stored.** On seed 7, Day 5 at 16:30, she sends Almaz to measure L03. At 16:49 it reads 9.8%, and its panel says "Too dry". She presses `u` and clears L03 at 16:30. Its record ends with 11.5% and 10.1%, and has no trace of the 9.8%. Should a reading stop a take-back, as a wetting does?
2. **Once a lot is stored, most uneven handling of its partner goes uncounted.** On seed 3 she clears L03 on Day 4 at 15:59, and then sends Chaltu to turn L04 every 20 minutes of working time under a clear sky, 65 times in all. L04 is dry in 6.1 days, against 7.0 when left alone. The final verdict is "Sound, Handled evenly", with extra turnings of 0 and 0. Should a lot's handling count until it's measured dry, wherever its partner is?
3. **Sheltering a lot whose result is already fixed can spoil its trial.** On seed 3, L03 has been measured dry by Day 4 at 15:59, and she leaves it on its bed. On Day 5 at 07:30 she has bed B covered, as she might to keep L03 from drying too far. At 12:42 the trial is spoiled for good by "uneven covering", though that sheet can't change L03's drying time and isn't over L04. Should it count?
4. **Take back is refused within the ticket's 30 minutes, even for things that the order didn't cause.** In the ticket's case 3, without the redirect, she sends Almaz to turn L07 at 16:29. At 16:30 she's told "Can't take back: L11 has since been moved." In case 2, if she notices her slip at 13:45 and not 13:43, it's "L01 has since been rained on". The ticket names neither limit, and README rules 3, 5 and 6 ask for them. Which comes first?
5. **Nothing warns of a late start.** On seed 3 she spreads only L09 on Day 3 at 15:45, and presses Skip ahead. It goes to Day 4 at 10:00 without asking. The harvest card offers "Spread L10 on C3–4" with no caution, and the trial is then spoiled by "a late start". Should Skip ahead or the card warn her?
6. **Take back shows her the weather to come.** On seed 3 she has the beds covered at 13:20, sees the rain start at 13:44, and at 13:46 goes back to 13:20. The same would tell her when a shower starts or clouds pass dry on any day, if that's within 30 minutes of her order. Is that acceptable?
7. **With storage full, a reload erases wettings.** On seed 3 she leaves the beds open, and skips to 15:45 with eight lots wetted. The page says that it couldn't save. A reload opens at 13:20 with none wetted, though SPEC.md says that any wetting stays on the record. Is the notice enough?
