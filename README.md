# Coffee Beds Before Rain

A coffee drying console, in a web page with no server. You're the technician at an Ethiopian research station, with three workers, one moisture meter and eight raised beds. Seven trials each compare two lots of coffee. Get all fourteen lots into the store by day 14, and handle each pair alike.

    stet run --watch    # serves it at http://127.0.0.1:8080
    stet test
    stet prove

It's written in Stet, whose pages are experimental, and it has only been tried in Chromium. The drying rates and the walking pace are made up to play well. They aren't field data.

## How to use it

The season opens on day 3, as the first clouds build. The clock stops whenever there's something to decide, and **Skip ahead** goes straight to the next such moment.

- **When clouds build,** the page orders the open beds by likely harm and walking distance, and says when each would be covered. Give the order, send people yourself, or take the chance. Covered coffee hardly dries and can't be turned, and some clouds pass dry.
- **Redirect** sends a worker to turn, measure, cover or uncover. Left alone, the crew keeps up the routine and covers the beds at night, but in a shower it waits until the rain is falling.
- **When a harvest comes in,** choose a depth and pick free sections. Mind the trees' shadows.
- **Press a lot** for its chart and its record, and to clear it for storage. A figure with ≈ is an estimate.
- **Trial comparisons** shows which ones uneven handling has weakened or spoiled, and why.

Press `?` for the keys. The season is saved in the browser, and the Lots tab downloads the records as CSV.

## The rules that it keeps

1. Two lots never share a bed section, and no lot loses its identity.
2. A lot is cleared for storage only after two measured readings in range. Estimates never count.
3. Any wetting or missed turning stays on that lot's record.

The brief leaves these open, so they were decided here:

- The range is 10.0% to 12.0%. The two readings have to be the lot's latest, with no rain on it since the first of them. They may be taken one straight after the other.
- A turning is missed once it's an hour of working time late, even under a sheet, and again for each further interval of the lot's protocol.
- A lot stays where it's spread until it's stored.
- The gaps that weaken or spoil a comparison are in the table `Aspect`, in site/src/rules/comparison.stet. Uneven rain can't be made up for, but uneven turning, shade and covering can be evened out later.

## What's proved

These hold for any season and any orders. They're in register.stet, station.stet and cover.stet, in site/src/rules.

- No two lots on the beds share a section. Each of the fourteen lots is on the register exactly once, under its own tag. Spreading a waiting lot on free sections is never refused.
- Every stored lot's last two readings are in range, and later than any rain on its record. A drying lot with such readings is never refused.
- Neither time nor any order removes or alters a reading, a wet minute or a missed turning, or moves a lot that has been spread.
- Each minute of rain goes on the record of every lot that's on an uncovered bed.
- When the register counts a working minute, a turning that has just become an hour late is recorded as missed, and none is recorded sooner. That the station counts every working minute, and the further misses of a lot that's still left alone, are only tested.
- Of the trips that are on offer, the one that's chosen prevents the most harm for its time, and is never one to a bed with less to lose than another that's as near. Working out the harm, the distances and the trips on offer is only tested.

That estimates never count is kept by the types. The register accepts only a `Reading`, and only measuring the simulated beans makes one.

## What's only tested

Everything else: the drying, the weather, the sun, the crew's walking, the times in the covering order, the gaps behind each verdict, saving, and all that the page draws. Whole seasons are checked against an onlooker who keeps separate records, and generated orders are checked to play back the same from a save. Page tests read back the lists, the figures and the charts.

A season is saved as its seed and its orders, and is loaded by playing them again. So a reload can lose up to an hour of the station's time in which nothing was logged, and a change to the model changes a saved season, or replaces it with a new one if its orders no longer work. Starting a new season discards the old records, after asking.

## The code

- site/src/rules has the station, with no vars or views. Start at register.stet, and then station.stet.
- console.stet holds the season and runs its clock, and spreading.stet holds a half-made choice of place.
- site/src/views draws it, with a style sheet beside each view.

It uses Stet's look, icons, data tables, tabs, menus, dialogs, toasts, tooltips and shortcuts, and extra/zoomable for the map on a phone. It leaves out extra/sortable, since the covering order is worked out afresh as the workers move, and would undo a dragged one. Sending a worker overrides it instead. It leaves out extra/panes too, since the map has fixed proportions and there's nothing to gain by resizing it.
