# Dinghy Race Course Setter

A page for a coach who has to get a mixed fleet round a course before anyone is too cold or tired.
Drag the buoys over a chart of the bay, and it works out each boat's zigzags, times and distance
from the safety boat, how many laps fit, and the bearings for laying the buoys. It runs in the
browser with no server, and saves your setup there. It's written in Stet, whose pages are
experimental.

    stet run --watch    # serves it at http://127.0.0.1:8080, and needs Node 22.15 or later
    stet release        # writes the site to site/dist

## Using it

- **Weather.** Enter the wind and the current, or turn the arrows on the compass rose.
- **Fleet.** Give each sailor a time limit, and their boat's closest angle and four speeds. The
  ready-made boats are rough guesses and not measurements. Tick "Pursuit start" to have the slowest
  boat start first, and the page gives everyone's start.
- **Course.** Drag the buoys, or have a standard course laid to suit the day. Add up to four
  waypoints, and the page works out the sail out and the sail home too.
- **Safety.** Drag the safety boat or find its best station, and set the allowances on time and the
  strongest wind for racing.
- **Bay.** Redraw the shore, the shallows and the jetty. The chart is 1,000 m by 700 m.

Play the race to watch the boats go round, with each sailor's distance from the safety boat listed
under the chart in their boat's color. Print the page to take it afloat. The printout has the whole
chart and the route, however it's zoomed, everyone's times, when to send each of them home, and the
headings of the sailor who is chosen. On A4 or Letter, either way up, the first sheet has the title,
the whole chart and its key, and no sheet is blank.

Whatever can be dragged, by a mouse or a finger, also moves with the arrow keys, and the view
follows it at the same zoom. A piece that Tab reaches comes into view too, and the zoom buttons fade
in case it's under them. Escape cancels a drag.

Ctrl+Z and Ctrl+Shift+Z do what the Undo and Redo buttons do, whichever field has the focus. Partway
through an entry, or in a boat's form, they touch only your typing. An entry that's refused counts
as typing, and once all of an entry is undone, Ctrl+Z goes on to the change before it. Except while
you're typing in it, or it's refusing an entry, a field shows the value that the figures use.

An entry is taken at Enter, or when you leave its field. A click on a button takes it first and then
acts, even if the entry moves the button. A field that refuses a number gives its range, and says
whether it takes whole numbers or tenths. If another tab changes or removes a boat while its form is
open, saving the form adds a boat and replaces none.

## The rules, and what's proved

"Proved" means for every setup. It's proved that working out the race always comes to an answer, and
that the trips run through the waypoints to the first buoy, and back in reverse. A leg is any leg of
the race or of a trip.

**The rules are about the estimates, and the tow isn't estimated.** It isn't checked for shallows,
and its only time is the minutes that you enter for "Afloat outside the race". With no waypoints,
the same goes for the whole way out and home.

1. **No estimate has a boat sailing closer to the wind than it can.**
   - *Proved:* every heading, in an estimate or in the replay, is at least the boat's closest angle
     from the wind that was entered. The same goes for the wind that's felt on the moving water,
     whichever way that's rounded to a whole degree.
   - *Only tested:* working out the wind that's felt.
2. **The suggested laps get every racing sailor out, round and home within their limit, or no count
   is suggested.**
   - *Proved:* that holds whichever racing boat they have to wait for, and however late their start
     in a pursuit. The count is the greatest that fits. With anyone racing, there's none only if not
     even one lap fits.
   - *Proved:* a sailor who leaves *the first buoy* at their "Head home by" time is back within
     their limit, with the margin. It allows nothing for getting to that buoy from elsewhere on the
     course. It's the latest second that will do, and is missing only if they can't finish, or if
     even leaving at the first start would be too late.
   - *Proved:* a lap's time, or a trip's, is the sum of its legs'. A leg's time covers the sailing,
     each tack, gybe and buoy, and winning back the ground that's lost by drifting in those turns.
     Any further turns that it would take to win that back aren't counted.
   - *Proved:* drift changes only a leg's time, and never shortens it. The ways that are tried are a
     straight line, one pair of tacks and one pair of gybes. Drift adds no more than the quickest of
     them needs, to within a second. A boat is refused a leg only if none of them gets it to the
     buoy, or none wins back its drift. A way doesn't count if it takes over eight hours, strays 100
     km off, or is spoiled by rounding. Other ways aren't tried, so a time can be too long, and a
     leg that could just be sailed can be refused.
   - *Checked on every call:* that a leg's headings and times bring the boat to the buoy, to the
     nearest meter, and likewise win back its drift. A way that didn't would be dropped.
   - *Only tested:* the speed on each heading and the current's, that with no current nothing
     drifts, that no boat outruns a light wind, the choice of tacks and gybes and how many there
     are, and that the quickest of those ways is the one taken.
3. **A leg whose sailing area includes marked shallows is always flagged.**
   - *Proved:* that holds however small the overlap, and for the 20 m strip along the shore too.
   - *Proved:* the area spans just the leg's two ends, the places where each racing boat that can
     sail it would turn if it turned only once, and where that boat would drift to from those ends
     and places in one turn, with 15 m round them all.
   - *Proved:* a leg is always flagged if a boat that sails it could come within 15 m of shallows by
     drifting in one turn, begun anywhere between the leg's ends and its turning places. The drift
     is to the nearest meter each way, and that of several turns isn't added up.
   - *Proved:* a leg is always flagged if it starts ashore, or if a place that its area spans is
     off the chart. Otherwise it takes shallows to raise a flag, and those that lie wholly to the
     north, south, east or west of the area raise none.
   - *Only tested:* the current's speed and direction that a drift is worked out from, that a near
     miss on a slant raises no flag, that the drawn zigzag stays in the area, tracing the coastline
     through the shore's points, and telling land from water.
4. **In a pursuit, every boat that gets round finishes at the same moment.**
   - *Proved:* that moment is when the replay ends. The slowest boat starts at 0:00, and one that
     can't get round has no start. The only extra time that a pursuit holds against a sailor's limit
     is the wait for their start. With the box unticked, nobody waits.
   - *Only tested:* that the box changes no boat's own times and no leg's flags, and where the
     replay puts a boat, waiting or sailing.

**Edits.** It's proved that adding, changing or removing a boat leaves the other boats as they were,
and that adding or removing a shoal or a waypoint leaves the others too. Saving a boat's form is
proved to keep what was entered, and to replace a boat only if it's still as the form found it. That
the form remembers the right boat is only tested.

**A standard course** is proved to change nothing but the buoys and the safety boat's station. Each
time, before it's offered, it's checked that a lap count fits and that no leg of the race is flagged.
Its trips may still be flagged. That a course is found at all is only tested.

The claims for the first three rules are in [plan.stet](site/src/rules/plan.stet),
[passage_rules.stet](site/src/rules/passage_rules.stet),
[homecoming.stet](site/src/rules/homecoming.stet) and
[grounding.stet](site/src/rules/grounding.stet). The rest are in
[pursuit.stet](site/src/rules/pursuit.stet), [edits.stet](site/src/rules/edits.stet) and
[layouts.stet](site/src/rules/layouts.stet).

**The proofs stop at the figures, and don't cover what the page draws or says.** Tests read back
the lap count, the starts, the times afloat and to head home, the warning of a strong wind, the
headings, each kind of flag in each of the four places that show it, and the shallows drawn just
where they're checked. They also see that the printout keeps the lap count, the warning, the flags,
the tables and the whole chart. [chart_colors.py](site/test/chart_colors.py) looks at the chart's
pixels, on screen and in print, light and dark, to see that flags, shallows and trips stand out and
that no other water is shaded. No test sees other colors.
[paper_sheets.py](site/test/paper_sheets.py) prints to PDF, and reads what's on each sheet. That,
touch, the keys, a click that ends an entry and the wording of refusals are tested in no real
browser but Chromium.

Everything else is only tested too: the vector arithmetic that the claims share with the code, the
figures of 15 m and 20 m, where a new waypoint goes, the forms, dragging and saving, opposing
streams, distances from the safety boat, and bearings. The tests compare these with answers worked
out by hand. [sea_trials.tests](site/src/rules/sea_trials.tests) also sails the estimates for
generated boats and weather with a separate, plain model. None of this shows that real boats sail as
the model does.

## The trips out and home

- **The route.** Boats are towed between the jetty and waypoint 1. They sail out through the
  waypoints to the first buoy, and home in reverse. Each leg of a trip follows every rule of a race
  leg. The tow is neither timed nor checked for shallows. With no waypoints there are no trips.
- **A new waypoint** goes 60 m from the jetty toward the first buoy, or on that buoy if it's nearer.
  Later ones go last, halfway from the last waypoint to that buoy.
- **Time afloat** is the longest trip out among the racing boats that can sail it, the laps and the
  sailor's own trip home, all with the margin, and the minutes outside the race. With a route, those
  cover just the tow and the start. A pursuit adds the sailor's wait for their own start. A boat
  that can't sail some leg can't finish, so no count fits.
- **"Head home by"** is the latest time after the first start at which a sailor can leave the first
  buoy. It's their limit, less the minutes outside the race, and less the longest trip out and their
  trip home with the margin, rounded down to a second. There's none if that's below zero, or if the
  boat can't finish.
- **The safety boat's** distances, check and best station take in the trip home, and not the trip
  out, which it escorts. A boat that can get round still has a distance if it can't sail a trip,
  which takes in the waypoints and the legs home that it can sail. The best station keeps 40 m from
  the buoys, but may be on a waypoint.
- **A standard course** leaves the waypoints alone, and its laps fit with the trips counted. A flag
  on a trip doesn't stop it being offered. Each size, from the largest down, is tried in the clear
  water nearest the chart's middle, and then in that nearest the last waypoint. No other place is
  tried, so with a very tight limit a course that would just fit can be missed.
- **Opposing streams, the replay and the laying bearings** are about the race alone.

## A pursuit start

- **A sailor's start** is the longest race time among the racing boats, less their own, with no
  margin. So by the estimates, every boat that gets round finishes at the same moment. A boat that
  can't get round has no start, and no say in the others'. One that can get round but can't sail a
  trip has both. If no lap count fits, the starts are for one lap.
- **One stopwatch** runs from the first start. "Starts at", "Head home by" and the replay's clock
  count from it. The race column is still each boat's own time round.
- **The wait for a start is time afloat,** since the fleet goes out together. It counts toward the
  sailor's limit, so a pursuit can have fewer laps than one start would, or none. The example drops
  from two laps to one, since two would keep Marcus out for 50:40 of his 45 minutes. The wait is by
  the stopwatch, so it gets no margin.
- **In the replay,** a boat waits at the first buoy until its start, on the heading that it will
  leave on. As with one start, no boats are drawn while the clock is at 0:00.
- **With the box unticked,** as it is in the example and in a setup that was saved without it,
  everyone starts together and nobody waits.

## What the brief left open

- **Wind and current** are steady and the same everywhere. There's no leeway, and no waves. The wind
  is entered in whole knots, and the current in tenths.
- **A current shifts the wind that a boat feels.** Keeping clear of both winds is the cautious
  choice, and makes a beat in a cross current a little slower and wider than it need be.
- **Speeds are for a 10-knot wind.** They change evenly between the angles entered, and go with the
  square root of the wind's strength, up to a fifth more. In light air a boat goes no faster than
  the wind that it feels, unless it was entered as faster, so in a calm it can't stem any current.
- **A leg** is sailed straight, or by tacks or gybes, whichever is quickest. A zigzag turns about
  every 150 m, and each turn or buoy costs the boat's turning time. No other zigzag is tried, such
  as one that stays on a single tack. In a light wind and a strong current, or for a boat with very
  uneven speeds, a leg may therefore get too long a time, or be refused though it could just be
  sailed. A boat that's slowest on a beam reach fares worst, and can be given too few laps.
- **A boat drifts while it turns,** since it's stopped in the water. A leg's headings, turns and
  corners are chosen as if it didn't. Its drift is then the current's run in all its turning time,
  the buoy's rounding included. Take the point that far up-current of its second buoy, to the
  nearest meter each way, and the least sailing time to it from the first, straight or by the best
  tacks or gybes, with no turns counted and no regard to land, shallows or the chart's edge. The leg
  takes its turning time and the longer of that and its own sailing time, rounded up. So a fair
  drift earns nothing. A boat that can't reach that point can't sail the leg.
- **A strong wind gets a warning** beside the lap count, on screen and on paper, whenever the wind
  that was entered is over the coach's limit. That's 1 to 40 whole knots, and is 15 in a new setup
  or one that was saved without it. It changes no estimate.
- **"Reached in" is a best case,** and the page says so. It's a straight line at the safety boat's
  full speed, with nothing allowed for land, shallows, current or getting going.
- **The shore's shallows** are the strip in the shoals' color, 20 m wide.
- **A sailing area** is all the water that any boat's zigzag could cover, however seldom it tacks,
  all that it could drift over in one turn, and 15 m more. That drift is the current's run in the
  boat's turning time, to the nearest meter each way. A leg is also flagged if it's ashore, or if a
  zigzag or its drift could leave the chart. Opposing streams, standard courses and the best station
  go by these areas. The distances from the safety boat leave drift out.
- **A time limit is time afloat.** With no route, it covers the race, a margin on it, and the
  minutes entered for sailing out, waiting and sailing home. Everyone sails the same laps, from one
  start unless it's a pursuit.
- **Streams oppose** where two legs' areas overlap and their tracks are 135° or more apart, or 45°
  if the legs share no buoy. An overlap that's all within 60 m of a shared buoy doesn't count.
- **There's one north.** The page makes no correction for magnetic variation, so draw the bay and
  read the wind by the compass that will lay the buoys.

## Known limits

- The best station can be on a leg, and a standard course takes no account of the safety boat's
  range.
- There are eight colors, so boats can share one.
- Undo keeps 200 changes, each repeat of a held key is one, and a reload clears them. After that,
  nothing brings back what "Back to the example" replaced.
- The zoom buttons can cover a piece on a phone. At about 1,024 px wide, a pursuit's headings are
  cut off.

## The code

In site/src, rules/ has the model and its proofs, with no vars or views. state.stet saves the setup
and keeps its history, and typing.stet follows an entry until it's taken. chart/ draws, panels/
takes entries, and report/ shows the answers. To check it all, run `stet prove --thorough` and
`stet test --thorough --scripts`, which needs Chromium and Python 3.

The page uses Stet's look, icons, tabs, dialogs, toasts, tooltips, shortcuts, data tables, sortable
list, zoomable frame and undo. It leaves out three parts that might have fitted:

- extra/panes, since the chart has a fixed shape and the page scrolls, so there's nothing to resize.
- extra/sortable/dragging for the buoys, since it makes a finger rest before it can drag.
- widgets/menus, since the few choices all fit in view as buttons.
