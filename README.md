# Dinghy Race Course Setter

This page is for a coach who has to get a mixed fleet round a course before anyone is too cold or
tired. You place the buoys on a chart of the bay. It works out how many laps fit, each boat's
zigzags, times and distance from the safety boat, and the bearings for laying the buoys. It runs in
the browser with no server, and saves your setup there.

It's written in Stet, whose pages are experimental, and needs Node 22.15 or later.

    stet run --watch    # serves it at http://127.0.0.1:8080
    stet release        # writes the site to site/dist

## Setting a race

A first visit shows an example with four sailors, and "Back to the example" under Bay returns to it.
Start there, and set a race for an easterly on a day when Marcus can't stay out long.

1. Under **Weather**, enter 90 in "Wind from" and 12 in "Wind speed". The page says "Sail 2 laps",
   but warns that "1 → A takes in Mussel Bar and water off the chart." That's the sail out from
   waypoint 1 to buoy A.
2. Under **Fleet**, press the pencil beside Marcus, enter 35 in "Time limit afloat", and save. The
   page says "Sail 1 lap", and "One more would keep Marcus out too long."
3. Under **Course**, press "Box", which lays four buoys to suit the day and moves the safety boat.
   The page says "Sail 2 laps", "Clear of the shallows" and "No opposing streams". Marcus is afloat
   for "34 of 35 min".
4. Under **Safety**, enter 250 in "Safety boat's range". The page says "Within the safety boat's 250
   m", and "Dana may be 247 m off, reached in 0:41 at best."
5. Press "Play the race" to watch it, and print the page to take afloat. Buoy A is laid 183 m from
   the jetty on 075°, and Marcus must head home by 27:26.

For your own races, first redraw the shore, the shallows and the jetty under **Bay**, on a chart of
1,000 m by 700 m. Nothing is corrected for magnetic variation, so draw it and read the wind by the
compass that will lay the buoys. Then give each sailor a time limit, and their boat's closest angle
and four speeds. The ready-made boats are only rough guesses.

## The rules

"Proved" means true for every setup, and it's proved that there's always an answer. **Whatever isn't
called proved is only tested.** None of it shows that real boats sail as the estimates do.

Boats are towed between the jetty and waypoint 1, and **the tow is neither timed nor checked for
shallows.** It's proved that the trip out runs through the waypoints, up to four, to the first buoy,
and that the trip home is its reverse. A trip's legs follow the same rules as the race's. With no
waypoints there are no trips, so the whole way out and home goes unchecked.

### 1. No estimate has a boat sailing closer to the wind than it can

The wind, in whole knots, and the current, in tenths, are steady and the same everywhere. There's no
leeway, and there are no waves. A current shifts the wind that a boat feels, and a boat keeps clear
of both winds, which is cautious.

It's proved that every heading, in an estimate or the replay, is at least the boat's closest angle
from the wind that was entered, and from the felt wind rounded either way to a degree. Working out
the felt wind is only tested.

### 2. The suggested laps fit every racing sailor's limit, or none are suggested

Everyone sails the same laps, and a limit is on **time afloat**, which is the sum of these:

- The sailing is the longest trip out of any racing boat that can sail it, the laps and the sailor's
  own trip home. The margin is added to all three.
- "Afloat outside the race" covers the tow and the start, or with no waypoints the whole way out and
  home as well. It gets no margin.
- A sailor's wait for their start in a pursuit gets no margin either.

It's proved that the count fits everyone, and is the greatest that does. With anyone racing, there's
none only if not even one lap fits, as when a boat can't sail some leg.

**"Head home by"** is when a sailor must leave the first buoy, counted from the first start. It's
their limit, less the minutes outside the race and the two trips with their margin, and allows
nothing for getting to that buoy. It's proved to be the latest second that gets them home in time,
and to be missing only if they can't finish or even 0:00 is too late.

### 3. A leg whose sailing area includes marked shallows is always flagged

A **sailing area** spans the leg's ends, the places where each racing boat that can sail it would
turn if it turned only once, and where one turn's drift would take the boat from each of those. It
has 15 m more all round. The shallows are the shoals and a 20 m strip along the shore.

It's proved that the area spans just those places, and that the least overlap with shallows raises a
flag. So a boat can't drift within 15 m of them unflagged in one turn, begun anywhere between the
leg's ends and its turning places. The drift of several turns isn't added up. It's proved too that a
leg is flagged if it starts ashore, or if an end, a turning place or a drift is off the chart.
Otherwise only shallows raise a flag, and none that lie wholly north, south, east or west of the
area.

It's only tested that a near miss on a slant raises no flag, and that the drawn zigzag stays in the
area. So are the 15 m and 20 m, tracing the coast, and telling land from water.

### How a leg is timed

**Speeds** are entered for a 10-knot wind. They change evenly between the angles entered, and go
with the square root of the wind's strength, up to a fifth more. No boat outruns the wind that it
feels unless it was entered as faster, so in a calm it can't stem any current.

A leg is sailed straight, on one pair of tacks or on one pair of gybes, whichever is quickest. A
zigzag turns about every 150 m, and each turn or buoy costs the boat's turning time.

A boat **drifts** with the current while it turns, which is worked out to the nearest meter each
way. It must have time to reach the point that's as far up-current of the buoy as it drifts in all
the leg's turns, the buoy's included, by the quickest of those three ways, with no further turns
counted and no regard to land or shallows. The leg takes its turning time and the longer of that and
its own sailing time, rounded up.

It's proved that a lap's time, or a trip's, is the sum of its legs', and that a leg's covers its
sailing, its turns and its drift. Drift is proved to change only the time, never to shorten it, and
to add no more than the quickest of those ways needs, to within a second. It's proved that a leg is
refused only if none of the three ways reaches the buoy, or none wins back the drift. A way doesn't
count if it takes over eight hours or strays 100 km off. It's checked on every call that a way ends
where it should, to the nearest meter, and one that rounding has spoiled is dropped.

The speeds, the current, the choice of tacks and gybes, their number, and that the quickest way is
taken are only tested. No other way is tried, so in a light wind and a strong current, or for a boat
that's slowest on a beam reach, a time can be too long or a leg can be refused needlessly.

### A pursuit start

Everyone starts together unless you tick "Pursuit start" under Fleet. Each sailor's start is then
the longest race time among the racing boats, less their own, with no margin. If no lap count fits,
the starts are for one lap. A boat that can't get round has no start and no say in the others', but
one that only can't sail a trip has both. One stopwatch runs from the first start, though the race
column is still each boat's own time round.

It's proved that the slowest boat starts at 0:00, that every boat that gets round finishes as the
replay ends, and that the wait is all that a pursuit adds to a sailor's time afloat. With the box
unticked, it's proved that nobody waits. It's only tested that the box changes no boat's own times
and no flag.

### The other checks

- **A strong wind** gets a warning beside the lap count when the wind that was entered is over your
  limit. That's 15 knots until you set it, from 1 to 40, and it changes no estimate.
- **Streams oppose** where two race legs' areas overlap and their tracks are 135° or more apart, or
  45° if they share no buoy. An overlap that's all within 60 m of a shared buoy doesn't count.
- **The safety boat's distances** take in the race and the trip home, since it escorts the trip out,
  and leave out drift. A boat that can get round but not home is measured to the waypoints and the
  legs that it can sail. "Reached in" is a straight line at full speed, with nothing allowed for
  land, shallows, current or getting going.
- **The best station** is in deep water, where the farthest part of the sailing areas of the race
  and the trip home is nearest. It keeps 40 m from the buoys, but may be on a waypoint.

### Changing the setup

**A standard course** is the largest that has time for two laps, or else for one. Each size is tried
in the clear water nearest the chart's middle, and then nearest the last waypoint, so a course that
would just fit elsewhere can be missed. It's proved to change only the buoys and the safety boat's
station. It's checked on every call that a lap count fits and that no race leg is flagged, though a
trip may be. That a course is found at all is only tested.

**A new waypoint** goes 60 m from the jetty toward the first buoy, or on that buoy if it's nearer.
Later ones go last, halfway to that buoy.

It's proved that adding, changing or removing a boat, or adding or removing a shoal or a waypoint,
leaves the others as they were. Saving a boat's form is proved to keep what was entered, and to add
a boat instead if another tab has changed or removed the one that it showed. That the form remembers
the right boat is only tested.

## The controls

Whatever can be dragged, by a mouse or a finger, also moves with the arrow keys, and Escape cancels
a drag. The view follows a piece that the keys move or that Tab reaches, at the same zoom, and the
zoom buttons fade in case it's under them.

An entry is taken at Enter, or when you leave its field. A click on a button takes it first and then
acts, even if the entry moves the button. A field that refuses a number gives its range, and says
whether it takes whole numbers or tenths. Except while you're typing in it, or it's refusing an
entry, a field shows the value that the figures use.

Ctrl+Z and Ctrl+Shift+Z act as Undo and Redo, whichever field has the focus. Partway through an
entry, or in a boat's form, they touch only your typing. A refused entry counts as typing, and once
all of an entry is undone, Ctrl+Z goes on to the change before it.

The replay and the laying bearings cover the race alone. The replay lists each sailor's distance
from the safety boat, and draws no boats at 0:00. In a pursuit, a boat waits at the first buoy on
the heading that it will leave on.

The printout has the whole chart however it's zoomed, the checks, the tables, and the chosen
sailor's headings. On A4 or Letter, either way up, the first sheet has the title, the chart and its
key, and no sheet is blank.

## Known limits

- The best station can be on a leg, and a standard course takes no account of the safety boat's
  range.
- There are eight colors, so boats can share one.
- Undo keeps 200 changes, each repeat of a held key is one, and a reload clears them. After that,
  nothing brings back what "Back to the example" replaced.
- The zoom buttons can cover a piece on a phone. At about 1,024 px wide, a pursuit's headings are
  cut off.

## The code

In site/src, state.stet saves the setup, chart/ draws, panels/ takes entries and report/ shows the
answers. rules/ has the model, with no vars or views. Start at
[plan.stet](site/src/rules/plan.stet), whose first three claims are the three rules. Files that end
in _rules.stet spell claims out, those that end in _proof.stet hold proofs, and neither kind runs.
These commands check it all, and the second needs Chromium and Python 3.

    stet prove --thorough
    stet test --thorough --scripts

The proofs stop at the figures. They don't cover what the page draws or says, or the vector
arithmetic that the claims share with the code. Page tests read the page back, with the steps in
[helpers.tests](site/src/helpers.tests), and [readme.tests](site/src/readme.tests) follows the
example above. [sea_trials.tests](site/src/rules/sea_trials.tests) sails generated boats with a
separate, plain model. The scripts in site/test read the printed sheets, a boat form's refusals, and
the colors of flags, shallows and trips. No test sees other colors, or any real browser but
Chromium.

The page uses Stet's own parts where they fit, and leaves out three. The chart has a fixed shape, so
extra/panes would have nothing to resize. extra/sortable/dragging makes a finger rest before it can
drag a buoy. The few choices all fit as buttons, without widgets/menus.
