# Dinghy Race Course Setter

A page for a coach who has to get a mixed fleet round a course before anyone is too cold or tired.
Drag the buoys over a chart of the bay, and it works out each boat's zigzags, times and distance
from the safety boat, how many laps fit, and the bearings for laying the buoys. It runs in the
browser with no server, and saves your setup there. It's written in Stet, whose pages are
experimental.

    stet run --watch    # serves it at http://127.0.0.1:8080, and needs Node 22.15 or later
    stet release        # writes the site to site/dist

## Using it

- **Weather.** Enter the wind and the current, or turn the arrows on the compass rose.
- **Fleet.** Give each sailor a time limit, and their boat's closest angle and four speeds. The
  ready-made boats are rough guesses and not measurements.
- **Course.** Drag the buoys, or have a standard course laid to suit the day.
- **Safety.** Drag the safety boat or find its best station, and set the allowances on time.
- **Bay.** Redraw the shore, the shallows and the jetty. The chart is 1,000 m by 700 m.

Play the race to watch the boats go round, and print the page to take it afloat. Whatever can be
dragged also moves with the arrow keys. Escape cancels a drag, and Ctrl+Z undoes a change.

## The rules, and what's proved

The three rules are claims on `plan` in [plan.stet](site/src/rules/plan.stet). They're proved for
every setup for which it returns an answer.

1. **No estimate has a boat sailing closer to the wind than it can.** Every heading in an estimate
   is at least the boat's closest angle from the wind that was entered, and from the wind that's
   felt on the moving water. Working out that felt wind, to the nearest degree, is only tested.
2. **The suggested laps fit every racing sailor's limit, or no count is suggested.** The count is
   the greatest that fits, and with anyone racing there's none only if not even one lap would. A
   lap's time is the sum of its legs' times, and those estimates are only tested.
3. **A leg whose sailing area includes marked shallows is always flagged,** however small the
   overlap. So is one that includes the shallow strip along the shore. The area takes in both buoys
   and the outer corners of each boat's zigzag. Finding those corners, and tracing the coastline
   through the shore's points, are only tested.

A standard course is checked against the last two rules each time, before it's offered.

Everything else is only tested: times and tracks, opposing streams, distances from the safety boat,
bearings, and all that the page draws and says. The tests compare these with answers worked out by
hand, and try the rules on generated boats and weather. The printed layout has no test. None of this
shows that real boats sail as the model does.

## What the brief left open

- **Wind and current** are steady and the same everywhere. There's no leeway, and no waves.
- **A current shifts the wind that a boat feels.** Keeping clear of both winds is the cautious
  choice, and makes a beat in a cross current a little slower and wider than it need be.
- **Speeds are for a 10-knot wind.** They change evenly between the angles entered, and go with the
  square root of the wind's strength, up to a fifth more.
- **A leg** is sailed straight, or by tacks or gybes, whichever is quickest. A zigzag turns about
  every 150 m, and each turn or buoy costs the boat's turning time.
- **A sailing area** is all the water that any boat's zigzag could cover, however seldom it tacks,
  and 15 m more. A leg is also flagged if it's ashore, or if a zigzag could leave the chart.
- **A time limit is time afloat.** It covers the race, a margin on it, and the minutes spent sailing
  out, waiting and sailing home. Everyone sails the same laps from one start.
- **Streams oppose** where two legs' areas overlap and their tracks are 135° or more apart, or 45°
  if the legs share no buoy. An overlap that's all within 60 m of a shared buoy doesn't count.
- **There's one north.** The page makes no correction for magnetic variation, so draw the bay and
  read the wind by the compass that will lay the buoys.

## The code

In site/src, rules/ has the model and its proofs, with no vars or views. state.stet saves the setup
and keeps its history. chart/ draws, panels/ takes entries, and report/ shows the answers. To check
it all, run `stet prove --thorough` and `stet test --thorough --scripts`.

The page uses Stet's look, icons, tabs, dialogs, toasts, tooltips, shortcuts, data tables, sortable
list, zoomable frame and undo. It leaves out three parts that might have fitted:

- extra/panes, since the chart has a fixed shape and the page scrolls, so there's nothing to resize.
- extra/sortable/dragging for the buoys, since it makes a finger rest before it can drag.
- widgets/menus, since the few choices all fit in view as buttons.
