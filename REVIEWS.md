# Reviews

## 2027-01-09, at f3bb5f7

Two small bugs, and no breach of the spec's three rules or of the pursuit's. Places are in meters
east and south of the chart's north-west corner, and each case starts from the example.

### What was tried

All of it was on the built page, in Chromium.

- 400 random setups, with and without a pursuit, against a separate model. No heading was too close
  to the wind, and no leg was over 5% quicker than the model's best. The laps, starts, times afloat
  and times to head home all followed from the legs' times.
- The flags on 1,101 random legs, against the shapes that are drawn. No shallows were missed.
- Ticket case 1 and its replay, sorting by "Starts at" and then unticking, two buoys on one spot, a
  calm, and each standard course in seven setups, one of them with 40 boats.
- Odd numbers and names, double clicks, typing just before a click or a drag, dragging zoomed and
  off the chart, undo, two tabs, a frozen tab, and a saved setup that was cut short.
- Screens from 390 to 1,280 px wide, and printing to PDF with 4 and with 30 sailors.

### Bugs, worst first

1. **Ctrl+Z after an entry puts the old number back in the field, but doesn't undo the change.**
   - *Input:* in "Wind speed", type 4 and Enter, then 9 and Enter, and then press Ctrl+Z.
   - *Right answer:* a wind of 4 and "Sail 1 lap", since README.md says that Ctrl+Z undoes a change.
   - *What it did:* the field read 4, while the page still said "Sail 2 laps" and kept 9 as the
     saved wind. Nothing said that the two differed, and they agreed only once the focus left the
     field. With 20 in place of 4, the field read 20 and there was no warning of a strong wind. It's
     the same if the entry ends with Tab, or with a click in another field.
2. **A landscape printout begins with empty sheets, and on A4 it cuts the chart in two.**
   - *Input:* print on A4 in landscape, with the default margins.
   - *Right answer:* the chart on one sheet and no blank ones, as in portrait, which takes three.
   - *What it did:* six sheets. The first had just the title and the second was blank. The chart was
     on the third, but its southern edge and its key were on the fourth. On Letter in landscape the
     chart was whole, after a sheet with just the title.

### For the owner to decide

README.md allows the first five, but each could hurt someone.

1. **Should a sailing area take in the drift in turns?** Set the wind to 12 kn from 0° and the
   current to 2 kn toward 90°, with just buoys A at (450, 420) and B at (722, 420). The page says
   "Sail 4 laps" and "Clear of the shallows". By its own model, Tom drifts 21 m while he rounds B,
   which puts him on The Knuckle. The distances from the safety boat leave drift out too.
2. **Should a long tow be timed, or checked for shallows?** Drag waypoint 1 to (520, 540). The tow
   grows from 60 m to 458 m each way, and Marcus's time afloat *falls* from 45 minutes to 35. At
   (500, 685) the tow crosses Mussel Bar, and the page says "Clear of the shallows". Removing the
   waypoint gives Marcus 34 minutes, with the same 3 now meant to cover the sail out and home.
3. **Should the trip home count as an opposing stream?** Lay the Box, and the page says "No opposing
   streams". Priya finishes at 24:04 and sails home on 274°, through the water of D → A, which is
   sailed on 086°. The trip also crosses C → D. Marcus and Dana are still racing.
4. **Should the page say that an estimate may be far too long?** Give Dana speeds of 3.0, 1.0, 3.1
   and 2.6 kn, in a 10 kn wind from 0° with no current. The 417 m of 1 → A takes 10:21, where a
   zigzag on one tack would take about 6:00. That's safe for her limit, but on a race leg it would
   give her too long a lead in a pursuit.
5. **Should a standard course be offered when it puts a trip over shallows?** With the wind from
   270°, all four put the trip home over Mussel Bar or the shore's shallows. It's flagged each time.
6. **Should there be a way back from "Back to the example"?** It asks first and can be undone, but
   after a reload the coach's own bay and fleet are gone. There's no way to keep a copy.
7. **Should the zoom buttons be off the chart?** On a screen 390 px wide, a buoy at (760, 640) is
   hidden under "Zoom in", and a press there lands on the button.
