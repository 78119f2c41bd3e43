# Reviews

## 2027-01-09, at f3bb5f7

Two small bugs, and no breach of the spec's three rules or of the pursuit's. Places are in meters
east and south of the chart's north-west corner, and each case starts from the example.

### What was tried

All of it was on the built page, in Chromium.

- 400 random setups, with and without a pursuit, against a separate model. No heading was too close
  to the wind, and no leg was over 5% quicker than the model's best. The laps, starts, times afloat
  and times to head home all followed from the legs' times.
- The flags on 1,101 random legs, against the shapes that are drawn. No shallows were missed.
- Ticket case 1 and its replay, sorting by "Starts at" and then unticking, two buoys on one spot, a
  calm, and each standard course in seven setups, one of them with 40 boats.
- Odd numbers and names, double clicks, typing just before a click or a drag, dragging zoomed and
  off the chart, undo, two tabs, a frozen tab, and a saved setup that was cut short.
- Screens from 390 to 1,280 px wide, and printing to PDF with 4 and with 30 sailors.

### Bugs, worst first

1. **Ctrl+Z after an entry puts the old number back in the field, but doesn't undo the change.**
   - *Input:* in "Wind speed", type 4 and Enter, then 9 and Enter, and then press Ctrl+Z.
   - *Right answer:* a wind of 4 and "Sail 1 lap", since README.md says that Ctrl+Z undoes a change.
   - *What it did:* the field read 4, while the page still said "Sail 2 laps" and kept 9 as the
     saved wind. Nothing said that the two differed, and they agreed only once the focus left the
     field. With 20 in place of 4, the field read 20 and there was no warning of a strong wind. It's
     the same if the entry ends with Tab, or with a click in another field.
2. **A landscape printout begins with empty sheets, and on A4 it cuts the chart in two.**
   - *Input:* print on A4 in landscape, with the default margins.
   - *Right answer:* the chart on one sheet and no blank ones, as in portrait, which takes three.
   - *What it did:* six sheets. The first had just the title and the second was blank. The chart was
     on the third, but its southern edge and its key were on the fourth. On Letter in landscape the
     chart was whole, after a sheet with just the title.

### For the owner to decide

README.md allows the first five, but each could hurt someone.

1. **Should a sailing area take in the drift in turns?** Set the wind to 12 kn from 0° and the
   current to 2 kn toward 90°, with just buoys A at (450, 420) and B at (722, 420). The page says
   "Sail 4 laps" and "Clear of the shallows". By its own model, Tom drifts 21 m while he rounds B,
   which puts him on The Knuckle. The distances from the safety boat leave drift out too.
2. **Should a long tow be timed, or checked for shallows?** Drag waypoint 1 to (520, 540). The tow
   grows from 60 m to 458 m each way, and Marcus's time afloat *falls* from 45 minutes to 35. At
   (500, 685) the tow crosses Mussel Bar, and the page says "Clear of the shallows". Removing the
   waypoint gives Marcus 34 minutes, with the same 3 now meant to cover the sail out and home.
3. **Should the trip home count as an opposing stream?** Lay the Box, and the page says "No opposing
   streams". Priya finishes at 24:04 and sails home on 274°, through the water of D → A, which is
   sailed on 086°. The trip also crosses C → D. Marcus and Dana are still racing.
4. **Should the page say that an estimate may be far too long?** Give Dana speeds of 3.0, 1.0, 3.1
   and 2.6 kn, in a 10 kn wind from 0° with no current. The 417 m of 1 → A takes 10:21, where a
   zigzag on one tack would take about 6:00. That's safe for her limit, but on a race leg it would
   give her too long a lead in a pursuit.
5. **Should a standard course be offered when it puts a trip over shallows?** With the wind from
   270°, all four put the trip home over Mussel Bar or the shore's shallows. It's flagged each time.
6. **Should there be a way back from "Back to the example"?** It asks first and can be undone, but
   after a reload the coach's own bay and fleet are gone. There's no way to keep a copy.
7. **Should the zoom buttons be off the chart?** On a screen 390 px wide, a buoy at (760, 640) is
   hidden under "Zoom in", and a press there lands on the button.

## 2027-01-09, a second look, at 81b140c

Three small bugs in using the page, and no wrong figure or missed flag. The code is as it was for
the review above, whose findings still stand. Each case starts from the example, in a window of
1,366 by 768 px unless it says otherwise.

### What was tried

All of it was on the built page, in Chromium, and mostly where the review above didn't look.

- 734 random setups, each with a redrawn shore that could cross itself or run off the chart. No
  shallows were missed on 4,415 legs, and no opposing streams on 5,055 pairs of legs. The laying
  bearings and distances agreed with a separate calculation.
- About 31,000 positions of boats in those setups' replays. Each was in a sailing area, at the
  distance listed, and no farther off than the table said. "Find the best station" was farther off
  than the old one, by more than its 10 m grid, only if that was aground or within 40 m of a buoy.
- 2,520 random clicks, entries, drags and keys, some of the keys in mid-drag. After every 70 they
  were all undone and redone, and the page was reloaded. Nothing broke or came back different.
- Ctrl+Z with a boat's form open, a ready-made boat after a refusal, a decimal comma, reordering the
  buoys, taking away the sailor whose legs are shown, and a tap on Print just after typing.
- Full storage, and the Back button after a change in a later visit. Also 30 boats with 8 buoys, 4
  waypoints and 40 shoals, where a standard course took under a second.
- Screens from 320 to 2,560 px wide, high contrast, 30-letter names, and printing 120 sailors.

### Bugs, worst first

1. **A click just after an entry is lost, if the entry makes the checks longer.**
   - *Input:* type 270 in "Wind from", and with no Enter, click the middle of the "Course" tab. Or
     under Bay, type 150 as Mussel Bar's spread, and click "Mark shallows".
   - *Right answer:* the entry is taken and the click works, as it does with a wind from 90 or 180.
   - *What it did:* it took the entry and ignored the click. Weather stayed open, and no shallows
     were added. The tab moved down 20 px while the mouse's button was held, and "Mark shallows"
     moved 40 px. A tap by a finger did open the tab.
2. **On a zoomed chart, Tab goes to pieces that can't be seen, and scrolls the page off the chart.**
   - *Input:* click "Zoom in" twice, and press Shift+Tab four times, which reaches buoy A.
   - *Right answer:* buoy A is in view, so that someone who uses the keys can see what they're about
     to move. README.md says that the view follows a piece, though only of the arrow keys.
   - *What it did:* the page scrolled down 704 px to the tables, with none of the chart in view. The
     buoy came back only once an arrow key had moved it. Tabbing through the seven pieces at that
     zoom, six were outside the chart's frame when they had the focus.
3. **In a pursuit, a heading of "Estimated times" is cut off on a tablet.**
   - *Input:* in a window 1,024 px wide, tick "Pursuit start".
   - *Right answer:* whole headings, as with the box unticked, or at 1,280 px.
   - *What it did:* "Race of 1 lap" took three lines in a row with room for two. The top of "Race"
     was cut off, and the rule under the headings ran through "lap". The figures were whole.

### For the owner to decide

README.md allows the first three, and says nothing of the others.

1. **Should the warning of a strong wind go by the wind that the boats feel?** Set 15 kn from 350°,
   and a current of 2 kn toward 350°. The page says "Sail 2 laps" with no warning, though the limit
   is 15 and the Weather tab says that the boats feel 17.0 kn.
2. **Should "Head home by" allow for getting back to the first buoy?** Marcus's is 31:45, from buoy
   A. If he's called in then at B, the rest of the lap takes him 6:22, and he's over his limit even
   with no margin. The note says "to leave the first buoy", but not how much earlier to call him.
3. **Should the best station keep off the legs, as it does off the buoys?** Remove the waypoint, and
   lay "Two reaches". The buoys are at (723, 319) and (277, 381), and the safety boat is put at
   (500, 350), right on the one line that every boat sails in both directions.
4. **Should a standard course keep within the safety boat's range?** Set the range to 250 m, and lay
   "Up and down". It puts Tom 342 m off. The page warns of that, but doesn't try a smaller course.
5. **Should two racing boats ever share a color?** Add five sailors, and have all but Dana and the
   last of them sit out. Both are drawn in the same blue, and color is all that names a boat in the
   replay.
6. **Should a held arrow key be one change?** Each repeat is one, and only 200 are kept. Remove The
   Knuckle, and hold an arrow key on the wind arrow for 216 repeats, which is about seven seconds.
   Undo can no longer bring The Knuckle back.
