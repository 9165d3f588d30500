# Reviews

The owner has settled all that these two reviews raise. Fill's bug is fixed, as are the monitor that Mark Down marks, the list at a monitor that's down, the hidden monitor and the cut names. The rest stays as it is.

## 8 January 2027, after merging was added

**No bug was found.** All of this was tried on the built page, in Chromium alone.

- **The rules.** 56 random plans, with outages, records and cut-off weeks, were each opened, merged (8 were rightly refused) and filled. The totals, both spreadsheets and a visit's warning agreed with a model that was written for this review. No recorded row changed.
- **Saved work.** Two tabs at once, a killed browser, full storage, a kept plan that was cut short, 200 steps of Undo, and double clicks on Merge and Remove.
- **Input.** Files that were empty, cut short, doubled or against a rule. Names with formulas, quotes, markup and line breaks. Odd positions and limits, fast typing on the board, and the last day of a week.
- **Size.** With 40 sensors and 200 sites, each action took a second or less, even with 40 monitors that each had outages. With 150 monitors that were down every other week, some took up to 18 seconds, but no real plan is like that. Long tables print in full, and a site's dialog works by touch at a phone's size.

### For the owner to decide

None of these breaks a rule, and most are deliberate, but each could hurt someone.

1. **A drag can change which monitor is marked Down.** In the example, choose R.K. Puram beside Mark Down, drag over Barbet's weeks 4 to 9, and press Mark Down. Wazirpur is marked, because the drag crossed a visit there in week 6. The menu and the board do show Wazirpur, but README.md doesn't mention this.
2. **A moving list leaves out a comparison at a monitor that's down.** S1 is at Monitor in weeks 1 and 2, and Monitor is down in week 2. S2 joins S1 then, and its week 3 is trusted only through that meeting. Its list says just "The monitor is down", so a volunteer may not leave it there. The list's map also draws that monitor as working.
3. **Fill can make past readings count.** A campaign began on 2 March 2026, and nothing is recorded. S1 is unplanned in week 1, and at Alipur in weeks 2 to 4. Fill puts a monitor visit in week 1, and three untrusted readings become covered, with no word that the week is over.
4. **Two sites that both have a recorded visit can't be merged,** either way round, until weeks are reopened. Once the campaign is running, that will be most pairs. The refusal doesn't say that reopening would help.
5. **Two checks can each look safe to miss.** S1 is at Monitor twice, and then at Alipur. Neither check has a warning, though missing both loses Alipur's week.
6. **Another tab can catch you out in two ways.** If it reopens the record while "Clear every week?" waits, those weeks are cleared too, though the question said "Recorded weeks are kept". Undo brings them back. If it marks a monitor Down, that monitor's open dialog closes and drops what was typed, with no notice.
7. **A site may be named "Office" with a Cyrillic O,** which a moving list can't tell from the office.

## 8 January 2027, a second look

**One small bug was found, in Fill.** It loses no data, and gives no wrong verdict. This review looked where the last one didn't, again on the built page in Chromium alone.

- **Random use.** About 20,000 random clicks, keys, Undos and opened files, across two tabs, caused no panic. At 127 points the board and the totals were compared with a freshly opened page, and agreed.
- **Controls.** Setup's date and number fields with Enter, Tab, Undo and the wheel. The site picker with the pointer resting on it. Double clicks on every pin of the map, and taps, swipes and a pinch at a phone's size.
- **Surroundings.** Seven locales and five time zones, mostly near midnight at a week's end. Blocked storage, a frozen tab, and going Back to a page after another tab's edit. Files with a byte order mark or in another encoding. Printing long names to A4 in dark mode.
- **Fill** during outages that outlast a chain, with the sensors in different orders, and pressed twice.

### The bug

**During a long outage, Fill doesn't check a sensor beside one that's listed after it.**

- **Input.** There are five weeks from 1 March 2027. The allowed age is 3, 2 links are allowed, and the goal is 2. The sites are Monitor, which is down in weeks 2 to 5, Alipur and Bawana. The sensors are S1 and S2, in that order. In week 1, S1 is held at the office and S2 is at Monitor. The rest is unplanned. Press **Fill unplanned weeks**.
- **The right answer.** S1 is checked beside S2 in week 2, and then takes readings. That gives 5 covered weeks, and 2 of 2 neighborhoods with every season. README.md says that while every monitor is down, Fill "checks one beside another if that helps". It also says that the planner is greedy, but this takes no looking ahead: Fill finds just that plan if S2 is listed before S1.
- **What it did.** It left S1 unplanned in weeks 2 to 5, and said "Filled 3 sensor-weeks, and found no use for 5." That gives 3 covered weeks, and 1 of 2 neighborhoods. Pressing Fill again, with nothing changed, uses three of those five weeks and gives the right answer.
- **At full size.** Clear the Delhi example, mark all three monitors Down in weeks 2 to 10, hold the first five sensors in week 1, and fill. Those five stay idle through the outage, and 623 weeks are covered. If the last five are held instead, they're all used, and 658 are covered.

### For the owner to decide

1. **A site can hide a monitor on the map.** If Alipur is listed after Monitor and has the same position, a click on the middle of the monitor's pin sends the sensor to Alipur, where it isn't checked.
2. **Changing the first day moves the outages.** A monitor that's down in the week of 8 March is down in the week of 15 March once the campaign starts a week later, with no notice. The real outage won't have moved.
3. **Long names that start alike look the same on screen.** With sensors named "PurpleAir PA-II-SD unit 01" and so on, every row of the board is headed "PurpleAir …". In a window 1,400 pixels wide, a moving list cuts a site's name at about 20 characters. On paper, the list has them in full.
4. **Clearing the browser's data while the page is open** swaps the plan for the example at once, with no notice or chance to save a file.
5. **The spreadsheet of moving lists gives the final collection a week's number,** such as week 3 of a campaign that has two. The page calls it "Final collection".
