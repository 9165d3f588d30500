# Reviews

## 8 January 2027, after merging was added

**No bug was found.** All of this was tried on the built page, in Chromium alone.

- **The rules.** 56 random plans, with outages, records and cut-off weeks, were each opened, merged (8 were rightly refused) and filled. The totals, both spreadsheets and a visit's warning agreed with a model that was written for this review. No recorded row changed.
- **Saved work.** Two tabs at once, a killed browser, full storage, a kept plan that was cut short, 200 steps of Undo, and double clicks on Merge and Remove.
- **Input.** Files that were empty, cut short, doubled or against a rule. Names with formulas, quotes, markup and line breaks. Odd positions and limits, fast typing on the board, and the last day of a week.
- **Size.** With 40 sensors and 200 sites, each action took a second or less, even with 40 monitors that each had outages. With 150 monitors that were down every other week, some took up to 18 seconds, but no real plan is like that. Long tables print in full, and a site's dialog works by touch at a phone's size.

### For the owner to decide

None of these breaks a rule, and most are deliberate, but each could hurt someone.

1. **A drag can change which monitor is marked Down.** In the example, choose R.K. Puram beside Mark Down, drag over Barbet's weeks 4 to 9, and press Mark Down. Wazirpur is marked, because the drag crossed a visit there in week 6. The menu and the board do show Wazirpur, but README.md doesn't mention this.
2. **A moving list leaves out a comparison at a monitor that's down.** S1 is at Monitor in weeks 1 and 2, and Monitor is down in week 2. S2 joins S1 then, and its week 3 is trusted only through that meeting. Its list says just "The monitor is down", so a volunteer may not leave it there. The list's map also draws that monitor as working.
3. **Fill can make past readings count.** A campaign began on 2 March 2026, and nothing is recorded. S1 is unplanned in week 1, and at Alipur in weeks 2 to 4. Fill puts a monitor visit in week 1, and three untrusted readings become covered, with no word that the week is over.
4. **Two sites that both have a recorded visit can't be merged,** either way round, until weeks are reopened. Once the campaign is running, that will be most pairs. The refusal doesn't say that reopening would help.
5. **Two checks can each look safe to miss.** S1 is at Monitor twice, and then at Alipur. Neither check has a warning, though missing both loses Alipur's week.
6. **Another tab can catch you out in two ways.** If it reopens the record while "Clear every week?" waits, those weeks are cleared too, though the question said "Recorded weeks are kept". Undo brings them back. If it marks a monitor Down, that monitor's open dialog closes and drops what was typed, with no notice.
7. **A site may be named "Office" with a Cyrillic O,** which a moving list can't tell from the office.
