# Air Sensor Rotation

A planner for a Delhi clean air campaign that moves a few cheap sensors among many neighborhoods, and has to keep each one traceable to a reference monitor. It's a web page with no server, written in Stet, whose pages are experimental.

    stet run --watch    # serves the page
    stet prove --thorough && stet test --thorough --scripts

It opens on a made-up year for fifteen sensors and forty neighborhoods, with two missed checks and an unfinished winter to mend.

- **Plan.** Pick a week to see its chain, or why it isn't trusted. Select some weeks, and type a site or click one on the map to send sensors there. **Fill unplanned weeks** plans the rest. The buttons above the board mark outages and record finished weeks.
- **Coverage** shows which neighborhoods miss which seasons.
- **Moving lists** has each week's list, to print, copy as a message or download. Its map marks the sites that receive a sensor. The spreadsheet numbers the final collection as one more week, such as week 53 of a campaign that has 52.
- **Chains** has each sensor's comparisons, to print or download.
- **Setup** has the limits, the dates, the sensors and the sites, and merges two sites that are one place.

The plan is kept in the browser, where it outlasts a crash, and can be saved as a file. Clearing the browser's data loses the plan, so save a file to keep it safe. If the browser can't keep it, the page says so, and asks before it's closed. A kept plan that can't be read is offered as a file until it's discarded. Undo goes back 200 edits, and is forgotten on a reload or when another tab changes the plan.

## The rules

1. A week counts as covered only if its sensor traces back to a monitor within the allowed age and number of links.
2. Sensors never vouch for each other in a circle.
3. Each sensor has at most one site a week.
4. Only reopening, Undo, Redo or replacing the plan can change a recorded week's dates, visits, verdicts or chains, apart from the names in them.
5. No comparison counts if its monitor was down, or either sensor had no data, in that week. Every other good chain still counts.
6. Filling adds only trusted readings, and costs no reading its trust.
7. A merge loses no visit. Each sensor is at a site in just the weeks that it was, and no visit to a third site changes.
8. Merging two neighborhoods costs no reading its trust.

### Outages

There are two marks, which can be set and removed in weeks that aren't recorded. Neither moves a sensor.

- **No data** marks the selected weeks that are at a site. In them the sensor covers nothing and is in no comparison. Their verdict is "No data", with no chain, and they aren't untrusted readings. Earlier chains keep aging, and still serve afterwards. Sending or clearing a week removes its mark. A moving list adds "(no data)" to a move into such a week, unless the sensor is alone at a monitor that's down.
- **Down** marks a monitor for the selected weeks. No sensor is checked against it then. Sensors there are still compared with each other, and one with no good chain is an untrusted reading. Filling sends no sensor there. A moving list that does says "The monitor is down", and if other sensors are there, goes on as at a neighborhood, as in "The monitor is down. Set it beside S1 (not trusted)". The board has a row for each monitor that's marked, and the week's map and the list's map draw one that's down in the same color. A monitor that becomes a neighborhood loses its marks, even those in recorded weeks, which it can only do if it has no recorded visit.
- **Down marks go by week number,** so they move to other dates if the first day is changed.
- **The monitor to mark is chosen in the menu alone.** Selecting weeks never changes it. The menu starts at the first monitor, and keeps the choice until the page is reloaded.
- **Filling works around Down marks.** It checks a sensor early if every monitor will be down when its chain expires, and meanwhile checks one beside another if that helps, whichever is listed first.

### The record

- **Record through week N** says that weeks 1 to N happened as the board shows. It asks first if week N isn't over by the device's date. Unplanned weeks among them become held at the office, as do those of a sensor that's added later.
- **Reopen from week N** asks first, and makes that week and later ones planned again. It changes nothing else, so held weeks stay held.
- **Sending, clearing or marking** a range that has a recorded week changes nothing, and the page names the earliest. Filling, **Clear these weeks** and **Clear every week** leave recorded weeks and Down marks alone. Recorded untrusted readings stay listed and counted.
- **Setup** refuses to change the first day or the allowed age or links while there's a record, or to cut off a recorded week. It refuses to remove a sensor or a site that has a recorded visit, or to change such a site's kind. A week with no data is still a visit. Names, positions and the goal may change.
- **Replacing the plan** loses the record, and its question says so.
- **Seasons count recorded and planned weeks alike,** and today's date changes no verdict. The total of covered weeks says how many are recorded, and so does each season in Coverage once there's a record. The Chains tab says where the record ends, on screen and on paper, and each row of its spreadsheet has the status "Recorded" or "Planned".
- **Records and marks are kept** in the browser and in files. An older plan opens with none.

### Merging sites

- **Merge into,** in a site's dialog, offers the other sites of its saved kind in alphabetical order, and asks first. A merge is one step for Undo, and drops anything that was typed in the dialog. If another tab changes the plan while the question waits, the merge is dropped with a notice.
- **The site's visits go to the one that's chosen,** with their No data marks, even in weeks that are cut off the campaign's end. The first site is removed, and the chosen one keeps its name and position.
- **A merged monitor is down in each week that either was,** so merging monitors can cost readings their trust.
- **The record comes first** (rule 4). A site with a recorded visit can't be merged into another, though another can be merged into it. Nor can a monitor be merged if it was down in a recorded week in which the chosen one checked a sensor. The dialog says so instead of asking, and reopening those weeks allows the merge. Any other Down mark in a recorded week is carried over, since it changes no verdict.

### What the brief leaves open

These have been settled as follows.

- **A week is only locked once it's recorded.** Until then, filling can put a monitor visit in it even if it's over.
- **Age** is counted from the check at the monitor, and passing a check on doesn't renew it. With a limit of 8, a check in week 1 is good through week 9.
- **Links** include that check. Sharing a site for a week adds one, and each link has to be in a later week than the one before. A check does nothing for earlier readings, and sensors at the office aren't compared.
- **One meeting may count in both directions,** in chains that start from different checks at a monitor. No sensor's trust may rest on itself.
- **Of several good chains,** the page shows the newest, and then the shortest.
- **A season is missed** if it has fewer covered weeks than the goal, which starts at 2. If the campaign has fewer weeks than that in a season, it needs just those. Summer is March to June, the monsoon July to September, post-monsoon October and November, and winter the rest. A week goes by its middle day, and a season at both ends of the campaign counts as one.
- **A visit has a warning** if missing it would lose any covered week besides its own site's in that week. The number is all the covered weeks lost, including that one. A recorded visit has no warning.
- **A monitor** is working unless it's marked Down, and has room for any number of sensors.
- **A plan holds** up to 52 weeks, 40 sensors and 200 sites, which have to be on the map. The map is a rough sketch, and distances are straight lines.
- **Sites may share a position.** On the week's map, a monitor lies over any neighborhood and gets the click, even if it's down. A site that's hidden can be chosen by typing its name.
- **A typed position** is rounded to six decimal places, with a half going up, and then has to be on the map. Its digits may be in any script, and its decimal mark may be a comma. If either field is empty, Setup asks for a position before it judges the other. A position in a file isn't rounded.
- **Names** have to be clear on a moving list. No two sensors, and no two sites, may differ only in case, extra spaces or invisible characters, and no site may be named Office. A sensor may share a name with a site, since the lists keep those apart. Setup refuses a name that breaks this rule, and a file that has one is refused, with the name given. If the browser kept such a plan from before this rule, it opens with those names numbered, as in "Office (2)".
- **Long names** are whole in a moving list and in the other tables, at any width. A heading on the board holds 15 characters. A longer one keeps its first nine and its last five, as in "PurpleAir…it 03", and is whole when it's pointed at. So two long names that differ only in the middle get the same heading. A site's name in a short stay on the board may be cut too, and is also whole when it's pointed at.
- **Any alphabet** may be used in a name. Look-alike letters from another alphabet, and marks that reverse letters, aren't detected.
- **The planner is greedy,** so it can miss a full plan where one exists, and it doesn't find the shortest journeys.

## What's proved

These hold for every plan. A *good chain* leads from a check at a monitor to the sensor, within the allowed age and number of links. The files that are named are in site/src/rules or site/src.

They all have these limits.

- **They're about the answers that the page works out.** It's only tested that it draws, words, saves and downloads them rightly, and that a button makes the right edit.
- **They share some definitions with the code,** so a mistake in one would go unnoticed by the proofs. These are what counts as a check or a comparison, what missing a visit does to a plan, what sending or marking puts in a week, and which names are alike. That those follow the rules above is only tested.
- **They don't rule out a panic,** and they rely on Stet's own date and Unicode libraries.

**Trust**

- A week is covered exactly when a sensor with data at that site has a good chain. So nothing counts unless some sensor was checked at a monitor within the allowed age (coverage.stet).
- A trusted week's chain is the newest good one, and then the shortest, and has no sensor in it twice. In any one week, no trusted sensors are in each other's chains, as a pair or round a longer circle (trust.stet). Two sensors' meeting may still count one way in one chain, and the other way in another.
- The board marks a week at a site as trusted exactly when it has data and a good chain, and a reading as direct exactly when its chain has one link. The list of untrusted readings has each one once, at its own site, and nothing else. Their total is right (verdicts.stet).
- The reason that's given for an untrusted week is true, and any chain that's shown with it is in the plan. "Too many links" means that a chain is recent enough, but too long. "Check too old" means that one was recent enough once, and none is now. "Not checked yet" means that none ever was. Weeks that share a line of the list have the same reason, and "No data" is given for just the weeks with that mark (verdicts.stet).
- No chain that's shown has a check at a monitor that was down, or a comparison in which either sensor had no data. A good chain that no outage touches still covers its week (outages.stet).
- A planned visit has a warning exactly when missing it would lose a covered week besides its own, and the number is right. One with no warning loses no other week, wherever the sensor goes instead. A recorded visit has no warning (stakes.stet). This is for one missed visit at a time: if either of two checks is enough, neither has a warning.

**Seasons**

- A week's season is that of its middle day (calendar.stet).
- Coverage has each neighborhood once, and no monitor. For each season of the campaign, it has the right numbers of weeks that are covered, covered in the record, and needed (coverage.stet).
- A neighborhood is listed as missing a season exactly when it has fewer covered weeks than it needs, so one with none is always listed. It's counted as having every season exactly when it misses none (coverage.stet).

**The record**

- No edit but reopening changes a recorded week's dates, visits, checks or verdicts. No chain up to that week comes or goes, and a trusted sensor's chain keeps its age and length (plan.stet, record.stet). That the page shows the very same chain, where several would do, is only tested. Undo, Redo and replacing the plan swap the whole plan, and so can change the record.
- Sending, clearing, marking and Setup's edits are refused for the record's sake exactly when "The record" above says, and then change nothing (plan.stet, ranges.stet). Which reason is given is only tested.
- Recording changes no week, except that unplanned ones become held at the office. Reopening changes no week (plan.stet).

**Merging**

- The removed site's visits go to the chosen site, with their No data marks, in all 52 weeks. The chosen site keeps its name, kind and position, and is down exactly when either was. Every other site is as it was (plan.stet, merging.stet).
- Each sensor is at a site in just the weeks that it was, and no visit to a third site changes (merging.stet).
- After two neighborhoods are merged, every sensor that had a good chain in a week still has one, and no reading has become untrusted (merging.stet).
- A merge is refused exactly when "Merging sites" above says, and then changes nothing. One that goes ahead keeps the record (plan.stet). Which reason is given, which sites are offered and in what order are only tested.

**Edits and moves**

- A sensor has one slot for each week, so it can't be given two sites. Adding, renaming or removing a sensor changes no other sensor's weeks. Adding or editing a site moves no sensor, and removing one only frees the weeks at it (plan.stet).
- Sending, clearing or marking changes only the selected weeks, and neither mark moves a sensor (ranges.stet, plan.stet). That a sensor goes to the site that was chosen is only tested.
- **Clear these weeks** frees just the untrusted readings that aren't recorded. The same weeks are covered afterwards, and only recorded readings are left untrusted (clearing.stet).
- **Fill unplanned weeks** only changes weeks that were unplanned. Every reading that it adds is trusted, none that was trusted stops being so, and no sensor is sent to a monitor that's down (planner.stet). That it fills anything is only tested.
- A week's moves have just the sensors whose site changes, once each, with the right start and end (moves.stet). What the list says to do there, with the sensors that it names, its "(not trusted)" and "The monitor is down", is only tested.
- When a typed position's extra digits are dropped, it goes to the nearest value, and a half goes up (positions.stet). Reading the digits, keeping six decimal places and accepting every position that's on the map are only tested.
- If you type a site's whole name to send a sensor there, the first match has that name (picker.stet).

## What's checked as the page runs

- No slot names a site that doesn't exist, and the rule on names holds. A plan is checked when it's read from a file or the browser, and an edit checks the site or the name that it's given on every call. It's proved that nothing else could break either rule, and that a name which Setup's reader accepts is allowed and unlike the others that it was given (plan.stet, names.stet).
- The limits on a plan's size, settings and positions.
- A merge is of two different sites of the same kind.
- A plan that's read has no unplanned week in its record, no record beyond its end, and no Down mark on a neighborhood.
- The planner never changes a choice that it has made in the same week, which its proof relies on.

## What's only tested

- That the claims' definitions say what the rules above do. The reports, the marks, the warnings and the list of untrusted readings are compared with a separate, plain model (model.tests), and a merge with one that's done by hand. Its generated plans have any start, length and goal, up to eight sensors, and up to twelve sites, any of which may be monitors, with and without outages and a record.
- How well the planner does. It gives every neighborhood of the example every season. It has been tried on a few outages of the example. In generated ones, it leaves no untrusted sensor at the office while one at a neighborhood could check it.
- That No data is set on just the weeks at a site, and goes when one is sent or cleared.
- Whether a week is over, and that the page only replaces the whole plan when it's asked to.
- Which names count as alike, that Setup accepts a good one, and the numbering of an older plan's names.
- Which chain is shown for an untrusted week, that weeks in a row with the same reason share a line of the list, the suggested sites, the totals of covered, recorded and unplanned weeks, and the dates and distances that are shown.
- All that the page draws, saves, copies and downloads, and its controls. Its layout for paper has only been looked at, and killing the browser has only been tried by hand. It has been tried in Chromium alone, and not with a screen reader.

## Stet's parts

The page uses the starter's look, data_table, zoomable, undo, uploads and icons, and the widgets dialog, toasts, tabs, menus, tooltips, shortcuts and combobox. It leaves out these.

- **data_table's grid,** for the board. That edits a record's fields as text, and the board needs bars that span weeks, with a chain drawn over them. The board does use its rules for the cursor and the selection.
- **tree_view.** A chain has no branches, so it's a numbered list.
- **sortable** and **panes.** Nothing is put in order by hand, and the side panel has to go below the board on a phone.
- **MultiSelect.** A sensor goes to one site, and several sensors are selected on the board.
