# Air Sensor Rotation

This page helps a Delhi clean air campaign move a few cheap sensors among many neighborhoods. The coordinator plans where each sensor goes in each week. The page shows which readings could be trusted and which neighborhoods would miss a season, and it writes the moving lists for the volunteers.

Cheap sensors drift, so a reading has to trace back to a reference monitor.

- A **check** is a week that a sensor spends beside a working monitor. In a later week, that sensor can pass its check on to another by sharing a site with it.
- A **chain** is a check and the comparisons that pass it on, and each of those is one link. A chain is good if its check is recent enough and it has few enough links. The example allows 8 weeks and 2 links.
- A neighborhood's week is **covered** if a sensor there has data and a good chain. A reading with no good chain is untrusted, and doesn't count.

## Try it

The page has no server, and is written in Stet, whose pages are experimental. Run this in the project's folder, and open http://127.0.0.1:8080.

    stet run --watch

It opens on a made-up year for fifteen sensors and forty neighborhoods, with two missed checks and an unfinished winter. If you've changed that plan, choose **Start over** and **Load the Delhi example**.

1. Look at the selected week on the **Plan** tab. The side panel says that Drongo's check is too old in week 15.
2. Press **Clear these weeks**, below the board. That makes the untrusted weeks unplanned.
3. Press **Fill unplanned weeks**. The figures at the top show that the plan is mended.

   | | Neighborhoods with every season | Covered weeks | Untrusted sensor-weeks | Unplanned sensor-weeks |
   |-|-|-|-|-|
   | At first | 27 of 40 | 539 | 30 | 120 |
   | After clearing | 27 of 40 | 539 | 0 | 150 |
   | After filling | 40 of 40 | 674 | 0 | 1 |

4. Open **Moving lists**, choose week 45, and press **Copy as a message**. You get this list, which you can also print or download.

       Sensor moves: Week 45, 3 Jan 2028
       Drongo: R.K. Puram → Seemapuri. Set it beside Oriole.
       Heron: R.K. Puram → Najafgarh. Set it beside Sunbird.
       Hoopoe: Wazirpur → Burari. Set it beside Myna.
       Koel: Kanjhawala → Jaffarpur. Take readings.
       Lapwing: R.K. Puram → Chanakyapuri. Take readings.

To plan by hand, select some weeks, and type a site or click one on the map. The buttons above the board mark outages, and record the weeks that have happened, which locks them. **Coverage** shows who misses which season, **Chains** has each sensor's comparisons, and **Setup** has the limits, dates, sensors and sites.

The plan is kept in the browser, and clearing the browser's data loses it. Use **Save as a file** to keep it safe.

## What's proved

These hold for every plan. The names in brackets say where the claims are, in site/src/rules and its proofs folder, or in site/src.

- **Trust.** A week is covered exactly when a sensor with data there has a good chain. A trusted week shows the newest good chain, and then the shortest. It has no sensor twice, and in any one week no trusted sensors are in each other's chains, even round a longer circle. [coverage, trust]
- **Verdicts.** The board draws a week at a site as trusted exactly when it has data and a good chain, and a reading as direct exactly when its chain has one link. Each untrusted reading is listed and counted once, at its own site, and nothing else is. Its reason is true, and is the same for all the weeks on its line. Any chain that's shown is in the plan. [verdicts]
- **Outages.** No chain that's shown rests on a monitor that was down, or a sensor that had no data. A good chain that no outage touches still covers its week. "No data" is the verdict of just the weeks with that mark. [outages, verdicts]
- **Warnings.** A visit has a warning exactly when the rules below say, with the right number. A planned visit with none loses no other week, wherever the sensor goes instead. [stakes]
- **Seasons.** Each week has the right season. Coverage has each neighborhood once, and no monitor, with the right numbers of weeks that are covered, recorded and needed. A neighborhood is listed as missing a season exactly when it has too few, and is counted as having every season exactly when it misses none. [calendar, coverage]
- **The record.** No edit but reopening changes a recorded week's dates, visits, checks, verdicts or good chains. Undo, Redo and replacing the plan swap all of it, and so can. An edit or a merge is refused for the record's sake exactly when the rules below say, and then changes nothing. Recording changes no week except to hold the unplanned ones, and reopening changes none. [plan, ranges, record]
- **Edits.** A sensor can't have two sites in a week. Sending, clearing or marking changes only the selected weeks, and a mark moves no sensor. Adding, renaming or removing a sensor changes no other's weeks. Adding or editing a site moves no sensor, and removing one only frees the weeks at it. [plan, ranges]
- **Merging.** A merge changes the sites and visits just as the rules below say, and loses no visit. Merging two neighborhoods costs no reading its trust. [plan, merging]
- **Clear these weeks** frees just the untrusted readings that aren't recorded. The same weeks are covered afterwards, and only recorded readings are left untrusted. [clearing]
- **Fill unplanned weeks** changes only unplanned weeks, adds only trusted readings, costs no reading its trust, and sends no sensor to a monitor that's down. [planner]
- **Moves.** A week's moves have just the sensors whose site changes, once each, with the right start and end. [moves]
- **Typing.** A site's whole name brings up that site first. Dropping a position's extra digits gives the nearest value, with a half going up. A name that Setup's reader accepts is allowed, and is unlike the others that it was given. [picker, positions, names]

The proofs are about the answers that the page works out, and not what it draws. They don't rule out a panic, and they rely on Stet's date and Unicode libraries.

Some rules are checked as the page runs. Every plan that's read, and every site or name that an edit is given, is checked against the limits, the rule on names and the sites that exist. It's proved that nothing else could break those last two. A plan that's read is also checked for an unplanned week in its record, a record beyond its end, and a neighborhood that's Down. Every call checks that a merge is of two different sites of one kind, and that the planner keeps a choice that it has made.

## What's only tested

- **The definitions that the claims share with the code.** These are what counts as a check or a comparison, what missing a visit does, what sending or marking puts in a week, and which names are alike. The reports, board, warnings, untrusted readings and merges are also compared with a separate, plain model in model.tests, on generated plans of up to eight sensors and twelve sites.
- **That Fill fills anything, and how well.** It gives the example every season, and has been tried on a few of its outages. In generated outages, it leaves no untrusted sensor at the office while one at a neighborhood could check it.
- **The details around the proved answers.** These are which of several equal chains is shown, even in a recorded week, and which is shown for an untrusted one. They're also the reason for a refusal, what a moving list says to do, which sites are offered, how untrusted weeks are grouped into lines, and the totals of covered, recorded and unplanned weeks. So are dates, distances, and whether a week is over.
- **Reading input.** That covers a position's digits and its six places, accepting every good name and position, and numbering an older plan's names.
- **All that the page draws, saves, copies and downloads,** and that each control makes the right edit, with Undo and other tabs. It has been tried in Chromium alone, and not with a screen reader. Its layout for paper and a killed browser have only been tried by hand.

## The rules

Those in bold must always hold. The others settle what SPEC.md leaves open.

### Chains

- **A week is covered only if its sensor traces back to a monitor within the allowed age and number of links.** Age is counted from the check, and passing it on doesn't renew it. With a limit of 8, a check in week 1 is good through week 9.
- Each link is in a later week than the one before. A check does nothing for earlier readings, and sensors at the office aren't compared.
- **Sensors never vouch for each other in a circle.** One meeting may still count both ways, in chains from different checks.
- Of several good chains, the page shows the newest, and then the shortest.
- "Too many links" means that a chain is recent enough, but too long. "Check too old" means that one was recent enough once, and "Not checked yet" that none ever was.
- A visit that isn't recorded has a warning if missing it would lose a covered week besides its own. The number counts every week lost, including its own. Visits are judged one at a time, so if either of two checks is enough, neither has a warning.

### Seasons

- Summer is March to June, the monsoon July to September, post-monsoon October and November, and winter the rest. A week goes by its middle day, and a season at both ends of the campaign counts as one.
- A season is missed if it has fewer covered weeks, recorded or planned, than the goal, which starts at 2. If the campaign has fewer weeks than that in the season, it needs just those.

### Outages

- **No comparison counts if its monitor was down, or either sensor had no data, in that week. Every other good chain still counts.**
- No data marks the selected weeks that are at a site. They cover nothing, have no chain and aren't untrusted readings. Earlier chains keep aging, and still serve afterwards. Sending or clearing a week removes its mark.
- Down marks a monitor for the selected weeks. Sensors there are still compared with each other, and one with no good chain is an untrusted reading. The board gives that monitor a row, and both maps of the week draw it as down.
- The monitor to mark is chosen in the menu alone, and the choice lasts until a reload. With none chosen, or while that one is gone, it's the first.
- Down marks go by week number, so they move to other dates if the first day changes. A monitor that becomes a neighborhood loses them all.

### Filling

- **Filling adds only trusted readings, and costs no reading its trust.** It may use any unplanned week, even one that's over, and sends no sensor to a monitor that's down.
- It checks a sensor early if every monitor will be down when its chain expires. Meanwhile it checks one beside another if that helps, whichever is listed first.
- It's greedy, so it can miss a full plan where one exists, and it doesn't find the shortest journeys.

### The record

- **Only reopening, Undo, Redo or replacing the plan can change a recorded week's dates, visits, verdicts or chains, apart from the names in them.** Today's date changes no verdict.
- Recording through week N says that weeks 1 to N happened as the board shows. It asks first if week N isn't over by the device's date. Unplanned weeks among them become held at the office, as do those of a sensor that's added later.
- Reopening from week N asks first, and makes that week and later ones planned again. Held weeks stay held. Replacing the plan loses the record, and its question says so.
- Sending, clearing or marking a range that has a recorded week is refused, and the page names the earliest. "Clear these weeks" and "Clear every week" skip recorded weeks and keep Down marks. Recorded untrusted readings stay listed and counted.
- While there's a record, Setup refuses to change the first day, the allowed age or links, or to cut off a recorded week.
- A sensor or a site with a recorded visit, even one with no data, can't be removed. Such a site can't change its kind or be merged into another, though another can be merged into it. Nor can a monitor be merged if it was down in a recorded week in which the chosen one checked a sensor. The dialog says so instead of asking.
- The total of covered weeks says how many are recorded, and so does each season in Coverage once there's a record. Chains says where the record ends, on screen and on paper, and each row of its spreadsheet is "Recorded" or "Planned".

### Sensors and sites

- **Each sensor has at most one site a week.** A site has room for any number of sensors.
- A plan holds up to 52 weeks, 40 sensors and 200 sites, which have to be on the map. The map is a rough sketch, and distances are straight lines.
- Sites may share a position. On the week's map a monitor lies on top and gets the click, even if it's down. A hidden site can be chosen by typing its name.
- A typed position is rounded to six decimal places, with a half going up, before it's checked. It may have any script's digits, and a decimal comma. If either field is empty, Setup asks for that first. A position in a file isn't rounded.

### Merging sites

- "Merge into", in a site's dialog, offers the other sites of its saved kind in alphabetical order, and asks first. It's one step for Undo, and drops anything that was typed.
- **A merge loses no visit. Each sensor is at a site in just the weeks that it was, and no visit to a third site changes.** The site is removed, and its visits go to the chosen one with their No data marks, even in weeks that are cut off the campaign's end. The chosen site keeps its name and position.
- **Merging two neighborhoods costs no reading its trust.** Merging monitors can, since the one that's left is down in each week that either was.

### Names

- No two sensors, and no two sites, may differ only in case, extra spaces or invisible characters, and no site may be named Office. A sensor may share a name with a site. Any alphabet will do, but look-alike letters and marks that reverse letters aren't detected.
- Setup refuses a name that breaks this rule, and so does opening a file, which says which name. An older plan that the browser kept opens with such names numbered, as in "Office (2)".
- Long names are whole in every table and moving list. A heading on the board holds 15 characters, and a longer one keeps its first nine and last five, as in "PurpleAir…it 03", so two may look alike. A site's name in a short stay may be cut too. Both are whole when pointed at.
- The Chains diagram hides the end of a long sensor name, which is whole in the heading and the table.

### Moving lists

- A move to a monitor that's down says so, and names any other sensors there, as in "The monitor is down. Set it beside S1 (not trusted)". A move into a week with no data adds "(no data)", unless the sensor is alone at such a monitor.
- The map marks the sites that receive a sensor. The spreadsheet numbers the final collection as one more week, such as week 53 of 52.

### Saving, and other tabs

- The browser keeps the plan through a crash. If it can't keep it, the page says so, and asks before it's closed. A kept plan that can't be read is offered as a file until it's discarded.
- Files and the browser keep the record and the marks. An older plan opens with none.
- Undo goes back 200 edits, and is forgotten on a reload or when another tab changes the plan.
- If another tab changes the plan while a question waits, recording, reopening or merging is dropped with a notice. Replacing the plan asks again if the record has grown, and "Clear every week" goes ahead. If this tab hasn't heard of the change yet, any edit is dropped with a notice.

## Changing the code

    stet prove --thorough && stet test --thorough --scripts

The page is in site/src, and the rules, which have no views or state, are in site/src/rules. A file's tests are beside it. Page tests share the helpers in pages.tests, and draw their plans with rules/sketches.tests.

A claim about one function or type is written on it. Every `proof fn` is in rules/proofs, where the public ones are the claims that span several functions, and come before their lemmas. A file there is a part of the module with its name, except record, merging and outages, which define those subjects for the others. Of a proof, the code keeps only its loops' invariants and one-line calls of lemmas. `stet prove --list-claims` lists the claims.

Spec functions, model.tests and `ways_back` in trust.tests look like copies of the code on purpose. Keep them apart from it, or one slip would change both.

### Stet's parts

The page uses the starter's look, data_table, zoomable, undo, uploads and icons, and the widgets dialog, toasts, tabs, menus, tooltips, shortcuts and combobox. It leaves out these.

- **data_table's grid** edits fields as text, and the board needs bars that span weeks, with a chain drawn over them. The board does use its rules for the cursor and the selection.
- **tree_view** isn't needed, since a chain has no branches.
- **sortable** and **panes** don't fit. Nothing is put in order by hand, and the side panel has to go below the board on a phone.
- **MultiSelect** isn't needed, since a sensor goes to one site, and several sensors are selected on the board.
