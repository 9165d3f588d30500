# Air Sensor Rotation

A planner for a Delhi clean air campaign that moves a few cheap sensors among many neighborhoods, and has to keep each one traceable to a reference monitor. It's a web page with no server, written in Stet, whose pages are experimental.

    stet run --watch    # serves the page
    stet prove --thorough && stet test --thorough --scripts

It opens on a made-up year for fifteen sensors and forty neighborhoods, with two missed checks and an unfinished winter to mend.

- **Plan.** Pick a week to see its chain, or why it isn't trusted. Select some weeks, and type a site or click one on the map to send sensors there. **Fill unplanned weeks** plans the rest.
- **Coverage** shows which neighborhoods miss which seasons.
- **Moving lists** has each week's list, to print, copy as a message or download.
- **Chains** has each sensor's comparisons, to print or download.
- **Setup** has the limits, the dates, the sensors and the sites.

The plan is kept in the browser, and can be saved as a file. Undo goes back 200 edits, and is forgotten on a reload or when another tab changes the plan.

## The rules

1. A week counts as covered only if its sensor traces back to a monitor within the allowed age and number of links.
2. Sensors never vouch for each other in a circle.
3. Each sensor has at most one site a week.

The brief leaves these open, so they were decided here.

- **Age** is counted from the check at the monitor, and passing a check on doesn't renew it. With a limit of 8, a check in week 1 is good through week 9.
- **Links** include that check. Sharing a site for a week adds one, and each link has to be in a later week than the one before. A check does nothing for earlier readings, and sensors at the office aren't compared.
- **Of several good chains,** the page shows the newest, and then the shortest.
- **A season is missed** if it has fewer covered weeks than the goal, which starts at 2. If the campaign has fewer weeks than that in a season, it needs just those. Summer is March to June, the monsoon July to September, post-monsoon October and November, and winter the rest. A week goes by its middle day, and a season at both ends of the campaign counts as one.
- **A monitor** is always working, and has room for any number of sensors.
- **A plan holds** up to 52 weeks, 40 sensors and 200 sites, which have to be on the map. The map is a rough sketch, and distances are straight lines.

## What's proved

The rules are in site/src/rules, where chains.stet defines a good chain. These hold for every plan.

- A week is covered exactly when a sensor at that site has a good chain. None counts without one, and no good chain is overlooked. Nothing counts unless some sensor was at a monitor within the allowed age (coverage.stet).
- The chain that's found is the best there is, and has no sensor in it twice. Each sensor that helps to vouch for another has a strictly better chain that week, so a week's chains can't be joined into a circle either (trust.stet).
- A sensor has one slot for each week, so two sites can't be written down. A slot never names a site that doesn't exist, filling one changes no other, and removing a site only frees its own weeks (plan.stet).
- A season's count is the number of covered weeks in it, and a season of the campaign that has none always scores as missed (coverage.stet). Finding each week's season, and gathering the counts into lists of missed seasons, are only tested.
- A week's moves have just the sensors whose site changes, once each, with the right start and end (moves.stet). Their wording is only tested.
- Filling only changes weeks that were unplanned (planner.stet).

## What's only tested

- The rest of the planner. On generated plans it adds no untrusted reading, and it gives every neighborhood of the example every season. It's greedy, so it can miss a full plan where one exists, and it doesn't find the shortest journeys.
- The reason that's given for an untrusted week, the weeks at stake in a visit, the suggested sites, the totals, dates and distances.
- All that the page draws, saves, copies and downloads, and its controls. Its layout for paper has only been looked at. It has been tried in Chromium alone, and not with a screen reader.

## Stet's parts

The page uses the starter's look, data_table, zoomable, undo, uploads and icons, and the widgets dialog, toasts, tabs, menus, tooltips, shortcuts and combobox. It leaves out these.

- **data_table's grid,** for the board. That edits a record's fields as text, and the board needs bars that span weeks, with a chain drawn over them. The board does use its rules for the cursor and the selection.
- **tree_view.** A chain has no branches, so it's a numbered list.
- **sortable** and **panes.** Nothing is put in order by hand, and the side panel has to go below the board on a phone.
- **MultiSelect.** A sensor goes to one site, and several sensors are selected on the board.
