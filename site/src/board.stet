// The board has a row for each sensor and a column for each week.
import unicode
import extra/data_table/cells { Cell }
import ./board_overlay { BoardOverlay }
import ./campaign
import ./picker
import ./rules/calendar
import ./rules/sites { Site }
import ./rules/verdicts { SensorWeek }
import ./selection
import ./words

var is_dragging = false

// The button may be let go anywhere, and not just over the board.
task end_drag {
  loop {
    await Window.wait_for(["pointerup", "pointercancel", "blur"])
    @is_dragging = false
  }
}

// A finger that's put down may be about to scroll, so it only selects when it's lifted.
fn begin_drag(cell: Cell, event: PointerEvent) {
  if event.touch or event.button != 0 { return }
  selection.select(cell, extend: event.shift)
  @is_dragging = true
}

fn press(event: KeyEvent) {
  is_command = event.ctrl or event.meta
  if event.alt { return }
  if cells.move_for(event.key, is_command, false) is some(direction) {
    selection.move(direction, event.shift)
  } else {
    match event.key {
      "Delete" | "Backspace" => selection.assign(:unplanned)
      "Enter" | " " => picker.start_search("")
      typed if typed.char_count() == 1 and not is_command => picker.start_search(typed)
      else => return
    }
  }

  event.prevent_default()
}

pub view Board(is_fitted: Bool) {
  live marked_monitors = campaign.plan.sites.filter(
    site => site.down_weeks.any(week => week < campaign.plan.week_count())
  )
  live names = @marked_monitors.map(it => it.name) + campaign.plan.sensors.map(it => it.name)
  live heading_length = @names.map(it => unicode.grapheme_count(words.heading(it))).max() else 0

  task show_cursor {
    restart on is_fitted

    selection.scroll_to_cursor()
  }

  <div
    id="board"
    class="board"
    class.fitted={is_fitted}
    style.--heading-length={@heading_length}
    role="grid"
    aria-label="Sensors by week"
    tabindex="0"
    aria-multiselectable="true"
    aria-activedescendant={selection.cell_id(selection.cursor)}
    on.keydown={press(event)}
  >
    <div class="sheet" style.--weeks={campaign.plan.week_count()}>
      <div class="headings" role="rowgroup"><Headings/></div>
      <div class="outages" role="rowgroup">
        for site in @marked_monitors key site.name { <DownRow monitor={site}/> }
      </div>
      <div class="rows" role="rowgroup">
        for sensor, row in campaign.board key sensor { <SensorRow sensor={sensor} row={row}/> }
        <BoardOverlay/>
      </div>
      if campaign.plan.recorded_weeks > 0 {
        <div
          class="record-end"
          aria-hidden="true"
          style.--recorded={campaign.plan.recorded_weeks}
        ></div>
      }
    </div>
  </div>
}

view Headings() {
  live settings = campaign.plan.settings
  live seasons = calendar.seasons(@settings)

  <div class="line" aria-hidden="true">
    <div class="name"></div>
    for span in calendar.runs(@seasons) {
      season = @seasons[span.first]
      <div class="season season-{season.name}" style.--length={span.size()}>
        <span>{season.label}</span>
      </div>
    }
  </div>
  <div class="line" role="row">
    <div class="name muted" role="columnheader">"Week"</div>
    for week in 0..@settings.week_count {
      <div class="week" class.recorded={campaign.plan.is_recorded(week)} role="columnheader">
        <b>"{week + 1} "</b>
        <span>{calendar.day_and_month(calendar.first_day(@settings, week))}</span>
      </div>
    }
  </div>
}

view RowHeading(name: Str) {
  <div class="name" role="rowheader" aria-label={name} data-tip="{name}">
    <span>{words.heading(name)}</span>
  </div>
}

view SensorRow(sensor: Size, row: List<SensorWeek>) {
  live name = campaign.plan.sensors[sensor].name
  live is_down = List.filled_by(row.size, week => campaign.plan.is_at_down_monitor(sensor, week))
  live stays =
    calendar.runs(List.filled_by(row.size, week => (row[week].placement, @is_down[week])))

  <div class="line sensor" role="row">
    <RowHeading name={@name}/>
    for stay in @stays {
      place = words.whereabouts(campaign.plan, sensor, stay.first)
      for week in stay.first..=stay.last {
        entry = row[week]
        cell = Cell { line: sensor, column: week }
        about = if entry.placement.site() is not none {
          "{place}. {entry.shade.label}"
        } else {
          place
        }
        status = if campaign.plan.is_recorded(week) { ". Recorded" } else { "" }
        <div
          id={selection.cell_id(cell)}
          role="gridcell"
          class="cell shade-{entry.shade.name}"
          class.starts={week == stay.first}
          class.ends={week == stay.last}
          aria-label="{@name}, week {week + 1}: {about}{status}"
          aria-selected={selection.block.has(cell)}
          data-tip="{about}"
          on.pointerdown={begin_drag(cell, event)}
          on.pointerenter={if @is_dragging { selection.select(cell, extend: true) }}
          on.pointerup={if event.touch { selection.select(cell) }}
          on.dblclick={selection.select_weeks(sensor, stay)}
        >
          if week == stay.first and entry.shade != :unplanned {
            <span class="place" style.--length={stay.size()}>
              if entry.shade == :no_data {
                <b>"No data "</b>
              } else if @is_down[week] {
                <b>"Down "</b>
              }
              {words.placement_name(campaign.plan, entry.placement)}
            </span>
          }
        </div>
      }
    }
  </div>
}

// A monitor may be down with no sensor there, so one that's marked has a row of its own.
view DownRow(monitor: Site) {
  live is_down = List.filled_by(campaign.plan.week_count(), week => monitor.is_down(week))

  <div class="line monitor" role="row">
    <RowHeading name={monitor.name}/>
    for span in calendar.runs(@is_down).filter(it => @is_down[it.first]) {
      about = "{monitor.name} is down in {span.label()}"
      <div
        class="down shade-down"
        class.short={span.size() < 3}
        role="gridcell"
        aria-label={about}
        data-tip="{about}"
        style.--week={span.first}
        style.--length={span.size()}
      >
        <span>"Down"</span>
      </div>
    }
  </div>
}
