// The moving list for one week.
import browser
import icons { Icon }
import time
import extra/data_table
import widgets/toasts
import ./campaign
import ./errands
import ./exports
import ./moves_map { MovesMap }
import ./today { current_date }
import ./words

var today = current_date()
var chosen_week: Int? = none

live next_due = time.days_between(campaign.plan.settings.start, @today).ceil_div(7)
live final_week = Int(campaign.plan.week_count())
live week = (@chosen_week else @next_due).clamp(0, @final_week)
live list = errands.errands_for(campaign.traced, @week)

action copy_message() {
  skip if running

  if await Clipboard.write(errands.message(campaign.traced, @week)) {
    toasts.show("The list is copied.", kind: :success)
  } else {
    toasts.show("This browser wouldn't copy it.", kind: :error)
  }
}

pub view MovesTab() {
  // The page may be left open for weeks.
  task follow_date {
    loop {
      @today = current_date()
      await Window.wait_for(["focus", "visibilitychange"])
    }
  }

  <div class="with-side">
    <section class="panel stack">
      <Controls/>
      <h2>"{errands.title(campaign.traced, @week)}: {@list.size.with_noun("move", "moves")}"</h2>
      <ErrandTable/>
      <StayingPut/>
    </section>
    <aside class="panel" aria-label="Routes"><MovesMap week={@week}/></aside>
  </div>
}

view Controls() {
  <div class="row screen-only">
    <button
      class="icon"
      aria-label="Earlier week"
      disabled={@week == 0}
      on.click={@chosen_week = @week - 1}
    >
      <Icon name={icons.chevron_left}/>
    </button>
    <select aria-label="Week" style.width="auto" value={@week} on.change={@chosen_week = value}>
      for option in 0..=@final_week {
        <option value="{option}">{errands.title(campaign.traced, option)}</option>
      }
    </select>
    <button
      class="icon"
      aria-label="Later week"
      disabled={@week == @final_week}
      on.click={@chosen_week = @week + 1}
    >
      <Icon name={icons.chevron_right}/>
    </button>
    <div class="row end">
      <button class="ghost" disabled={@list.is_empty()} on.click={copy_message()}>
        <Icon name={icons.clipboard}/>"Copy as a message"
      </button>
      <button class="ghost" on.click={Window.print()}><Icon name={icons.printer}/>"Print"</button>
      <button
        class="ghost"
        on.click={Files.download(File([exports.moving_lists(campaign.traced)], "moving-lists.csv"))}
      >
        <Icon name={icons.download}/>"All weeks (CSV)"
      </button>
    </div>
  </div>
}

view ErrandTable() {
  live columns = [
    data_table.column("sensor", "Sensor", cell_class: "wrap"),
    data_table.column("from", "Collect from", cell_class: "wrap"),
    data_table.column("to", "Take to", cell_class: "wrap"),
    data_table.column("job", "What to do", cell_class: "wrap"),
    data_table.column("km", "Straight line"),
  ]
  live table = data_table.table(@list, errand => errand.sensor, @columns, is_paged: false)

  <data_table.Table table={@table} label="Moves" empty="No sensor has to move this week.">
    view cell(errand, field) {
      match field {
        "km" => if errand.km is some(km) { "{km.to_fixed(1)} km" } else { "–" }
        else => "{@table.cell_text(errand, field)}"
      }
    }
  </data_table.Table>
}

fn staying_put() -> List<Text> {
  var staying = List<Text>()
  for position, sensor in campaign.plan.sensors {
    site = campaign.plan.site_of(position, @week) else continue
    if campaign.plan.site_of(position, @week - 1) == site {
      staying.push("{sensor.name} at {words.site_name(campaign.plan, site)}")
    }
  }

  staying
}

view StayingPut() {
  live staying = staying_put()

  if not @staying.is_empty() {
    <p class="staying muted">"Staying put: {@staying.join(", ")}."</p>
  }
}
