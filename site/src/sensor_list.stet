// The campaign's sensors, and the dialog that adds, renames or removes one.
import fields
import icons { Icon }
import extra/data_table
import widgets/dialog { Dialog }
import ./campaign
import ./names { NameError }
import ./rules/plan { max_sensors }

data Row { position: Size, name: Text, weeks_out: Int }
Row is fields.Fields

live sensors = campaign.plan.sensors

live rows = List.filled_by(@sensors.size, position => Row {
  position,
  name: @sensors[position].name,
  weeks_out: campaign.board[position].count(it => it.placement is :at(_)),
})

pub view SensorList() {
  // For a new sensor, this is the position after the last.
  var editing: Size? = none

  live columns = [
    data_table.column("name", "Name"),
    data_table.column("weeks_out", "Weeks at a site"),
    data_table.actions_column("Edit"),
  ]
  live table = data_table.table(@rows, row => row.name, @columns, is_paged: false)

  // If another tab changes the plan, the position may no longer be the same sensor's.
  task close_if_outdated {
    restart on @sensors

    @editing = none
  }

  <section class="panel stack">
    <div class="row">
      <h2>{@sensors.size.with_noun("sensor", "sensors")}</h2>
      if @sensors.size < max_sensors {
        <button class="end" on.click={@editing = @sensors.size}>
          <Icon name={icons.plus}/>"Add a sensor"
        </button>
      } else {
        <small class="end muted">"That's as many as a plan holds."</small>
      }
    </div>
    <data_table.Table
      table={@table}
      label="Sensors"
      empty="There are no sensors yet."
      cards={false}
      class="long-table"
    >
      view cell(row, field) {
        if field == "actions" {
          <button
            class="icon small ghost"
            aria-label="Edit the sensor {row.name}"
            on.click={@editing = row.position}
          >
            <Icon name={icons.pencil}/>
          </button>
        } else {
          "{@table.cell_text(row, field)}"
        }
      }
    </data_table.Table>
  </section>
  if @editing is some(position) {
    <SensorDialog position={position} on.close={@editing = none}/>
  }
}

view SensorDialog(position: Size, on.close) {
  live is_new = position >= @sensors.size
  live title = if @is_new { "New sensor" } else { "Edit sensor" }

  var typed = @sensors.get(position).map(it => "{it.name}") else ""
  var problem: NameError? = none

  fn save() {
    var taken = @sensors.map(it => it.name)
    if not @is_new { _ = taken.remove(position) }
    name = names.read_name(@typed, taken) catch error {
      @problem = error
      return
    }

    campaign.change(plan => if @is_new {
      plan.add_sensor(name)
    } else {
      plan.rename_sensor(position, name)
    })

    on.close()
  }

  fn remove() {
    campaign.change(plan => plan.remove_sensor(position))
    on.close()
  }

  <Dialog aria-label={@title} on.close={on.close()}>
    <form on.submit={save()}>
      <h2>{@title}</h2>
      <label>"Name" <input value={edit @typed} on.input={@problem = none}/></label>
      if @problem is some(problem) { <p class="danger" role="alert">{problem.message}</p> }
      <footer>
        if not @is_new {
          <button type="button" class="ghost danger" on.click={remove()}>"Remove"</button>
        }
        <button type="button" on.click={on.close()}>"Cancel"</button>
        <button class="primary">"Save"</button>
      </footer>
    </form>
  </Dialog>
}
