// The campaign's sensors.
import fields
import icons { Icon }
import extra/data_table
import ./campaign
import ./rules/plan { max_sensors }
import ./sensor_dialog { SensorDialog }

data Row { name: Text, weeks_out: Int }
Row is fields.Fields

live sensors = campaign.plan.sensors

live rows = List.filled_by(@sensors.size, position => Row {
  name: @sensors[position].name,
  weeks_out: campaign.board[position].count(it => it.placement.site() is not none),
})

pub view SensorList() {
  var is_adding = false

  // This is a name, since another tab may change the sensor's position.
  var editing: Text? = none

  live columns = [
    data_table.column("name", "Name", cell_class: "wrap"),
    data_table.column("weeks_out", "Weeks at a site"),
    data_table.actions_column("Edit"),
  ]
  live table = data_table.table(@rows, row => row.name, @columns, is_paged: false)

  // Another tab may remove the sensor, or take the last place.
  task close_if_outdated {
    restart on @sensors

    if not @sensors.any(it => @editing == it.name) { @editing = none }
    if @sensors.size == max_sensors { @is_adding = false }
  }

  <section class="panel stack">
    <div class="row">
      <h2>{@sensors.size.with_noun("sensor", "sensors")}</h2>
      if @sensors.size < max_sensors {
        <button class="end" on.click={@is_adding = true}>
          <Icon name={icons.plus}/>"Add a sensor"
        </button>
      } else {
        <small class="end muted">"That's as many as a plan holds."</small>
      }
    </div>
    <data_table.Table
      table={@table}
      label="Sensors"
      empty="There are no sensors yet."
      cards={false}
      class="long-table"
    >
      view cell(row, field) {
        if field == "actions" {
          <button
            class="icon small ghost"
            aria-label="Edit the sensor {row.name}"
            on.click={@editing = row.name}
          >
            <Icon name={icons.pencil}/>
          </button>
        } else {
          "{@table.cell_text(row, field)}"
        }
      }
    </data_table.Table>
  </section>
  if @is_adding {
    <SensorDialog original={none} on.close={@is_adding = false}/>
  }
  if @editing is some(name) {
    <SensorDialog original={name} on.close={@editing = none}/>
  }
}
