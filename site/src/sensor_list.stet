// The campaign's sensors.
import extra/data_table
import ./campaign
import ./rules/plan { max_sensors }
import ./sensor_dialog { SensorDialog }
import ./setup_list { Row, SetupList, list_editor }

// A sensor is known by its name, so that its dialog stays open if another tab changes its weeks.
live names = campaign.plan.sensors.map(it => Text(it.name))

live rows = List.filled_by(@names.size, position => Row {
  position,
  name: @names[position],
  detail: Int(campaign.board[position].count(it => it.placement.site() is not none)),
})

pub view SensorList() {
  live editor = list_editor(@names, max_sensors)

  <SetupList
    noun="sensor"
    label="Sensors"
    empty="There are no sensors yet."
    rows={@rows}
    detail={data_table.column("detail", "Weeks at a site")}
    editor={@editor}
  />
  if @editor.is_open {
    <SensorDialog original={@editor.editing} on.close={@editor.close()}/>
  }
}
