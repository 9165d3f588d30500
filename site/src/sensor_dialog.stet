// The dialog that adds, renames or removes a sensor.
import ./campaign
import ./names
import ./setup_dialog { SetupDialog, dialog_form }

fn position_of(name: Str) -> Size {
  campaign.plan.sensors.find_where(it => it.name == name)
    else panic("a sensor's dialog closes when it goes")
}

// `original` is the sensor's name, or none for a new one.
pub view SensorDialog(original: Text?, on.close) {
  live form = dialog_form(on.close: on.close())

  var typed: Text = original else ""

  fn save() {
    taken = campaign.plan.sensors.map(it => it.name).filter(it => original != it)
    name = names.read_name(@typed, taken) catch error { return @form.show_problem(error.message) }

    @form.submit(plan => if original is some(was) {
      plan.rename_sensor(position_of(was), name)
    } else {
      plan.add_sensor(name)
    })
  }

  fn remove() {
    if original is some(name) { @form.submit(plan => plan.remove_sensor(position_of(name))) }
  }

  <SetupDialog
    noun="sensor"
    is_new={original is none}
    form={@form}
    on.save={save()}
    on.remove={remove()}
  >
    <label>"Name" <input value={edit @typed}/></label>
  </SetupDialog>
}
