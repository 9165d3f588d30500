import ./sensor_list { SensorList }
import ./settings_form { SettingsForm }
import ./site_list { SiteList }

pub view SetupTab() {
  <div class="panels">
    <SettingsForm/>
    <SensorList/>
    <SiteList/>
  </div>
}
