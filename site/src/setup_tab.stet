import ./sensor_list { SensorList }
import ./settings_form { SettingsForm }
import ./site_list { SiteList }

pub view SetupTab() {
  <div class="columns" style.--column-width="21rem" style.--gap="1rem" style.align-items="start">
    <SettingsForm/>
    <SensorList/>
    <SiteList/>
  </div>
}
