import icons { Icon }
import widgets/tooltips
import ./plan_tab { PlanTab }
import ./summary { Summary }

view Page() {
  <div class="app">
    <header>
      <span class="logo"><Icon name={icons.wind}/></span>
      <hgroup>
        <h1>"Air Sensor Rotation"</h1>
        <p>"Move a few sensors around Delhi, and keep every reading traceable."</p>
      </hgroup>
    </header>
    <main>
      <div class="overview"><Summary/></div>
      <PlanTab/>
    </main>
    <tooltips.Tooltips/>
  </div>
}
