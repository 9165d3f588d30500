// The limits that a plan is judged by, and its dates. Each takes effect as its field is left.
import time { Date }
import widgets/toasts
import ./campaign
import ./rules/calendar { Season }
import ./rules/plan { StartDate }

pub view SettingsForm() {
  live settings = campaign.plan.settings
  live seasons = Season.all.map(season => "{season.label} is {season.months}.").join(" ")

  <section class="panel stack">
    <h2>"Rules and dates"</h2>
    <label>
      "Allowed age, in weeks"
      <input
        id="max-age"
        type="number"
        min="1"
        max="26"
        value={@settings.max_age}
        on.change={campaign.change(plan => plan.settings.max_age = value)}
      />
      <small>"It's counted from the check at the monitor, however many sensors pass it on."</small>
    </label>
    <label>
      "Allowed links"
      <input
        id="max-links"
        type="number"
        min="1"
        max="6"
        value={@settings.max_links}
        on.change={campaign.change(plan => plan.settings.max_links = value)}
      />
      <small>
        "With 1, only a monitor will do. With 2, so will a sensor that has been to one."
      </small>
    </label>
    <label>
      "Covered weeks needed in each season"
      <input
        id="season-goal"
        type="number"
        min="1"
        max="8"
        value={@settings.season_goal}
        on.change={campaign.change(plan => plan.settings.season_goal = value)}
      />
      <small>{@seasons}</small>
    </label>
    <StartField key={@settings.start}/>
    <label>
      "Length, in weeks"
      <input
        id="week-count"
        type="number"
        min="1"
        max="52"
        value={@settings.week_count}
        on.change={campaign.change(plan => plan.settings.week_count = value)}
      />
      <small>"Weeks that are cut off are kept, in case you want them back."</small>
    </label>
  </section>
}

// A date field reports each half-typed date, so this one keeps them to itself until it's left.
view StartField() {
  var draft: Date? = campaign.plan.settings.start

  fn finish() {
    if @draft is some(date) and StartDate.of(date) is some(start) {
      campaign.change(plan => plan.settings.start = start)
    } else {
      @draft = campaign.plan.settings.start
      toasts.show("The first day has to be a date from 2000 to 2100.", kind: :warning)
    }
  }

  <label>
    "First day"
    <input
      id="start"
      type="date"
      value={edit @draft}
      on.blur={finish()}
      on.keydown.enter={finish()}
    />
    <small>"Sensors are moved on this day of each week."</small>
  </label>
}
