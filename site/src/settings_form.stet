// The limits that a plan is judged by, and its dates. Each takes effect as its field is left.
import time { Date }
import widgets/toasts
import ./campaign
import ./rules/calendar { Season }
import ./rules/plan { AgeLimit, LinkLimit, SeasonGoal, Settings, StartDate, WeekCount }

table Limit   | label: Str                            | subject: Str               | most: Int {
  max_age     | "Allowed age, in weeks"               | "The allowed age"          | 26
  max_links   | "Allowed links"                       | "The limit on links"       | 6
  season_goal | "Covered weeks needed in each season" | "The goal for each season" | 8
  week_count  | "Length, in weeks"                    | "The length"               | 52
}

// It's none if the number is out of range.
fn with_limit(settings: Settings, limit: Limit, number: Int) -> Settings? {
  match limit {
    :max_age => Settings { ..settings, max_age: try AgeLimit.of(number) }
    :max_links => Settings { ..settings, max_links: try LinkLimit.of(number) }
    :season_goal => Settings { ..settings, season_goal: try SeasonGoal.of(number) }
    :week_count => Settings { ..settings, week_count: try WeekCount.of(number) }
  }
}

fn set_limit(limit: Limit, typed: Str) {
  if typed.to_int() is some(number)
      and with_limit(campaign.plan.settings, limit, number) is some(settings) {
    campaign.change(plan => plan.change_settings(settings))
  } else {
    toasts.show("{limit.subject} has to be a whole number from 1 to {limit.most}.", kind: :warning)
  }
}

pub view SettingsForm() {
  live settings = campaign.plan.settings
  live seasons = Season.all.map(season => "{season.label} is {season.months}.").join(" ")

  <section class="panel stack">
    <h2>"Rules and dates"</h2>
    <LimitField id="max-age" limit={:max_age} current={@settings.max_age}>
      "It's counted from the check at the monitor, however many sensors pass it on."
    </LimitField>
    <LimitField id="max-links" limit={:max_links} current={@settings.max_links}>
      "With 1, only a monitor will do. With 2, so will a sensor that has been to one."
    </LimitField>
    <LimitField id="season-goal" limit={:season_goal} current={@settings.season_goal}>
      {@seasons}
    </LimitField>
    <StartField key={@settings.start}/>
    <LimitField id="week-count" limit={:week_count} current={@settings.week_count}>
      "Weeks that are cut off are kept, in case you want them back."
    </LimitField>
  </section>
}

// Its children are the hint. It reads the entry as text, so that every refusal is in our own words.
view LimitField(limit: Limit, current: Int, children: view(), ...input) {
  <label>
    {limit.label}
    <input
      type="number"
      min="1"
      max={limit.most}
      value="{current}"
      on.change={set_limit(limit, value)}
      ...
    />
    <small>children()</small>
  </label>
}

// A date field reports each half-typed date, so this one keeps them to itself until it's left.
view StartField() {
  var draft: Date? = campaign.plan.settings.start

  fn finish() {
    if @draft is some(date) and StartDate.of(date) is some(start) {
      campaign.change(plan => plan.change_settings(Settings { ..plan.settings, start }))
    } else {
      toasts.show("The first day has to be a date from 2000 to 2100.", kind: :warning)
    }

    @draft = campaign.plan.settings.start
  }

  <label>
    "First day"
    <input
      id="start"
      type="date"
      value={edit @draft}
      on.blur={finish()}
      on.keydown.enter={finish()}
    />
    <small>"Sensors are moved on this day of each week."</small>
  </label>
}
