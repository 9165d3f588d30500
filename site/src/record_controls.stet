// Says where the record ends, and records or reopens the week at the cursor.
import icons { Icon }
import ./campaign
import ./questions { confirm_if_unchanged }
import ./rules/calendar
import ./today { current_date }

action record_through(week: Size) {
  skip if running

  settings = copy campaign.plan.settings
  if not calendar.is_over(settings, week, current_date()) {
    question = "Week {week + 1} isn't over yet. Record it anyway?"
    detail = "Week {week + 1} is {calendar.week_dates(settings, week)}. "
      + "Recording says that every week up to its end happened as the board shows."
    if not await confirm_if_unchanged(question, detail, "Record") { return }
  }

  campaign.change(plan => plan.record_through(week))
}

action reopen_from(week: Size) {
  skip if running

  detail = "Week {week + 1} and any later ones will be planned again, and can be changed."
  if await confirm_if_unchanged("Reopen from week {week + 1}?", detail, "Reopen") {
    campaign.change(plan => plan.reopen_from(week))
  }
}

pub view RecordControls(week: Size) {
  live count = campaign.plan.recorded_weeks
  live is_recorded = campaign.plan.is_recorded(week)

  <div class="row record-controls" role="group" aria-label="Record">
    <span class="muted">
      if @count == 0 { "Nothing is recorded." } else { "Recorded through week {@count}." }
    </span>
    <button
      class="small"
      on.click={if @is_recorded { reopen_from(week) } else { record_through(week) }}
    >
      <Icon name={if @is_recorded { icons.lock_open } else { icons.lock }}/>
      if @is_recorded { "Reopen from week {week + 1}" } else { "Record through week {week + 1}" }
    </button>
  </div>
}
