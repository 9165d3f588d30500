// The panel beside the board, which explains the selected week.
import ./campaign
import ./chain_steps { ChainSteps, VerdictBadge }
import ./rules/calendar
import ./rules/stakes
import ./rules/verdicts { SensorWeek }
import ./selection
import ./words

pub view Inspector(entry: SensorWeek) {
  live sensor = selection.cursor.line
  live week = selection.cursor.column
  live at_stake = stakes.weeks_at_stake(campaign.traced, @sensor, @week)

  <div class="inspector stack" aria-live="polite">
    <div>
      <div class="row">
        <h2>"{campaign.plan.sensors[@sensor].name}, week {@week + 1}"</h2>
        <span class="end"><VerdictBadge verdict={entry.verdict}/></span>
      </div>
      <small class="muted">
        "{words.whereabouts(campaign.plan, @sensor, @week)} · "
        {calendar.week_dates(campaign.plan.settings, @week)}
      </small>
    </div>
    <p class="explanation">{words.explanation(campaign.plan, entry.verdict, @week)}</p>
    if entry.verdict.chain() is some(chain) { <ChainSteps chain={chain}/> }
    if @at_stake is some(count) {
      lost = count.with_noun("covered week is", "covered weeks are")
      <p class="stake warning">"If this visit is missed, {lost} lost."</p>
    }
  </div>
}
