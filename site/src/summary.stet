// The figures that say how good the plan is.
import ./campaign
import ./rules/coverage

pub view Summary() {
  live complete = coverage.complete_count(campaign.reports)
  live untrusted = campaign.weeks_drawn_as(:untrusted)

  <dl class="summary">
    <div>
      <dt>"Neighborhoods with every season"</dt>
      <dd class.warning={@complete < campaign.reports.size}>
        "{@complete} of {campaign.reports.size}"
      </dd>
    </div>
    <div>
      <dt>"Covered weeks ({coverage.recorded_covered_weeks(campaign.reports)} recorded)"</dt>
      <dd>{coverage.covered_weeks(campaign.reports)}</dd>
    </div>
    <div><dt>"Untrusted sensor-weeks"</dt><dd class.danger={@untrusted > 0}>{@untrusted}</dd></div>
    <div><dt>"Unplanned sensor-weeks"</dt><dd>{campaign.weeks_drawn_as(:unplanned)}</dd></div>
  </dl>
}
