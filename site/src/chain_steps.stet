import ./campaign
import ./rules/chains { Chain }
import ./rules/verdicts { Verdict }
import ./words

// Lists a chain's comparisons, from the monitor on.
pub view ChainSteps(chain: Chain) {
  <ol class="steps">
    for position, link in chain.links key position {
      <li>
        <span>
          <b>"Week {link.week + 1}: "</b>{words.comparison(campaign.plan, chain, position)}
        </span>
      </li>
    }
  </ol>
}

pub view VerdictBadge(verdict: Verdict) {
  <span
    class="badge"
    class.success={verdict is :trusted(_)}
    class.danger={verdict.shade() == :untrusted}
  >
    {words.headline(verdict)}
  </span>
}
