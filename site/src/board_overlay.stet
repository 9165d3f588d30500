// What's drawn over the board's cells: the selection, and the chain of the week at the cursor.
import ./campaign
import ./rules/chains { Chain }
import ./selection

pub view BoardOverlay() {
  live block = selection.block
  live sensor_count = campaign.plan.sensors.size

  entry = selection.entry else return

  <div class="overlay" aria-hidden="true" style.--sensors={@sensor_count}>
    <div
      class="selected"
      style.--sensor={@block.top}
      style.--week={@block.left}
      style.--height={@block.bottom - @block.top + 1}
      style.--length={selection.weeks.size()}
    ></div>
    if entry.verdict.chain() is some(chain) {
      <svg viewBox="0 0 {campaign.plan.week_count()} {@sensor_count}" preserveAspectRatio="none">
        <path
          class="thread"
          class.broken={entry.verdict is not :trusted(_)}
          d={thread(chain, selection.cursor.column)}
        />
      </svg>
      for position, link in chain.links key position {
        <span class="knot" style.--sensor={link.sensor} style.--week={link.week}>
          <b>{position + 1}</b>
        </span>
      }
    }
  </div>
}

// The line runs along each sensor's row, and crosses to the next in the week that they meet. A cell
// is one unit each way, and the line keeps to its bottom right corner, clear of the names.
fn thread(chain: Chain, week: Size) -> Text {
  steps = chain.links[1..].map(link => "H{link.week}.85 V{link.sensor}.85 ").join("")
  "M{chain.monitor_week()}.85 {chain.links[0].sensor}.85 {steps}H{week}.85"
}
