// The controls that send the selected sensors somewhere.
import icons { Icon }
import text_search
import widgets/combobox { Combobox }
import ./campaign
import ./rules/destinations { Destination }
import ./rules/sites { name_key }
import ./selection

var search = ""

// Moves the focus to the search field, which starts with `typed`.
pub fn start_search(typed: Str) {
  @search = typed
  Window.focus("destination")
  Window.click_match("#destination", 0)
}

fn pick(destination: Destination) {
  selection.assign(destination.placement)
  leave()
}

fn leave() {
  @search = ""
  Window.focus("board")
}

// Enter picks the first, so the name that's typed comes first, and then those that start with it.
fn matching(offered: [Destination], typed: Str) -> List<Destination> {
  // A place's whole name leads to that place, whatever the others are called.
  claim if offered.any(it => name_key(it.name) == name_key(typed)) {
    result.size > 0 and name_key(result[0].name) == name_key(typed)
  }

  key = name_key(typed)
  named = offered.filter(it => name_key(it.name) == key)
  others = offered.filter(it => text_search.contains(it.name, typed) and not named.has(it))
  named + others.sorted_by(it => not text_search.fold(it.name).starts_with(text_search.fold(typed)))
}

pub view Picker() {
  live block = selection.block
  live offered = destinations.destinations(campaign.traced, @block.top, @block.bottom, @block.left)
  live matches = matching(@offered, @search.trim())

  <div class="picker">
    <Scope/>
    <div>
      <Combobox
        id="destination"
        aria-label="Send to"
        placeholder="Choose a site…"
        text={@search}
        options={@matches}
        mode={:auto_highlight}
        on.input={@search = value}
        on.pick={pick(value)}
        on.keydown.escape={leave()}
      >
        view heading(option, at) {
          if @matches.get(at - 1)?.purpose != option.purpose {
            <div class="purpose">{option.purpose.heading}</div>
          }
        }
        view row(option) {
          <span class="option">"{option.name} "<small class="muted">{option.note}</small></span>
        }
      </Combobox>
    </div>
    <button on.click={selection.assign(:unplanned)}><Icon name={icons.eraser}/>"Clear"</button>
  </div>
}

// Says what's selected. Its buttons do for a finger what dragging does for a mouse.
view Scope() {
  live block = selection.block
  live who = if @block.top == @block.bottom {
    "{campaign.plan.sensors[@block.top].name}"
  } else {
    "{@block.bottom - @block.top + 1} sensors"
  }

  <strong class="scope">"Send {@who} for {selection.weeks.label()}"</strong>
  <div class="lengths">
    <button
      class="icon small ghost"
      aria-label="One week fewer"
      data-tip="One week fewer"
      disabled={@block.left == @block.right}
      on.click={selection.lengthen(-1)}
    >
      <Icon name={icons.minus}/>
    </button>
    <button
      class="icon small ghost"
      aria-label="One week more"
      data-tip="One week more"
      disabled={@block.right + 1 == campaign.plan.week_count()}
      on.click={selection.lengthen(1)}
    >
      <Icon name={icons.plus}/>
    </button>
  </div>
}
