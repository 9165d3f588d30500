// The block of sensors and weeks that's selected on the board. A cell's line is a sensor, and its
// column is a week.
import extra/data_table/cells { Block, Cell, Move }
import ./campaign
import ./rules/calendar { Span }
import ./rules/plan { Placement }
import ./rules/ranges { Change, Range }

// These are opposite corners. They may be off the board if the plan has shrunk since.
var fixed_corner = first_trouble()
var moving_corner = first_trouble()

live last_cell = Cell {
  line: max(campaign.plan.sensors.size - 1, 0),
  column: campaign.plan.week_count() - 1,
}

pub live cursor = on_board(@moving_corner)
pub live block = Block.between(on_board(@fixed_corner), @cursor)
pub live weeks = Span { first: @block.left, last: @block.right }
live range = Range { first_sensor: @block.top, last_sensor: @block.bottom, weeks: @weeks }

// What the board has at the cursor. It's none if there are no sensors.
pub live entry = campaign.board.get(@cursor.line).map(row => row[@cursor.column])

fn first_trouble() -> Cell {
  lapse = campaign.lapses.first() else return Cell { line: 0, column: 0 }
  Cell { line: lapse.sensor, column: lapse.weeks.first }
}

fn on_board(cell: Cell) -> Cell {
  Cell { line: min(cell.line, @last_cell.line), column: min(cell.column, @last_cell.column) }
}

pub fn select(cell: Cell, extend: Bool = false) {
  @moving_corner = cell
  if not extend { @fixed_corner = cell }
}

pub fn select_weeks(sensor: Size, span: Span) {
  @fixed_corner = Cell { line: sensor, column: span.last }
  @moving_corner = Cell { line: sensor, column: span.first }
}

pub fn move(direction: Move, extend: Bool) {
  select(@cursor.after(direction, @last_cell, 5), extend: extend)
  scroll_to_cursor()
}

pub fn cell_id(cell: Cell) -> HtmlName { "cell-{cell.line}-{cell.column}" }

pub fn scroll_to_cursor() { Window.scroll_into_view(cell_id(@cursor)) }

// Adds weeks to the end of the selection, or takes them off.
pub fn lengthen(change: Int) {
  was = copy @block
  @moving_corner = Cell { line: was.top, column: was.left }
  @fixed_corner = Cell { line: was.bottom, column: max(was.left, was.right + change) }
}

// What the plan has in the selected cells.
pub fn placements() -> List<Placement> {
  campaign.plan.sensors[@block.top..@block.bottom + 1].flat_map(
    sensor => sensor.weeks[@block.left..@block.right + 1]
  )
}

pub fn apply(change: Change) -> ignorable Bool {
  chosen = copy @range
  campaign.change(plan => ranges.apply(edit plan, chosen, change))
}

pub fn assign(placement: Placement) { apply(:send(placement)) }
