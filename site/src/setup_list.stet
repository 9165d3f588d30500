// What the lists of sensors and of sites have in common.
import fields
import icons { Icon }
import extra/data_table

// Says whether a list's dialog is open, and on which item.
pub helper list_editor<Item: Equal + Owned + Copy>(items: List<Item>, limit: Int) {
  var is_adding = false

  // This is the item itself, since another tab may change its position.
  pub var editing: Item? = none

  pub live is_open = @is_adding or @editing is not none
  pub live is_full = items.size == limit

  // Another tab may change or remove the item, or take the last place.
  task close_if_outdated {
    restart on items

    if not items.any(it => @editing == it) { @editing = none }
    if @is_full { @is_adding = false }
  }

  pub fn open_new() { @is_adding = true }

  pub fn open_at(position: Size) { @editing = items[position] }

  pub fn close() { (@is_adding, @editing) = (false, none) }
}

// `position` is the item's in the plan, and `detail` fills the column beside its name.
pub data Row<Detail> { position: Size, name: Text, detail: Detail }
pub Row<Detail: fields.Fields> is fields.Fields

pub view SetupList<Item: Equal + Owned + Copy, Detail: Owned + Copy + fields.Fields>(
  noun: Str,
  label: Str,
  empty: Str,
  rows: List<Row<Detail>>,
  detail: data_table.Column,
  editor: list_editor<Item>,
  default_sort: Str = "",
) {
  live columns = [
    data_table.column("name", "Name", cell_class: "wrap"),
    detail,
    data_table.actions_column("Edit"),
  ]
  live table =
    data_table.table(rows, row => row.name, @columns, default_sort: default_sort, is_paged: false)

  <section class="panel stack">
    <div class="row">
      <h2>{rows.size.with_noun(noun, "{noun}s")}</h2>
      if editor.is_full {
        <small class="end muted">"That's as many as a plan holds."</small>
      } else {
        <button class="end" on.click={editor.open_new()}>
          <Icon name={icons.plus}/>"Add a {noun}"
        </button>
      }
    </div>
    <data_table.Table table={@table} label={label} empty={empty} cards={false} class="long-table">
      view cell(row, field) {
        if field == "actions" {
          <button
            class="icon small ghost"
            aria-label="Edit the {noun} {row.name}"
            on.click={editor.open_at(row.position)}
          >
            <Icon name={icons.pencil}/>
          </button>
        } else {
          "{@table.cell_text(row, field)}"
        }
      }
    </data_table.Table>
  </section>
}
