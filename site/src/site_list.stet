// The campaign's neighborhoods and monitors.
import fields
import icons { Icon }
import locale
import extra/data_table
import ./campaign
import ./rules/plan { max_sites }
import ./rules/sites { Site }
import ./site_dialog { SiteDialog }
import ./words

data Row { position: Size, name: Text, kind: Text }
Row is fields.Fields

live sites = campaign.plan.sites

live rows = rows_by_name(@sites)

// Ties keep this order. If the table sorted by name too, it would number its headings.
fn rows_by_name(places: [Site]) -> List<Row> {
  var found = List.filled_by(places.size, position => Row {
    position,
    name: places[position].name,
    kind: words.kind_name(places[position].kind),
  })

  locale.sort_by(edit found, row => row.name)
  found
}

pub view SiteList() {
  var is_adding = false

  // This is the whole site, since another tab may change its position.
  var editing: Site? = none

  live columns = [
    data_table.column("name", "Name", cell_class: "wrap"),
    data_table.column("kind", "Kind", cell_class: "wrap"),
    data_table.actions_column("Edit"),
  ]
  live table =
    data_table.table(@rows, row => row.name, @columns, default_sort: "-kind", is_paged: false)

  // Another tab may change or remove the site, or take the last place.
  task close_if_outdated {
    restart on @sites

    if not @sites.any(it => @editing == it) { @editing = none }
    if @sites.size == max_sites { @is_adding = false }
  }

  <section class="panel stack">
    <div class="row">
      <h2>{@sites.size.with_noun("site", "sites")}</h2>
      if @sites.size < max_sites {
        <button class="end" on.click={@is_adding = true}>
          <Icon name={icons.plus}/>"Add a site"
        </button>
      } else {
        <small class="end muted">"That's as many as a plan holds."</small>
      }
    </div>
    <data_table.Table
      table={@table}
      label="Sites"
      empty="There are no sites yet. Start with a reference monitor."
      cards={false}
      class="long-table"
    >
      view cell(row, field) {
        if field == "actions" {
          <button
            class="icon small ghost"
            aria-label="Edit the site {row.name}"
            on.click={@editing = @sites[row.position]}
          >
            <Icon name={icons.pencil}/>
          </button>
        } else {
          "{@table.cell_text(row, field)}"
        }
      }
    </data_table.Table>
  </section>
  if @is_adding {
    <SiteDialog original={none} on.close={@is_adding = false}/>
  }
  if @editing is some(site) { <SiteDialog original={site} on.close={@editing = none}/> }
}
