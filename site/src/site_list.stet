// The campaign's neighborhoods and monitors.
import fields
import icons { Icon }
import extra/data_table
import ./campaign
import ./rules/plan { max_sites }
import ./site_dialog { SiteDialog }
import ./words

data Row { position: Size, name: Text, kind: Text }
Row is fields.Fields

live sites = campaign.plan.sites

live rows = List.filled_by(@sites.size, position => Row {
  position,
  name: @sites[position].name,
  kind: words.kind_name(@sites[position].kind),
})

pub view SiteList() {
  // For a new site, this is the position after the last.
  var editing: Size? = none

  live columns = [
    data_table.column("name", "Name"), data_table.column("kind", "Kind"),
    data_table.actions_column("Edit"),
  ]
  live table =
    data_table.table(@rows, row => row.name, @columns, default_sort: "-kind,name", is_paged: false)

  // If another tab changes the plan, the position may no longer be the same site's.
  task close_if_outdated {
    restart on @sites

    @editing = none
  }

  <section class="panel stack">
    <div class="row">
      <h2>{@sites.size.with_noun("site", "sites")}</h2>
      if @sites.size < max_sites {
        <button class="end" on.click={@editing = @sites.size}>
          <Icon name={icons.plus}/>"Add a site"
        </button>
      } else {
        <small class="end muted">"That's as many as a plan holds."</small>
      }
    </div>
    <data_table.Table
      table={@table}
      label="Sites"
      empty="There are no sites yet. Start with a reference monitor."
      cards={false}
      class="long-table"
    >
      view cell(row, field) {
        if field == "actions" {
          <button
            class="icon small ghost"
            aria-label="Edit the site {row.name}"
            on.click={@editing = row.position}
          >
            <Icon name={icons.pencil}/>
          </button>
        } else {
          "{@table.cell_text(row, field)}"
        }
      }
    </data_table.Table>
  </section>
  if @editing is some(position) {
    <SiteDialog position={position} on.close={@editing = none}/>
  }
}
