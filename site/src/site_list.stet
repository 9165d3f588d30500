// The campaign's neighborhoods and monitors.
import extra/data_table
import ./campaign
import ./names
import ./rules/plan { max_sites }
import ./setup_list { Row, SetupList, list_editor }
import ./site_dialog { SiteDialog }
import ./words

live sites = campaign.plan.sites

live rows = names.alphabetical(List.filled_by(@sites.size, row_for), row => row.name)

fn row_for(position: Size) -> Row<Text> {
  Row { position, name: @sites[position].name, detail: words.kind_name(@sites[position].kind) }
}

pub view SiteList() {
  live editor = list_editor(@sites, max_sites)

  <SetupList
    noun="site"
    label="Sites"
    empty="There are no sites yet. Start with a reference monitor."
    rows={@rows}
    detail={data_table.column("detail", "Kind", cell_class: "wrap")}
    editor={@editor}
    default_sort="-detail"
  />
  if @editor.is_open {
    <SiteDialog original={@editor.editing} on.close={@editor.close()}/>
  }
}
