// The dialog that adds, changes, merges or removes a site.
import icons { Icon }
import widgets/menus { Menu, MenuItem }
import ./campaign
import ./delhi { DelhiMap, Pin, PinName }
import ./names
import ./positions
import ./questions { confirm_if_unchanged }
import ./rules/sites { Kind, Site, Spot }
import ./setup_dialog { SetupDialog, dialog_form }
import ./words

fn position_of(site: Site) -> Size {
  campaign.plan.sites.find(site) else panic("a site's dialog closes when it changes")
}

// This outlasts the dialog, so that there's still a notice if another tab's change closes that.
action ask_to_merge(site: Site, kept: Site) {
  skip if running

  outages = if site.kind == :monitor {
    " It will be down in each week that either was."
  } else {
    ""
  }

  detail = "{site.name} will be removed, and {kept.name} will get its visits.{outages}"
  if await confirm_if_unchanged("Merge {site.name} into {kept.name}?", detail, "Merge") {
    campaign.change(plan => plan.merge_site(position_of(site), position_of(kept)))
  }
}

// `original` is none for a new site.
pub view SiteDialog(original: Site?, on.close) {
  live others = campaign.plan.sites.filter(site => original != site)
  live form = dialog_form(on.close: on.close())

  var typed = original.map(it => "{it.name}") else ""
  var kind = original?.kind else Kind.neighborhood
  var latitude = original.map(it => "{it.spot.latitude}") else ""
  var longitude = original.map(it => "{it.spot.longitude}") else ""

  fn save() {
    name = names.read_site_name(@typed, @others.map(it => it.name)) catch error {
      return @form.show_problem(error.message)
    }

    spot = positions.read_spot(@latitude, @longitude) catch error {
      return @form.show_problem(error.message)
    }

    site = Site { name, kind: @kind, spot }
    is_allowed = @form.submit(plan => if original is some(was) {
      plan.replace_site(position_of(was), site)
    } else {
      plan.add_site(site)
    })

    // Only a change of kind is ever refused.
    if not is_allowed and original is some(was) { @kind = was.kind }
  }

  fn remove() {
    if original is some(site) { @form.submit(plan => plan.remove_site(position_of(site))) }
  }

  // A merge that would be refused isn't asked about. The dialog closes when its site has gone.
  fn merge(site: Site, kept: Site) {
    @form.clear_problem()
    if @form.rehearse(plan => plan.merge_site(position_of(site), position_of(kept))) {
      ask_to_merge(site, kept)
    }
  }

  <SetupDialog
    noun="site"
    is_new={original is none}
    form={@form}
    on.save={save()}
    on.remove={remove()}
  >
    <div class="pair">
      <label>"Name" <input value={edit @typed}/></label>
      <label>
        "Kind"
        <select value={edit @kind}>
          for choice in Kind.all {
            <option value={choice.name}>{words.kind_name(choice)}</option>
          }
        </select>
      </label>
    </div>
    <SpotFields
      others={@others}
      latitude={edit @latitude}
      longitude={edit @longitude}
      on.point={@form.clear_problem()}
    />
    view actions() {
      site = original else return
      <MergeMenu
        choices={@others.filter(it => it.kind == site.kind)}
        on.choose={merge(site, value)}
      />
    }
  </SetupDialog>
}

view MergeMenu(choices: List<Site>, on.choose: Site) {
  if choices.is_empty() { return }

  <Menu class="ghost">
    view label() { "Merge into" <Icon name={icons.chevron_down}/> }
    for site in names.alphabetical(choices, it => it.name) key site.name {
      <MenuItem on.click={on.choose(site)}>{site.name}</MenuItem>
    }
  </Menu>
}

view SpotFields(others: List<Site>, edit latitude: Text, edit longitude: Text, on.point) {
  live here: Spot? = positions.read_spot(@latitude, @longitude) catch _ { none }

  fn point_at(event: PointerEvent) {
    spot = delhi.spot_at(event.x / event.width, event.y / event.height) else return
    (@latitude, @longitude) = ("{spot.latitude}", "{spot.longitude}")
    on.point()
  }

  <div class="locator" role="presentation" on.click={point_at(event)}>
    <DelhiMap aria-label="Where the site is">
      for other in others key other.name { <Pin site={other} week={none} class="shade-empty"/> }
      if @here is some(spot) { <PinName name="Here" spot={spot}/> }
    </DelhiMap>
  </div>
  <div class="pair">
    <label>
      "Latitude" <input inputmode="decimal" placeholder="28.614" value={edit @latitude}/>
    </label>
    <label>
      "Longitude" <input inputmode="decimal" placeholder="77.209" value={edit @longitude}/>
    </label>
  </div>
}
