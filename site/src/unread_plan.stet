// A saved plan that can't be read may need only a small repair, so it's offered as a file until the
// coordinator discards it.
import browser
import widgets/dialog
import ./campaign { Unread, discard_unread, find_unread }

pub view UnreadPlan() {
  var unread: Unread? = none

  task look {
    restart on campaign.is_unreadable

    @unread = find_unread()
  }

  action discard(found: Unread) {
    skip if running

    is_sure = await dialog.confirm(
      "Discard the plan that couldn't be read?",
      detail: "This can't be undone.",
      accept: "Discard",
      is_destructive: true,
    )
    if is_sure and discard_unread(found) { @unread = find_unread() }
  }

  if @unread is some(found) {
    <div class="alert warning screen-only" style.margin-top="0.9rem">
      <div class="row">
        "A plan that was saved in this browser couldn't be read, and isn't the one shown here."
        <button class="small" on.click={Files.download(File([found.text], "unread-plan.json"))}>
          "Download it"
        </button>
        if not campaign.is_unreadable {
          <button class="small" on.click={discard(found)}>"Discard it"</button>
        }
      </div>
    </div>
  }
}
