// What the dialogs for a sensor and for a site have in common.
import widgets/dialog { Dialog }
import ./campaign
import ./rules/plan { Plan, Refusal }
import ./words

// Makes a dialog's edits, and keeps the reason that the last one wasn't made.
pub helper dialog_form(on.close) {
  pub var problem = ""

  pub fn show_problem(message: Str) { @problem = message }

  pub fn clear_problem() { @problem = "" }

  pub fn close() { on.close() }

  // Makes the edit and closes the dialog, which stays open if another tab got there first. It
  // returns false if the edit is refused.
  pub fn submit(make_change: fn(edit Plan) fails Refusal) -> ignorable Bool {
    show_any_refusal(() => if campaign.try_change(make_change) { close() })
  }

  // Tries the edit on a copy of the plan. It returns false if the edit is refused.
  pub fn rehearse(make_change: fn(edit Plan) fails Refusal) -> Bool {
    var trial = copy campaign.plan
    show_any_refusal(() => make_change(edit trial))
  }

  fn show_any_refusal(attempt: fn() fails Refusal) -> Bool {
    attempt() catch refusal {
      @problem = words.refusal(refusal)
      return false
    }

    true
  }
}

// Its children are the fields. `actions` has any buttons that go beside Remove.
pub view SetupDialog(
  noun: Str,
  is_new: Bool,
  form: dialog_form,
  children: view(),
  actions: view(),
  on.save,
  on.remove,
) {
  live title = if is_new { "New {noun}" } else { "Edit {noun}" }

  <Dialog aria-label={@title} on.close={form.close()}>
    <form on.submit={on.save()} on.input={form.clear_problem()}>
      <h2>{@title}</h2>
      children()
      if not form.problem.is_empty() { <p class="danger" role="alert">{form.problem}</p> }
      <footer>
        if not is_new {
          <button type="button" class="ghost danger" on.click={on.remove()}>"Remove"</button>
          actions()
        }
        <button type="button" on.click={form.close()}>"Cancel"</button>
        <button class="primary">"Save"</button>
      </footer>
    </form>
  </Dialog>
}
