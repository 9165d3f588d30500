// The plan that's open, which is saved in the browser, and all that follows from it.
import page { StorageArea }
import router
import storage
import extra/undo
import widgets/toasts
import ./old_plans
import ./rules/coverage { Traced }
import ./rules/example
import ./rules/plan { Plan, Refusal }
import ./rules/verdicts { Shade }
import ./words

const storage_key = "plan"

// Only this area outlasts a crash.
const saved_area = StorageArea.unsent

// An earlier version of the page may have left a plan here, which is used until the first edit.
const left_over_area = StorageArea.local

var history = undo.History<Plan>.new(max_steps: 200)

// Once another tab has saved, Undo here would erase its work.
live saved = storage.slot(
  storage_key,
  example.campaign(),
  from_text: old_plans.read_kept,
  area: saved_area,
  on.outside_change: @history.clear(),
)

live left_over = storage.slot(
  storage_key,
  example.campaign(),
  from_text: old_plans.read_kept,
  area: left_over_area,
)

live has_saved = @saved.found is not none or @saved.is_unreadable

pub live plan = if @has_saved { @saved.value } else { @left_over.value }
pub live is_unreadable = if @has_saved { @saved.is_unreadable } else { @left_over.is_unreadable }
pub live traced = Traced(@plan)
pub live board = verdicts.judge(@traced)
pub live lapses = verdicts.lapses(@board)
pub live reports = @traced.reports()

pub live can_undo = @history.can_undo()
pub live can_redo = @history.can_redo()

task guard_unsaved_edits {
  run while @saved.has_failed

  await router.ask_before_leaving("The plan couldn't be saved in this browser. Leave anyway?")
}

pub fn weeks_drawn_as(shade: Shade) -> Int { verdicts.weeks_drawn_as(@board, shade) }

type Freshness = current | outdated

// Reads the saved plan again, and shows a notice if another tab had changed it unheard. An edit
// names sensors and sites by position, so it only makes sense for the plan that was shown.
fn reread_and_warn() -> Freshness {
  shown = copy @plan
  @saved.read_again()
  if @plan == shown { return :current }
  toasts.show("Another tab has just changed the plan. Check it, and try again.", kind: :warning)
  :outdated
}

// Every edit goes through here, and is one step for Undo. It returns false if the edit is refused,
// or the plan that was shown is outdated, and has then said why.
pub fn change(make_change: fn(edit Plan) fails Refusal) -> ignorable Bool {
  try_change(make_change) catch refusal {
    toasts.show(words.refusal(refusal), kind: :warning)
    false
  }
}

// The same, but it fails if the edit would change the record, so that a dialog can say why.
pub fn try_change(make_change: fn(edit Plan) fails Refusal) -> Bool {
  if reread_and_warn() == :outdated { return false }
  var changed = copy @plan
  make_change(edit changed)
  if changed != @plan {
    @history.record(@plan)
    @saved.set(changed)
  }

  true
}

pub fn undo_change() {
  if reread_and_warn() == :outdated { return }
  var earlier = copy @plan
  if @history.undo(edit earlier) { @saved.set(earlier) }
}

pub fn redo_change() {
  if reread_and_warn() == :outdated { return }
  var later = copy @plan
  if @history.redo(edit later) { @saved.set(later) }
}

// The text of a kept plan that couldn't be read, and where it is.
pub type Unread { area: StorageArea, name: Text, pub text: Text }

pub fn find_unread() -> Unread? {
  // A slot moves what it couldn't read to this name before it saves over it.
  set_aside = "{storage_key}.unread"
  for area in [saved_area, left_over_area] {
    for name in [Text(storage_key), set_aside] {
      text = Storage.get(area, name) else continue
      if name == set_aside or old_plans.read_kept(text) is none {
        return Unread { area, name, text }
      }
    }
  }

  none
}

// Returns false if the browser wouldn't remove it.
pub fn discard_unread(unread: Unread) -> Bool { Storage.set(unread.area, unread.name, none) }
