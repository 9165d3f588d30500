// The questions that come before an edit. Another tab may change the plan while one waits, and each
// kind meets that in its own way.
//
//   confirm_if_unchanged   drops the answer, with a notice.
//   confirm_replacing      asks again if the record has grown, and otherwise goes ahead.
//   confirm_clearing       goes ahead.
//
// That's for a change which this tab has heard of. If it hasn't, the edit that follows any of them
// is stopped by `campaign.change`, with a notice of its own.
import widgets/dialog
import widgets/toasts
import ./campaign

// For an edit of certain weeks or sites, such as recording, reopening or merging. They may have
// changed or gone, so the answer only holds for the plan that was shown.
pub fn confirm_if_unchanged(question: Str, detail: Str, accept: Str) -> Bool {
  shown = copy campaign.plan
  if not await dialog.confirm(question, detail: detail, accept: accept) { return false }
  if campaign.plan == shown { return true }
  toasts.show("The plan has just changed. Check it, and try again.", kind: :warning)
  false
}

// The whole plan goes, whatever it has by then. But no recorded week may be lost that the question
// didn't warn of.
pub fn confirm_replacing(question: Str) -> Bool {
  loop {
    recorded = campaign.plan.recorded_weeks
    warning = if recorded == 0 { "" } else { "The record through week {recorded} will be lost. " }
    if not await ask_with_undo_note(question, warning, "Replace") { return false }
    if campaign.plan.recorded_weeks <= recorded { return true }
  }
}

// Clearing means the same for any plan. It keeps whatever is recorded by then, and Undo brings back
// the rest, including the other tab's work.
pub fn confirm_clearing() -> Bool {
  note = if campaign.plan.recorded_weeks == 0 { "" } else { "Recorded weeks are kept. " }
  await ask_with_undo_note("Clear every week?", note, "Clear them")
}

fn ask_with_undo_note(question: Str, about_record: Str, accept: Str) -> Bool {
  await dialog.confirm(
    question,
    detail: "{about_record}You can undo this until you reload or close the page.",
    accept: accept,
    is_destructive: true,
  )
}
