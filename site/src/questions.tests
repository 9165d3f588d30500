// What becomes of an answer, if another tab changes the plan while the question waits.
import test_tabs { BrowserTab, css, role }
import ./pages { cell, open_plan, running_plan, save_elsewhere, saved_plan, saved_rows }
import ./rules/plan { Plan }

with test_tabs

table Question | button: Str                      | title: Str                            | accept: Str {
  clear        | "Clear every week"               | "Clear every week?"                   | "Clear them"
  empty        | "Start with no sensors or sites" | "Replace the plan with an empty one?" | "Replace"
  reopen       | "Reopen from week 2"             | "Reopen from week 2?"                 | "Reopen"
}

fn open_question(question: Question) -> BrowserTab {
  tab = open_plan(running_plan())
  if question == :reopen { tab.click(cell(1, 2)) } else { tab.click("Start over") }
  tab.click(question.button)
  expect tab.has_text(css("dialog"), question.title)
  tab
}

// The other tab sends S1 to Chhawla in week 4.
fn other_tabs_plan() -> Plan {
  var plan = running_plan()
  plan.place(0, 3, :at(3))
  plan
}

fn accept_after_change(tab: BrowserTab, question: Question, is_heard: Bool) {
  save_elsewhere(tab, other_tabs_plan(), is_heard: is_heard)
  tab.click(role(:button, question.accept))
}

test "clearing every week goes ahead with no notice, and Undo brings back the other tab's plan" {
  tab = open_question(:clear)
  expect tab.has_text(css("dialog"), "Recorded weeks are kept.")
  accept_after_change(tab, :clear, true)
  expect saved_rows(tab) == ["Ma..", "-b.."] and tab.count(css("dialog, .toast")) == 0
  tab.click("Undo")
  expect saved_plan(tab) == other_tabs_plan()
}

test "replacing the plan goes ahead without asking again, if the record hasn't grown" {
  tab = open_question(:empty)
  accept_after_change(tab, :empty, true)
  expect saved_plan(tab) == Plan(running_plan().settings) and tab.count(css("dialog, .toast")) == 0
  tab.click("Undo")
  expect saved_plan(tab) == other_tabs_plan()
}

test "reopening is dropped with a notice" {
  tab = open_question(:reopen)
  accept_after_change(tab, :reopen, true)
  expect saved_plan(tab) == other_tabs_plan()
  expect tab.is_visible("The plan has just changed. Check it, and try again.")
}

test "no answer is applied to a change that this tab hasn't heard of" {
  question = each(Question.all)
  tab = open_question(question)
  accept_after_change(tab, question, false)
  expect saved_plan(tab) == other_tabs_plan()
  expect tab.is_visible("Another tab has just changed the plan. Check it, and try again.")
}
