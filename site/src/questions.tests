// What becomes of an answer, if another tab changes the plan while the question waits.
import json
import test_tabs { BrowserTab, css, role }
import ./pages {
  cell, choose_file, open_plan, running_plan, save_elsewhere, saved_plan, saved_rows,
}
import ./rules/plan { Plan }
import ./rules/sketches { sketch }

with test_tabs

table Question | button: Str                      | title: Str                            | accept: Str {
  clear        | "Clear every week"               | "Clear every week?"                   | "Clear them"
  empty        | "Start with no sensors or sites" | "Replace the plan with an empty one?" | "Replace"
  reopen       | "Reopen from week 2"             | "Reopen from week 2?"                 | "Reopen"
}

fn open_question(question: Question) -> BrowserTab {
  tab = open_plan(running_plan())
  if question == :reopen { tab.click(cell(1, 2)) } else { tab.click("Start over") }
  tab.click(question.button)
  expect tab.has_text(css("dialog"), question.title)
  tab
}

// The other tab sends S1 to Chhawla in week 4.
fn other_tabs_plan() -> Plan {
  var plan = running_plan()
  plan.place(0, 3, :at(3))
  plan
}

fn accept_after_change(tab: BrowserTab, question: Question, is_heard: Bool) {
  save_elsewhere(tab, other_tabs_plan(), is_heard: is_heard)
  tab.click(role(:button, question.accept))
}

test "clearing every week goes ahead with no notice, and Undo brings back the other tab's plan" {
  tab = open_question(:clear)
  expect tab.has_text(css("dialog"), "Recorded weeks are kept.")
  accept_after_change(tab, :clear, true)
  expect saved_rows(tab) == ["Ma..", "-b.."] and tab.count(css("dialog, .toast")) == 0
  tab.click("Undo")
  expect saved_plan(tab) == other_tabs_plan()
}

test "replacing the plan goes ahead without asking again, if the record hasn't grown" {
  tab = open_question(:empty)
  accept_after_change(tab, :empty, true)
  expect saved_plan(tab) == Plan(running_plan().settings) and tab.count(css("dialog, .toast")) == 0
  tab.click("Undo")
  expect saved_plan(tab) == other_tabs_plan()
}

test "reopening is dropped with a notice" {
  tab = open_question(:reopen)
  accept_after_change(tab, :reopen, true)
  expect saved_plan(tab) == other_tabs_plan()
  expect tab.is_visible("The plan has just changed. Check it, and try again.")
}

test "no answer is applied to a change that this tab hasn't heard of" {
  question = each(Question.all)
  tab = open_question(question)
  accept_after_change(tab, question, false)
  expect saved_plan(tab) == other_tabs_plan()
  expect tab.is_visible("Another tab has just changed the plan. Check it, and try again.")
}

test "a record that another tab makes during the question isn't lost without a warning" {
  tab = open_plan(sketch(["Ma"]))
  choose_file(tab, json.encode(sketch(["c"])))
  expect not tab.has_text(css("dialog"), "record")
  save_elsewhere(tab, running_plan())
  tab.click("Replace")
  expect tab.has_text(css("dialog"), "The record through week 2 will be lost.")
    and saved_plan(tab) == running_plan()
  tab.click("Replace")
  expect saved_rows(tab) == ["c"]
}

test "an answer isn't applied to a plan that another tab has changed since the question" {
  is_heard = each(true, false)
  (week, button, answer) =
    each((2, "Reopen from week 2", "Reopen"), (4, "Record through week 4", "Record"))
  tab = open_plan(running_plan())
  tab.click(cell(1, week))
  tab.click(button)
  save_elsewhere(tab, sketch(["c"]), is_heard: is_heard)
  tab.click(role(:button, answer))
  expect saved_plan(tab) == sketch(["c"])
    and tab.has_text(css(".toast"), "Check it, and try again.")
}
