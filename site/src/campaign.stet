// The plan that's open, which is saved in the browser, and all that follows from it.
import storage
import ./rules/coverage { Traced }
import ./rules/example
import ./rules/verdicts

live saved = storage.slot("plan", example.campaign)

pub live plan = @saved.value
pub live traced = Traced(@plan)
pub live board = verdicts.judge(@traced)
pub live lapses = verdicts.lapses(@board)
pub live reports = @traced.reports()
