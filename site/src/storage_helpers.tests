// How a test reads and changes the saved logbook. No other test file reaches into storage.
import json
import test_tabs { BrowserTab, open_tab, wait }
import ./rules/climb { Mark }
import ./rules/logbook { Marks, Record }
import ./rules/ticket { Ticket }

const storage_key = "logbook"

// It's none until something has been saved.
pub fn stored_text(tab: BrowserTab) -> Text? { tab.stored(:local, storage_key) }

pub fn saved_text(tab: BrowserTab) -> Text { stored_text(tab) else panic("nothing was saved") }

pub fn is_in_storage(tab: BrowserTab, text: Str) -> Bool {
  tab.stored_keys(:local).any(key => (tab.stored(:local, key) else "").contains(text))
}

// Saves a text, as another tab would. A tab that's frozen in the background doesn't hear of that.
pub fn store_text(tab: BrowserTab, text: Str?, is_heard: Bool = true) {
  tab.store(:local, storage_key, text, is_heard: is_heard)
}

pub fn unfinished(ticket: Ticket, placed: [Mark] = [], notes: [Mark] = []) -> Record {
  Record { ticket, marks: Marks { placed, notes }, is_finished: false }
}

pub fn store_records(tab: BrowserTab, records: List<Record>) {
  store_text(tab, json.fill(`{"records": ?}`, records))
}

// Loads the page afresh, with this as its saved text.
pub fn reopen_with(tab: BrowserTab, text: Str, address: Str = "/") {
  store_text(tab, text, is_heard: false)
  tab.visit(address)
}

// Two tabs that only get each other's saves by `share_save`, since each has a browser of its own.
pub fn open_tabs_apart() -> (BrowserTab, BrowserTab) {
  (open_tab("/"), open_tab("/", browser: "other"))
}

pub fn share_save(from: BrowserTab, to: BrowserTab, is_heard: Bool = true) {
  store_text(to, stored_text(from), is_heard: is_heard)
}

// The page tries a failed save again every five seconds.
pub fn wait_for_retry() { wait(6s) }

pub fn make_room_and_wait(tab: BrowserTab) {
  tab.set_storage_full(false)
  wait_for_retry()
}

// How the saved record of a 1 in 4 × 4 Stroll no. 1 starts, once its size has been changed to this.
pub fn damaged_record(size: Int) -> Text {
  `{"ticket":{"size":`
    + "{size}"
    + `,"grade":"stroll","number":1},`
    + `"placed":[{"cell":{"row":0,"column":0},"height":1}],"notes":[],"is_finished":false`
}
