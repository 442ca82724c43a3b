// What people are mailed, and what their screens say.
import test_tabs { BrowserTab, css }
import server/scenarios { Checkpoint, TestClient, checkpoint, last_as_reply, wait }

// The first line of each mail that this person has been sent.
pub fn inbox(since: Checkpoint, name: Str) -> List<Text> {
  wait(20s)
  since.outgoing_calls("MAIL {name}@example.com")
    .map(call => copy last_as_reply([call]).body.lines()[0])
}

// Lets the mail that's queued go first.
pub fn quiet_checkpoint() -> Checkpoint {
  wait(20s)
  checkpoint()
}

// This closes its tab, since each open one keeps calling the server while days pass.
pub fn texts_at(member: TestClient, path: Str, selector: Str) -> List<Text> {
  tab = member.open_tab(path)
  found = tab.texts(css(selector))
  tab.close()
  found
}

// What the member's board says that it's short of, and when.
pub fn shortfalls_shown(member: TestClient) -> List<Text> {
  texts_at(member, "/", ".shortfalls li div > :nth-child(-n + 2)")
}

pub fn late_shown(member: TestClient) -> List<Text> { texts_at(member, "/", ".late") }

pub fn status_shown(tab: BrowserTab) -> List<Text> { tab.texts(css(".progress > *")) }
