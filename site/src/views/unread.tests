import test_tabs { BrowserTab, css, open_tab }
import ../helpers { last_download, open_stored, saved_plan }

with test_tabs

// Takes each download that's offered.
fn offered(tab: BrowserTab) -> List<Text> {
  List.filled_by(tab.count(css(".unread button")), at => {
    tab.click(css(".unread button:nth-of-type({at + 1})"))
    last_download(tab)
  })
}

test "an unreadable plan's exact text is offered, in place and once it's set aside" {
  text = each(`{"diagram":`, "", " ཆུ\r\n\t")
  tab = open_stored(text)
  expect tab.count(css(".place")) == 14 and offered(tab) == [text]
  tab.click("Add pond")
  expect saved_plan(tab) is not none and offered(tab) == [text]
  tab.reload()
  expect tab.count(css(".place")) == 15 and offered(tab) == [text]
  expect not tab.has_text(css(".unread"), "here is the example")
}

test "nothing is offered on a first visit, or once a sound plan is saved" {
  tab = open_tab("/")
  expect tab.count(css(".unread")) == 0
  tab.click("Add pond")
  tab.reload()
  expect tab.count(css(".unread")) == 0
}

test "a second unreadable plan is offered beside the first" {
  tab = open_stored("one")
  tab.click("Add pond")
  tab.store(:local, "plan", "two")
  expect offered(tab).sorted() == ["one", "two"]
  tab.click("Add pond")
  tab.reload()
  expect offered(tab) == ["one", "two"]
}

test "the offer follows what other tabs do, even in a tab that was behind" {
  tab = open_tab("/")
  tab.store(:local, "plan", "one", is_heard: false)
  tab.click("Add pond")
  expect offered(tab) == ["one"]
  tab.store(:local, "plan.unread", none)
  expect tab.count(css(".unread")) == 0
}

test "the offer stays when there's no room to set the plan aside" {
  tab = open_stored("one")
  tab.set_storage_full(true)
  tab.click("Add pond")
  expect offered(tab) == ["one"]
  tab.reload()
  expect offered(tab) == ["one"]
}
