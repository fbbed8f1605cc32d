// The offer of any saved plan that couldn't be read, so that someone can try to mend it.
import ../state/documents
import ../state/saved

pub view UnreadPlans() {
  if saved.unread.is_empty() { return }
  <div class="alert warning unread">
    if saved.is_unreadable {
      <p role="alert">
        "The plan that this browser had saved couldn’t be read, so here is the example."
      </p>
    } else {
      <p>
        "This browser still holds {saved.unread.size.with_noun("saved plan", "saved plans")} that couldn’t be read."
      </p>
    }
    for at, text in saved.unread key at {
      <button class="small" on.click={documents.save_unread(text)}>
        if saved.unread.size == 1 {
          "Download the unread plan"
        } else {
          "Download unread plan {at + 1}"
        }
      </button>
    }
  </div>
}
