// A labeled field, with its unit beside it. The input itself is the child, and `rule` shows while
// what's typed in it can't be used.
import browser
import notices
import widgets/toasts

// The rule says why an entry is refused, so Stet's own notice would add nothing.
task dismiss_refusals {
  restart on notices.all

  for notice in notices.all.filter(it => it.kind == :invalid) { notice.choose(:dismiss) }
}

pub view Field(label: Str, unit: Str, rule: Str, children: view(), hint: Str = "", ...label) {
  // The old figure comes back as the field is left, and the rule below it goes.
  fn leave(left: Element?) {
    if left is some(field) and field.matches(":invalid") {
      toasts.show("{label}: {rule}", kind: :warning)
    }
  }

  <label on.focusout={leave(browser.event_of(event.handle)?.target?.as<Element>())} ...>
    {label}
    <span class="input">children()<span class="unit">{unit}</span></span>
    <span class="rule danger">{rule}</span>
    if not hint.is_empty() { <small>{hint}</small> }
  </label>
}
