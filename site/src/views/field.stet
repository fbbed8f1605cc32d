// A labeled field, with its unit beside it. Its rule shows while what's typed in it can't be used.
import browser
import notices
import widgets/toasts

// The rule says why an entry is refused, so Stet's own notice would add nothing.
task dismiss_refusals {
  restart on notices.all

  for notice in notices.all.filter(it => it.kind == :invalid) { notice.choose(:dismiss) }
}

fn target_of(event: EventHandle) -> Element? { browser.event_of(event)?.target?.as<Element>() }

// Lays out fields and lists in two columns. A child with the class `full` takes both.
pub view Fields(children: view()) { <div class="fields">children()</div> }

// `accepts` finishes the sentence "Enter …". The caller's `value` and `on.change` go to the input.
pub view Field(
  label: Str,
  accepts: Str,
  unit: Str = "",
  hint: Str = "",
  is_wide: Bool = false,
  ...input,
) {
  live rule = "Enter {accepts}."

  // The old figure comes back as the field is left, and the rule below it goes.
  fn leave(left: Element?) {
    if left is some(field) and field.matches(":invalid") {
      toasts.show("{label}: {@rule}", kind: :warning)
    }
  }

  // Enter brings up the rule below the field, which may be at the window's edge.
  fn show_rule(typed_in: Element?) {
    if typed_in is some(field)
        and field.matches(":invalid")
        and field.closest("label") is some(whole) {
      whole.scroll_into_view(block: :nearest)
    }
  }

  <label
    class.full={is_wide}
    on.keyup={show_rule(target_of(event.handle))}
    on.focusout={leave(target_of(event.handle))}
  >
    {label}
    <span class="input"><input aria-label={label} .../><span class="unit">{unit}</span></span>
    <span class="rule danger">{@rule}</span>
    if not hint.is_empty() { <small>{hint}</small> }
  </label>
}
