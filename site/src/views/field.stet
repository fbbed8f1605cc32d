// A labeled field, with its unit beside it. The input itself is the child, and `rule` shows while
// what's typed in it can't be used.
pub view Field(label: Str, unit: Str, rule: Str, children: view(), hint: Str = "") {
  <label>
    {label}
    <span class="input">children()<span class="unit">{unit}</span></span>
    <span class="rule danger">{rule}</span>
    if not hint.is_empty() { <small>{hint}</small> }
  </label>
}
