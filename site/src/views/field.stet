// A labeled field, with its unit beside it. The input itself is the child.
pub view Field(label: Str, unit: Str, children: view(), hint: Str = "") {
  <label>
    {label}
    <span class="input">children()<span class="unit">{unit}</span></span>
    if not hint.is_empty() { <small>{hint}</small> }
  </label>
}
