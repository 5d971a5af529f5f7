// An apartment's label, as a plate on its door that leads to its record. The viewer's own stands
// out.
pub view Door(label: Str, own: Text? = none) {
  <a class="door" class.own={own == label} href="/apartments/{label}">{label}</a>
}
