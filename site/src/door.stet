// An apartment's label, as a plate on its door. The viewer's own stands out.
pub view Door(label: Str, own: Text? = none) {
  <span class="door" class.own={own == label}>{label}</span>
}
