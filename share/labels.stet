// An apartment is known by its label, which is what's on its door: 101, or B-204.
import extra/text_order

// Labels are in capitals, so that b-204 and B-204 can't be two apartments.
pub type Label = Text
  where is_label(it),
    "Use up to 12 letters, digits and hyphens for an apartment, as in 101 or B-204."

pub fn is_label(text: Str) -> Bool {
  1 <= text.size <= 12 and text.bytes.all(byte => byte is '0'..='9' | 'A'..='Z' | '-')
}

// Puts labels in the order that people expect, with 901 before 1001.
pub fn sort_key(label: Str) -> Text { text_order.sort_key(label) }

// Reads a list such as "101, 102 b-204". It's none if any word isn't a label.
pub fn parse_list(typed: Str) -> List<Label>? {
  var labels = List<Label>()
  spaced = typed.upper_ascii().replace(",", " ")
  for word in spaced.words() { labels.push(try Label.of(Text(word))) }
  labels
}

pub type BlockName = Text
  where it.size <= 6 and (it.is_empty() or is_label(it.upper_ascii())),
    "Use up to 6 letters or digits, or leave it blank."

pub type Floors = Int where 1 <= it <= 60, "Enter from 1 to 60 floors."
pub type Doors = Int where 1 <= it <= 20, "Enter from 1 to 20 apartments."

// Numbers a block floor by floor: 101, 102, 201, 202, and so on.
pub fn of_block(block: BlockName, floors: Floors, doors: Doors) -> List<Label> {
  prefix: Text = if block.is_empty() { "" } else { "{block.upper_ascii()}-" }
  var labels = List<Label>()
  for floor in 1..=floors {
    for door in 1..=doors {
      labels.push(Label.of("{prefix}{floor}{door.zero_pad(2)}") else panic("that's short enough"))
    }
  }

  labels
}
