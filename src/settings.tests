// Writes formulas for the tests' layouts.

// Conditions, each with its value.
pub type Settings = List<(Text, Bool)>

pub fn write_all_of(settings: Settings) -> Text {
  settings.map(((name, is_on)) => if is_on { name } else { "not {name}" }).join(" and ")
}
