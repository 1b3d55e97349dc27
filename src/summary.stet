// Says briefly which combinations a finding occurs in.
import ./conditions { Combination }
import ./screen { Screen }

data Setting { condition: Size, is_on: Bool }

// If it isn't exact, the text covers more combinations than the finding does.
pub data Summary { text: Text, is_exact: Bool }

fn count_matches(allowed: [Combination], settings: [Setting]) -> Size {
  allowed.count(
    combination => settings.all(setting => combination[setting.condition] == setting.is_on)
  )
}

// The settings that all the chosen combinations share, less those that follow from the others.
fn shared_settings(allowed: [Combination], chosen: [Size]) -> List<Setting> {
  var shared = List<Setting>()
  for condition, is_on in allowed[chosen[0]] {
    if chosen.all(index => allowed[index][condition] == is_on) {
      shared.push(Setting { condition, is_on })
    }
  }

  // Those that are off are dropped first, since "gold" reads better than "not free and not basic".
  matches = count_matches(allowed, shared)
  for candidate in shared.sorted_by(setting => setting.is_on) {
    others = shared.filter(setting => setting != candidate)
    if count_matches(allowed, others) == matches { shared = others }
  }

  shared
}

// `chosen` has indexes into `allowed`, each at most once.
pub fn summarize(screen: Screen, allowed: [Combination], chosen: [Size]) -> Summary {
  require not chosen.is_empty()

  if chosen.size == allowed.size { return Summary { text: "always", is_exact: true } }

  shared = shared_settings(allowed, chosen)
  is_exact = count_matches(allowed, shared) == chosen.size
  formula =
    shared.map(setting => screen.describe_condition(setting.condition, setting.is_on)).join(" and ")
  prefix = if is_exact { "" } else if shared.is_empty() { "sometimes" } else { "sometimes, if " }
  share = "{chosen.size.with_commas()} of {allowed.size.with_noun("combination")}"
  Summary { text: "{prefix}{formula} ({share})", is_exact }
}
