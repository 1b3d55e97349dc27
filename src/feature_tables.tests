// Tables of features, which have a rule for each kind of viewer.
import ./settings { Settings, write_all_of }

// A kind of viewer has a value for every decider. `named` has those that its rule mentions.
pub data Viewer { deciders: Settings = [], named: Settings = [] }

// Whether one condition is on or off, or else which one of several is on.
fn answers_to(choices: [Text]) -> List<Viewer> {
  if choices is [only] {
    return [true, false].map(is_on => Viewer { deciders: [(only, is_on)], named: [(only, is_on)] })
  }

  choices.map(chosen => Viewer {
    deciders: choices.map(name => (name, name == chosen)),
    named: [(chosen, true)],
  })
}

// Lists a kind of viewer for each way to answer all the questions, with on before off.
pub fn viewers_by(questions: [List<Text>]) -> List<Viewer> {
  var viewers: List<Viewer> = [Viewer {}]
  for choices in questions {
    viewers = viewers.flat_map(viewer => answers_to(choices).map(answer => Viewer {
      deciders: viewer.deciders + answer.deciders,
      named: viewer.named + answer.named,
    }))
  }

  viewers
}

pub fn numbered(prefix: Str, count: Size) -> List<Text> {
  List.filled_by(count, number => "{prefix}{number}")
}

// Each kind of viewer has a rule, and a row with its features and then its deciders.
pub data FeatureTable { rules: List<Text> = [], rows: List<Settings> = [] }

// `is_on` is given the indexes of a viewer and of a feature.
pub fn FeatureTable.new(
  viewers: [Viewer],
  features: [Text],
  is_on: fn(Size, Size) -> Bool,
) -> FeatureTable {
  var made = FeatureTable {}
  for index, viewer in viewers {
    settings: Settings =
      List.filled_by(features.size, feature => (features[feature], is_on(index, feature)))
    made.rules.push("({write_all_of(viewer.named)} implies {write_all_of(settings)})")
    made.rows.push(settings + viewer.deciders)
  }

  made
}

// The features, and then the deciders.
pub fn FeatureTable.names(self) -> List<Text> { @rows[0].map(((name, _)) => name) }
