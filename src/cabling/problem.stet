// Why the library refuses an entry.
import ./money { Name }

pub type Problem = unknown_part(Name) | repeated_part(Name) | missing_upstream(Name)

Problem is Shown {
  fn text(self) -> Text {
    match self {
      :unknown_part(part) => "no part named {part} has been listed so far"
      :repeated_part(part) => "there's already a part named {part}"
      :missing_upstream(part) => "{part} needs an upstream part, since only the first has none"
    }
  }
}
