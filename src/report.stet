// Words the results.
import ./views { Verdict, View }

// Names one byte of a view, as in `raw[time=3, antenna=0]`.
fn indexed(view: View, indexes: [Int]) -> Text {
  parts = List.filled_by(indexes.size, d => "{view.dimensions[d].name}={indexes[d]}")
  "{view.name}[{parts.join(", ")}]"
}

pub fn verdict_line(first: View, second: View, verdict: Verdict) -> Text {
  match verdict {
    :apart => "apart: {first.name} and {second.name}\n"
    :undecided => "undecided: {first.name} and {second.name} are treated as clashing\n"
    :clash(found) => "clash at byte {found.byte}: "
      + "{indexed(first, found.first)} and {indexed(second, found.second)}\n"
  }
}
