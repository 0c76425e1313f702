// The kinds of equipment, and how one is told from another at a glance.

pub table Kind | label: Str   | plural: Str {
  recorder     | "Recorder"   | "Recorders"
  microphone   | "Microphone" | "Microphones"
}

// Each item has a strip of colored tape on it, which its picture shows.
pub table Tape | label: Str | color: Literal {
  red          | "Red"      | "#e5382b"
  orange       | "Orange"   | "#ff8a1f"
  yellow       | "Yellow"   | "#ffd21f"
  green        | "Green"    | "#2fb457"
  blue         | "Blue"     | "#2f8cff"
  purple       | "Purple"   | "#b070ff"
}
