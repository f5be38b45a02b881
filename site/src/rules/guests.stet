// The singers, in the order in which they come in.

pub table Guest | label: Str | color: Literal {
  cat           | "You"      | "#34406e"
  frog          | "Frog"     | "#4f9d5b"
  fox           | "Fox"      | "#e8892e"
  rabbit        | "Rabbit"   | "#a877cf"
  owl           | "Owl"      | "#3a9fbf"
  bear          | "Bear"     | "#a07850"
}
