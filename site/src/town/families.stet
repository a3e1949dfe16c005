// A town's children have these names, in alphabetical order, which is how the coach picks one of
// several. Each has an initial and a color of their own.
pub table Family | child: Str {
  coral          | "Ada"
  sky            | "Ben"
  lime           | "Cleo"
  rose           | "Dev"
  violet         | "Esi"
  amber          | "Finn"
  mint           | "Gus"
  chalk          | "Hana"
}
