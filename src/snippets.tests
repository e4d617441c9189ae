// Builds a routine from a heading, such as "f(p, q)", and statements that are separated by
// semicolons.
import ./ir { Program, Routine }
import ./parser

pub fn routine_text(heading: Str, statements: Str) -> Text {
  "routine {heading} \{\n{statements.replace(";", "\n")}\n}\n"
}

// The program has just that routine.
pub fn program_of(heading: Str, statements: Str) -> Program {
  parser.parse(routine_text(heading, statements))
}

pub fn routine_of(heading: Str, statements: Str) -> Routine {
  program_of(heading, statements).routines.value_at(0)
}
