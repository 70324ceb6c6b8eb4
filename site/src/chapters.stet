// The family's story has a chapter for each generation, and one for the finished town.
import ./rules/town { Generation }

pub table Chapter | title: Str                | builders: Str          | district: Str {
  grandmother     | "Grandmother’s hamlet"    | "Grandmother"          | "the hamlet"
  first           | "The children"            | "Ada, Bram and Clem"   | "Morningside"
  second          | "The grandchildren"       | "Dot, Ezra and Fern"   | "Nether End"
  third           | "The great-grandchildren" | "Gil, Hattie and Ivo"  | "Southfold"
  fourth          | "The fourth generation"   | "Juno, Kit and Lark"   | "Westering"
  fifth           | "The fifth generation"    | "Mabel, Ned and Olive" | "Owl’s Corner"
  sixth           | "The sixth generation"    | "Pip, Quill and Rosa"  | "Top End"
  today           | "The family style"        | "the family"           | "the town"
}

pub fn chapter_of(generation: Generation) -> Chapter { Chapter.all[generation] }
