// A protein in the lab's catalog. Its key is its code name.
import unicode
import server/store
import /share/terms { Kind, Label, Notes }

pub data Design { kind: Kind, target: Label, format: Label, notes: Notes, is_retired: Bool = false }

// What a tube list says of a design, beside its code name.
pub data Protein { kind: Kind, target: Label, format: Label }

pub fn Design.protein(self) -> Protein { Protein { kind: @kind, target: @target, format: @format } }

// What a scientist counts on when they order a design. A change to either makes another protein.
pub data Recipe { target: Label, format: Label }

pub fn Design.recipe(self) -> Recipe { Recipe { target: @target, format: @format } }
pub fn Protein.recipe(self) -> Recipe { Recipe { target: @target, format: @format } }

// Unicode files these as printable symbols, but fonts draw nothing for them. They're the blank
// Braille pattern, the object replacement character and music's null notehead.
const blank_symbols = "\u{2800}\u{fffc}\u{1d159}"

// Whether all of a code name can be seen on a screen or a label. If not, it could pass for another.
pub fn is_legible(code: Str) -> Bool {
  for c in code.chars {
    if not unicode.is_printable(c) or unicode.is_default_ignorable(c) { return false }
    if blank_symbols.contains("{c}") { return false }
  }

  not code.contains("  ")
}

// Unicode files these as symbols or as other punctuation, and not with its dashes.
const minus_signs = "\u{2d7}\u{2052}\u{207b}\u{208b}\u{2212}\u{2796}"
const other_dashes = "\u{2043}\u{2053}\u{23af}\u{2500}\u{2501}\u{2e43}"

// Whether a code name has a dash or a minus sign other than the plain hyphen, which it could pass
// for.
pub fn has_odd_dash(code: Str) -> Bool {
  for c in code.chars {
    if c != '-' and unicode.category(c) is :dash_punctuation { return true }
    if minus_signs.contains("{c}") or other_dashes.contains("{c}") { return true }
  }

  false
}

pub data DesignIndexes { name_key: store.Index<Text> }

// On a tube's label, "AB-1" and "ab-1" would be taken for the same design.
pub DesignIndexes is store.Indexes<Text, Design> {
  fn add_keys(edit self, code: Text, _design: Design) {
    @name_key.add_unique(unicode.name_key(code))
  }
}
