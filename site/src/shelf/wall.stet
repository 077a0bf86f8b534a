// A drawing with its name, which is what's saved and what's sent.
import json { Json }
import unicode
import ../pipes/drawing { Drawing }

pub const longest_name = 20

// Characters are counted as they're seen, so an emoji or a letter with its accents is one.
pub type Name = Text where 1 <= unicode.grapheme_count(it) <= longest_name

pub data Wall { name: Name, drawing: Drawing }
pub Wall is Json { is_saved = true }

pub fn name_from(typed: Str) -> Name? { Name.of(unicode.trim(typed)) }
