// An output whose none the package can't fill, since its sample of a text isn't an email address.

import json { Json }
import strength { Sample, check }
import ../helpers { tree }

pub type Email = Text where it.contains("@")
pub data Contact is Json { name: Text, backup: Email? }

pub fn sample(pattern: Str, source: Str) -> Sample { Sample { pattern, value: tree(source) } }

pub fn check_name(answer: Contact) { check("has its name", answer.name == "a") }

pub const contact = Contact { name: "a", backup: none }
