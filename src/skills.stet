// The skills that nurses have.

const skill_characters = ascii_set("abcdefghijklmnopqrstuvwxyz0123456789-")

// There's one way to spell a skill, so that a nurse's "ECMO" can't miss a minimum for "ecmo".
pub type Skill = Text
  where 1 <= it.size <= 40 and it.bytes.all(byte => skill_characters.has(byte)),
    "must be 1 to 40 lower-case letters, digits or hyphens"

pub type Skills = List<Skill> where it.size <= 30, "can have at most 30 skills"
