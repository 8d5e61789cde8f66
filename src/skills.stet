// The skills that nurses have, and how many of each a shift needs.
import json { Json }

const skill_characters = ascii_set("abcdefghijklmnopqrstuvwxyz0123456789-")

// There's one way to spell a skill, so that a nurse's "ECMO" can't miss a minimum for "ecmo".
pub type Skill = Text
  where 1 <= it.size <= 40 and it.bytes.all(byte => skill_characters.has(byte)),
    "must be 1 to 40 lower-case letters, digits or hyphens"

pub type Skills = List<Skill> where it.size <= 30, "can have at most 30 skills"

pub type Headcount = Int where 1 <= it <= 200

// A nurse who has several skills counts toward the minimum of each.
pub data Minimum is Json { skill: Skill, count: Headcount }

pub type Minimums = List<Minimum>
  where it.size <= 30 and Set.of(it.map(minimum => copy minimum.skill)).size == it.size,
    "must name up to 30 skills, once each"

pub data Shortfall is Json { skill: Text, needed: Int, present: Int }

// Returns the minimums that nurses with these skills don't meet.
pub fn shortfalls(nurses: [Skills], minimums: [Minimum]) -> List<Shortfall> {
  claim result.is_empty() == every minimum in minimums {
    nurses.count(skills => skills.has(minimum.skill)) >= minimum.count
  }

  var found = List<Shortfall>()
  for minimum in minimums {
    present = nurses.count(skills => skills.has(minimum.skill))
    if present < minimum.count {
      found.push(Shortfall { skill: minimum.skill, needed: minimum.count, present })
    }
  }

  found
}
