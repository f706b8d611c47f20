// What a trainee has said about somebody's health, and whether they're the proband.

// Whether somebody has the condition.
pub type Status = affected | carrier | neither

pub type Age = Int where 0 <= it <= 130

pub data Marks {
  status: Status = :neither,
  is_deceased: Bool = false,
  // The proband is the one who brought the family to attention.
  is_proband: Bool = false,
  // For the deceased, it's their age at death.
  age: Age? = none,
}
