// Helpers that the tests of several modules share.
import random
import ./evidence { Pair, Score }
import ./register { Entry }

// The first line of a register.
pub const header = "id,given_name,family_name,sex,birth_date,birthplace,mother,father\n"

pub fn pair(first: Size, second: Size, score: Score = 90) -> Pair { Pair { first, second, score } }

// An entry whose other cells are all blank.
pub fn entry_named(given_name: Str) -> Entry {
  Entry {
    id: "",
    given_name,
    family_name: "",
    sex: "",
    birth_date: "",
    birthplace: "",
    mother: "",
    father: "",
  }
}

pub fn one_of<T: Copy>(edit rng: random.Rng, choices: [T]) -> T { choices[rng.below(choices.size)] }
