// The gravel that fills a sunk pipe up to the stream's bed.
import json { Json }
import ./quantities { Roughness, Speed }

// If it's `required`, bare pipes aren't tried.
pub data Gravel {
  percents: Percents,
  roughness: Roughness,
  max_speed: Speed,
  required: Bool = false,
}

// How much of a pipe's rise is below the bed.
pub type Percent = Int where 10 <= it <= 50, "must be from 10 to 50"

type Percents = List<Percent>
  where it.size > 0, "needs at least one percent",
    Set.of(it).size == it.size, "two percents are the same"

pub Gravel is Json
