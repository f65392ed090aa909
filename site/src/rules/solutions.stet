// Everything that might have happened to the Swan: a culprit, a method and a motive.
import json { Json }

pub type Guest = heron | coot | teal | bittern | plover | snipe

pub type Method = ice_double | ice_key | aquarium | diving_suit | fishing_rod | otter

pub type Motive = love | money | revenge | fear

pub data Solution { culprit: Guest, method: Method, motive: Motive }
pub Solution is Json

pub const all_solutions: List<Solution> = combinations()

// The page counts solutions by filtering this list, so each has to be in it exactly once.
claim every solution: Solution { all_solutions.count(other => other == solution) == 1 }

fn combinations() -> List<Solution> {
  var found = List<Solution>()
  for culprit in Guest.all {
    for method in Method.all {
      for motive in Motive.all { found.push(Solution { culprit, method, motive }) }
    }
  }

  found
}

expect all_solutions.size == 144

pub fn Guest.is_lady(self) -> Bool { self is :heron | :bittern | :plover }

pub fn Guest.wears_glasses(self) -> Bool { self is :coot | :teal | :bittern }

pub fn Guest.smokes(self) -> Bool { self is :bittern | :snipe }

pub fn Guest.is_family(self) -> Bool { self is :heron | :snipe }

pub fn Method.is_outdoors(self) -> Bool { self is :diving_suit | :fishing_rod | :otter }

pub fn Method.enters_room(self) -> Bool { self is not :fishing_rod | :otter }

pub fn Method.is_before_locking(self) -> Bool { self is :ice_double | :aquarium }

pub fn Method.turns_hinge(self) -> Bool { self is :ice_key | :diving_suit | :fishing_rod }

pub fn Method.needs_sardines(self) -> Bool { self is :aquarium | :fishing_rod | :otter }
