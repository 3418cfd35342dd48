// How the shots of a stack are told apart.

// A shot's position in the stack, from 0.
pub type Shot = u16

pub fn every_shot(count: Size) -> List<Shot> { List.filled_by(count, shot => Shot(shot)) }

// That leaves no room for a repeat.
pub spec fn is_in_order(shots: [Shot]) -> Bool {
  every later in 0..shots.size {
    every earlier in 0..later { shots[earlier] < shots[later] }
  }
}
