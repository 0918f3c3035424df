// Norms alone can't show an answer that flips its sign or turns in a circle, and a copy of it would
// cost more than measuring it. So each sample follows one variable from its own iteration on: the
// one where its residual was worst. The oldest sample's track then covers the whole window.

import ./rings { Ring }
import ./tracks { Track }

type Follower { position: Size, track: Track }

pub type Followers { all: Ring<Follower> }

pub fn Followers.new(window: Size) -> Followers { Followers { all: Ring.new(window) } }

// Shows the answer to the newest `wanted` followers, and starts another at `position`.
pub inline fn Followers.advance(edit self, answer: [F64], position: Size, wanted: Size) {
  for age in 0..wanted {
    edit follower = @all.aged(age)
    follower.track.add(answer[follower.position])
  }

  @all.push(Follower { position, track: Track(answer[position]) })
}

// It has to have been wanted at every iteration.
pub fn Followers.oldest(self) -> Track { @all.aged(@all.size() - 1).track }
