// The trials that the player has left, so that each can be taken up where it was.
import ./court { Court }
import ./trials { Role, Trial }

pub type Paused { courts: Map<(Role, Trial), Court> }
  claim every (role, trial), court in @courts { court.role == role and court.trial == trial }

pub fn Paused.new() -> Paused {
  claim result.courts.is_empty()

  Paused { courts: Map() }
}

// Puts one court by, and returns the one that was left in this role at this trial, or a new one.
pub fn Paused.exchange(edit self, leaving: Court, role: Role, trial: Trial) -> Court {
  claim never panics
  spec left = (leaving.role, leaving.trial)
  claim @courts.get(left) == leaving
  claim every key: (Role, Trial) { key == left or @courts.get(key) == (old @courts).get(key) }
  claim if @courts.get((role, trial)) is some(waiting) {
    result == waiting
  } else {
    result.is_untouched()
  }

  // A court never changes its role, so the judge can't take over lies that the player chose.
  claim result.role == role and result.trial == trial

  @courts[(leaving.role, leaving.trial)] = leaving
  @courts.get((role, trial)) else Court(role, trial)
}
