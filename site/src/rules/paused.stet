// Each game as the player left it, so that it can be taken up there, even after a reload.
import json { Json }
import ./court { Court, could_give }
import ./transcript { Transcript }
import ./trials { Role, Trial }

pub data Paused {
  games: Map<(Role, Trial), Transcript> = Map(),
  // The game of the latest move, unless it has been seen to its end.
  unfinished: (Role, Trial)? = none,
}

Paused is Json

pub fn Paused.keep(edit self, court: Court) {
  spec place = (court.role, court.trial)
  claim never panics
  claim @games.get(place) == court.transcript()
  claim every key: (Role, Trial) { key == place or @games.get(key) == (old @games).get(key) }
  claim @unfinished == place

  @games[(court.role, court.trial)] = court.transcript()
  @unfinished = (court.role, court.trial)
}

// Returns the court that was left in this role at this trial. If there's none, or its transcript
// has been damaged, it's a new one.
pub fn Paused.resume(self, role: Role, trial: Trial) -> Court {
  claim never panics
  claim if @games.get((role, trial)) is some(left) and could_give(role, trial, left) {
    result.follows(left)
  } else {
    result.is_untouched()
  }

  // A court never changes its role, so the judge can't take over lies that the player chose.
  claim result.role == role and result.trial == trial

  left = @games.get((role, trial)) else return Court(role, trial)
  Court.resume(role, trial, left) else Court(role, trial)
}

// However far a game has got, no hearing of it is lost, and no blunder or advice is forgotten.
pub proof fn nothing_is_lost(paused: Paused, court: Court) {
  require paused.games.get((court.role, court.trial)) == court.transcript()

  spec resumed = paused.resume(court.role, court.trial).game
  claim resumed.evidence.hearings.starts_with(court.game.evidence.hearings)
  claim if court.on_stage is some(hearing) { resumed.evidence.hearings.last() == hearing }
  claim resumed.blunders == court.game.blunders and resumed.was_advised == court.game.was_advised
  claim if court.role == :judge { resumed.witness == court.game.witness }
}
