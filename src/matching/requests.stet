pub module

// Decides whether a scene allows what a command asks of it, and what that comes to.
import ./renames { Rename, Renaming, is_rename_allowed, is_renaming_of }
import ./scenes { Change, Refusal, Scene, Shot, are_allowed, is_shot_allowed }

// What a command asks of its scene.
pub type Request = change(List<Change>) | shot(Shot) | rename(Rename)

pub spec fn is_request_allowed(scene: Scene, request: Request) -> Bool {
  match request {
    :change(changes) => are_allowed(scene, changes)
    :shot(shot) => is_shot_allowed(scene, shot)
    :rename(rename) => is_rename_allowed(scene, rename)
  }
}

// What a request does to a scene that allows it. This is what's saved, and then confirmed.
pub type Outcome = changed(List<Change>) | shot(Shot) | renamed(Renaming)

pub spec fn is_outcome_of(outcome: Outcome, scene: Scene, request: Request) -> Bool {
  match request {
    :change(changes) => outcome is :changed(made) and made == changes
    :shot(shot) => outcome is :shot(made) and made == shot
    :rename(rename) => outcome is :renamed(renaming) and is_renaming_of(renaming, scene, rename)
  }
}

// Fails if the scene refuses the request. Each change is judged on the scene that those before it
// leave, so the way to check them is to try them. Only the refusal is wanted from that, since the
// next command replays the log, and this takes the scene so that a large one isn't copied.
pub fn Request.outcome_in(self, take scene: Scene) -> Outcome fails Refusal {
  claim succeeds == is_request_allowed(old scene, self)
  claim if succeeds { is_outcome_of(result, old scene, self) }

  match self {
    :change(changes) => {
      _ = scene.after(changes)
      :changed(changes)
    }
    :shot(shot) => {
      _ = scene.after_shot(shot)
      :shot(shot)
    }
    :rename(rename) => :renamed(rename.plan(scene))
  }
}
