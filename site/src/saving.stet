// Keeps the player's Progress in the browser. The claims in app.stet say what may change it.
import storage
import ./attempt { Attempt }
import ./catalog { PuzzleId }
import ./progress { Progress }
import ./verdict { Verdict }

live saved = storage.slot("progress", Progress())

pub live progress = @saved.value

pub fn record(id: PuzzleId, circle: Size, verdict: Verdict) {
  @saved.change(it => it.record(id, circle, verdict))
}

pub fn note_hint(id: PuzzleId) { @saved.change(it => it.note_hint(id)) }

pub fn carry_on(id: PuzzleId, carried: Attempt) { @saved.change(it => it.carry_on(id, carried)) }

pub fn forget(id: PuzzleId) { @saved.change(it => it.forget(id)) }
