// What bars sound like when they're played in order. Only claims use this.
import ./bars { Bar, Piece, Sound, Stretch }
import ./music { Note, Pitch }

pub spec data Played { pitch: Pitch, start: Int, end: Int }

// A tie is bad if it doesn't continue the same pitch.
pub spec data Playback { now: Int, notes: [Played], has_bad_tie: Bool }

pub spec fn as_played(notes: [Note]) -> [Played] {
  notes.map(note => Played { pitch: note.pitch, start: note.start, end: note.start + note.length })
}

pub spec fn play(bars: [Bar]) -> Playback {
  last = bars.last() else return Playback { now: 0, notes: [], has_bad_tie: false }
  play_pieces(play(bars[..bars.size - 1]), last.pieces)
}

pub spec fn play_pieces(before: Playback, pieces: [Piece]) -> Playback {
  last = pieces.last() else return before
  play_sound(play_pieces(before, pieces[..pieces.size - 1]), last.sound, last.value.ticks)
}

pub spec fn play_stretches(before: Playback, stretches: [Stretch]) -> Playback {
  last = stretches.last() else return before
  play_sound(play_stretches(before, stretches[..stretches.size - 1]), last.sound, last.length())
}

pub spec fn play_sound(before: Playback, sound: Sound, length: Int) -> Playback {
  Playback { now, notes, has_bad_tie } = before
  end = now + length
  match sound {
    :rest => Playback { now: end, notes, has_bad_tie }
    :struck(pitch) => Playback {
      now: end,
      notes: notes + [Played { pitch, start: now, end }],
      has_bad_tie,
    }
    :held(pitch) => if notes.last() is some(last) and last.pitch == pitch and last.end == now {
      Playback { now: end, notes: notes[..notes.size - 1] + [Played { ..last, end }], has_bad_tie }
    } else {
      Playback { now: end, notes, has_bad_tie: true }
    }
  }
}
