// How loud the page is, and how much it helps the ear.
import json { Json }
import storage

pub table Aid | label: Str {
  ears        | "Ears only"
  trace       | "Trace"
  words       | "Captions"
}

pub type Percent = Int where 0 <= it <= 100

data Preferences { volume: Percent = 85, aid: Aid = :trace }
Preferences is Json

live saved = storage.slot("preferences", Preferences {})

pub live volume = @saved.value.volume
pub live aid = @saved.value.aid

pub fn set_volume(percent: Percent) { @saved.change(it => it.volume = percent) }
pub fn set_aid(chosen: Aid) { @saved.change(it => it.aid = chosen) }
