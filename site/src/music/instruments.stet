import json { Json }

pub table Instrument | label: Str {
  flute              | "Flute"
  reed               | "Reed"
  strings            | "Strings"
  keys               | "Keys"
  guitar             | "Guitar"
  marimba            | "Marimba"
  bass               | "Bass"
}

pub Instrument is Json
