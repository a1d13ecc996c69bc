// Ranges of a file's bytes.
import json { Json }

// The bytes from `start` up to but not including `end`.
pub data Span { start: Size, end: Size } where start <= end
pub Span is Json
