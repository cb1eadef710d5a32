// What a sitting records.
import json { Json }
import ./levels { Level, Score }

// One made-up student's paper. The version tells apart the papers that have the same score.
pub data Sample { score: Score, version: Size }

// A seat is a panelist's position in the panel.
pub data Verdict { seat: Size, sample: Sample, level: Level }

pub Verdict is Json
