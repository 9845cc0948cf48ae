import json { Json }
import ./rules/review { Decision }

// All that has to be saved. There's a decision for each note of the source, in order.
pub data Work { source: Text, decisions: List<Decision> = [] }
Work is Json
