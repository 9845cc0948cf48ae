// The file in which a review is kept.
import json { Json }
import ../rules/review { Decision }

// The decisions are for the notes of `source`. `unapplied` is the editor's text if that differs,
// and may have mistakes.
pub data ReviewFile { source: Text, decisions: List<Decision> = [], unapplied: Text? = none }
ReviewFile is Json { is_saved = true }

pub fn write(file: ReviewFile) -> Text {
  // Every verdict and all the text come back.
  claim read_back(result) == file

  json.encode(file)
}

pub fn read_back(content: Str) -> ReviewFile? { json.try_decode<ReviewFile>(content) }
