import browser
import ./desk
import ./draft
import ./text/lilypond
import ./text/music_xml
import ./text/review_file { ReviewFile }

pub fn as_lilypond() { offer(lilypond.write(desk.part, desk.score.printed), "ly") }

pub fn as_music_xml() {
  offer(music_xml.write(desk.part, desk.score.printed), "musicxml")
}

pub fn as_review() {
  unapplied: Text? = if draft.is_changed { draft.text } else { none }
  file = ReviewFile { source: desk.source, decisions: desk.review.decisions, unapplied }
  offer(review_file.write(file), "json")
}

fn offer(content: Str, extension: Str) {
  Files.download(File([content], "{desk.part.title}.{extension}"))
}
