import browser
import json
import widgets/toasts
import ./desk
import ./draft
import ./text/lilypond
import ./text/music_xml

pub fn as_lilypond() { offer(lilypond.write(desk.part, desk.score.printed), "ly") }

pub fn as_music_xml() {
  offer(music_xml.write(desk.part, desk.score.printed), "musicxml")
}

pub fn as_review() {
  offer(json.encode(desk.Work { source: desk.source, decisions: desk.review.decisions }), "json")
  if draft.is_changed {
    toasts.show("The file leaves out the changes that you haven't applied.", kind: :warning)
  }
}

fn offer(content: Str, extension: Str) {
  Files.download(File([content], "{desk.part.title}.{extension}"))
}
