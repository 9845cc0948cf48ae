import browser
import ./desk
import ./text/lilypond
import ./text/music_xml

pub fn as_lilypond() { offer(lilypond.write(desk.part, desk.score.printed), "ly") }

pub fn as_music_xml() {
  offer(music_xml.write(desk.part, desk.score.printed), "musicxml")
}

fn offer(content: Str, extension: Str) {
  Files.download(File([content], "{desk.part.title}.{extension}"))
}
