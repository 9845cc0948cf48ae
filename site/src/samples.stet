// Two short parts that were written for this page. Each has every kind of risk.

pub const laendler = """
  title: Ländler aus Grinzing
  clef: treble
  time: 3/4

  key: G-Dur
  d'8 g' h' d'' cis'' d'' | c''4 a' fis' |
  g'8 h' e''4 dis''~ | dis''4 e''8 d'' h'4 |
  d'8 g' h' d'' cis'' d'' | c''4 a' fis' |
  e'8 gis' a' c'' g'' fis'' | g''2 r4 |
  a'8 d'' fis'' a'' gis'' a'' | g''4 e'' cis'' |
  d''8 e'' d'' c'' h' a' | g'2 r4 |

  key: g-Moll
  d'8 g' b'4. a'8 | g'4 es''8 d'' c''4 |
  fis'8 a' d''4 f'' | es''8t d'' c'' b'4 a' |

  key: G-Dur
  d'8 g' h' d'' cis'' d'' | c''4 a' fis' |
  g'8 h' e''4 dis''~ | dis''4 e''8 d'' h'4 |
  e'8 gis' a' c'' g'' fis'' | g''2. |
  """

pub const barcarolle = """
  title: Barcarolle for cello
  names: english
  clef: bass
  time: 6/8

  key: D minor
  a,8 |
  d4 f8 a g# a | g4 e8 c#4.~ | c#8 d e f8. e16 d8 | a,4. r4 a,8 |
  d4 f8 a g# a | g4 e8 c#4.~ | c#8 d e c'8. bb16 a8 | d4. r4 a8 |

  key: D major
  clef: tenor
  f#'4 e'8 d' c#' b | bb4 a8 g4 a8 | b4 c#'8 d'4.~ | d'2. |
  """

pub const blank = "title: Untitled part\nnames: german\nclef: treble\ntime: 4/4\nkey: C-Dur\n\n"
