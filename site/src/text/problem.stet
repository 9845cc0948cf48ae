import ./words { Span }

// A part with a warning can still be reviewed, and one with an error can't.
pub data Problem { span: Span, message: Text, is_error: Bool = true }

pub fn error(span: Span, message: Str) -> Problem { Problem { span, message } }
