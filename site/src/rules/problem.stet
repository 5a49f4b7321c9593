// Where something was typed. Lines count from 1, and `start` and `end` are bytes of that line.
pub data Span { line: Size, start: Size, end: Size }

pub spec fn Span.is_within(self, size: Int) -> Bool { @start <= size and @end <= size }

pub data Problem { span: Span, message: Text }
