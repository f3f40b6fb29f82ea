// Something that's wrong with a rule file or a log, which may be at one of its lines. A bad reading
// isn't one of these.
pub data Mistake { line: Int?, message: Text }
