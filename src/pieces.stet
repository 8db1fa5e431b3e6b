// The parts that an article is divided into. Only prose is ever changed.
import ./syntax { Syntax }

pub type Kind =
  | prose(Syntax)
  | escaped_code(Syntax)  // an example whose tags were escaped, which is judged but never changed
  | code                  // never looked at
  | markup                // a tag, a link's target or front matter
  | unclosed              // follows a tag or a link that never ends, so it may or may not be prose

pub data Piece { start: Size, end: Size, kind: Kind } where start <= end
