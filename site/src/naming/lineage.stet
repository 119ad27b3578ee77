// Says where each of a sorting's templates came from, which decides where its names are kept.
import ../rules/template { Template }

// The names that one of the lead's own templates has. `tags` are its fields' and then its
// sections'.
pub data Label { id: Int, revision: Int, title: Text, tags: List<Text> }

// One that's `trimmed` was found, and then lost some replies to the lead's own. Its names stay
// pinned to all that it had, so that they're the same if those come back.
pub type Origin = found | trimmed(whole: Template) | own(Label, unchecked: Int)

// `origins` has an item for each template. Those that were `dropped` lost too many replies.
pub data Lineage { origins: List<Origin>, dropped: List<Template> }
