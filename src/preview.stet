// What `?preview=true` means to a write. Each one takes one of these inputs, as main.stet claims.
import server/http

// An edit gives its report, and saves nothing.
pub data Previewing { preview: Bool = false }
pub Previewing is http.Query

// Any other write gets 400. Put this before its options and its body, so that it's the field that's
// named.
pub data NoPreview { preview: NotAsked = false }
pub NoPreview is http.Query

pub type NotAsked = Bool where not it, "is only for an edit of the rulebook or the exceptions"
