// Sample posts for the tests.
import ./contents { Contents, File }

// A folder that holds only a post.txt.
pub fn saying(text: Str) -> Contents {
  Contents { files: [File { path: "post.txt", kind: :text, digest: text }], text }
}
